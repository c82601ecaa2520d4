# Reviews

## 2027-01-06, second review, at 5d3b935
One new bug: the search can leave a pileup or an early start that one plain push would clear. I found
no wrong figure, unsafe proposal or crash. The first review's bug, below, is still open.

### Bug: a job doesn't push twelve jobs that also come after another movable job
Twelve reports come after two inputs, and one of the inputs meets billing:

    { echo "resource db 1"
      echo "job billing 0 0 * * * takes=1h  uses=db pinned"
      echo "job orders  0 0 * * * takes=30m uses=db move=+2h"
      echo "job rates   0 0 * * * takes=30m move=+2h"
      for i in $(seq 12); do
        echo "job report$i 30 0 * * * takes=10m move=+2h after=orders,rates"
      done
    } > reports.jobs
    spread reports.jobs --year 2027

**The right answer** is to move orders and the reports 1h later. That's within every allowance, and
leaves no overload and no early start. README.md says that a job may push those after it. The ticket
for `after=` (d52095c) says: "Where a job can only get clear by pushing the jobs after it later, or
those before it earlier, they move too".

**The program** prints `Revised schedules: none`, and db stays at 2 of 1 every night:
`7d14h30m -> 7d14h30m`. It does the same with 30 reports. The search is allowed to miss the best
arrangement, but here it makes no move where the ticket requires one. And it does give the right
answer if the lines for orders and rates are swapped, if there are 11 reports, or if rates is *pinned*.

It shows in two more ways, each of which also goes away with 11 jobs or with the two lines swapped:

- **An early start isn't cured.** Leave out db, and give orders `after=billing`. Nothing moves, and
  orders stays too early: `1h -> 1h`, `365 -> 365`. The same 1h push cures it.
- **Jobs aren't pushed earlier.** Here load and the steps should move 30m earlier. Nothing moves.

      { echo "resource db 1"
        echo "job billing 0 3 * * * takes=1h uses=db pinned"
        for i in $(seq 12); do echo "job step$i 30 2 * * * takes=30m move=2h"; done
        steps=$(seq -s, -f step%g 12)
        echo "job load 0 3 * * * takes=30m uses=db move=-2h after=$steps"
        echo "job mail 0 3 * * * takes=5m move=2h after=$steps"
      } > steps.jobs

I also made 400 random pipelines of 16 to 30 daily jobs, with four inputs, and each later job after one
to three of the four above it. In 50 of them, moving one job of the proposal and pushing what it must
would have lowered the minutes too early (19) or the overloads (31). In 2 more it would have done as
well with smaller shifts. That never happened in 4,000 files of 3 to 8 jobs.

### For the owner to decide
1. **Allowances add up over repeated runs.** README.md says to run it again each year, and `move=` counts
   from the schedule in the file. A job at 00:00 with `move=+20m`, under a pinned hour, goes to 00:20.
   With that schedule copied in, the next run takes it to 00:40. Should README.md warn of that?
2. **A file in which no job is found gets a clean report,** with `0 jobs` in its first line, and exits
   with 0. So does an empty pipe from a command that failed, and a file that begins with a comment and
   ends its lines with CR alone.
3. **`--year 27` examines the year 27,** and not 2027. The year is printed, but there's no warning.

### What I tried
- The comparison with single pushes above, a third of it with `--overrun 20`.
- 6,000 files of linked daily jobs with no resources, against an exact test of whether every early
  start can be cured. It cured all 2,443 curable files of 3 to 8 jobs, and 1,116 of 1,118 of 14 to 30.
- 2,670 random files against the program as it was before `--overrun` (8084129), with runs at the year's
  ends, runs of up to 40 days, allowances of up to a week, and the years 1, 2100 and 9999. Every report
  was the same, and none crashed with or without an overrun. Four large files took about as long as then.
- Twelve shapes of 21 to 450 jobs: dense layers of links, frequent linked jobs, weekly and monthly jobs
  that may move for days, huge unequal capacities, and ten resources to a job. The most was 23 s, and
  349 MB.
- The first review's hosts with the longer lengths in the file, the steps back to back, and no option.
  60, 100 and 200 hosts took 4, 17 and 61 s, so that shape gets slow without `--overrun` too.
- Wide characters in names, names such as `resource` and `pinned`, UTF-16, a folder or a pipe as the file,
  a time zone with leap seconds, and the program reached through a link or missing its `.foreign` folder.
  A weekday of `5#3` is refused, but with "say how long a run is", though the line has `takes=`.

## 2027-01-06, at 2439998
One bug, which is about speed. I found no wrong figure, broken promise or crash.

### Bug: with `--overrun`, a file with a resource for each host takes minutes
Each of 200 hosts has a check every minute and a nightly backup in three steps, which makes 800 jobs:

    awk 'BEGIN {
      print "resource nas 4"
      for (h = 0; h < 200; h++) {
        print "resource host" h, 2
        print "job ping" h, "* * * * * takes=1m pinned uses=host" h
        print "job dump" h, "0 0 * * * takes=20m move=3h uses=host" h
        print "job zip" h, "20 0 * * * takes=10m move=3h uses=host" h, "after=dump" h
        print "job send" h, "30 0 * * * takes=15m move=3h uses=nas,host" h, "after=zip" h
      }
    }' > hosts.jobs
    spread hosts.jobs --year 2027 --overrun 10

It should take seconds. README.md says that each resource adds 10 to 30 ms, that an overrun makes most
files two or three times as slow, and that a thousand daily jobs that are too tight for it take 14 to
20 s. It only warns of minutes for chains that may move a day. What it took:

| Hosts | Without an overrun | With `--overrun 10` |
|-|-|-|
| 31 | 1 s | 2 s |
| 60 | 3 s | 31 s |
| 100 | 5 to 7 s | 83 to 116 s |
| 200 | 13 to 19 s | 186 to 215 s |

The longer runs aren't that hard in themselves. With 2m, 22m, 11m and 17m written in the file, and no
option, 100 hosts take 11 s.

### For the owner to decide
These follow the rules in README.md or NOTES.md, but could hurt a user. I ran each, for 2027.

1. **`--overrun` can make a nightly pileup where there was none.** Without it nothing here moves, and
   db is overloaded for 1m a year. With `--overrun 20`, b moves 12m later and meets c every night, even
   at typical lengths: `1m -> 3d1h1m`. Should a real overload weigh more than one that needs an overrun?

       resource db 3
       job a     0 0 * * *   takes=1h uses=db:3 pinned
       job b     0 1 * * *   takes=1h uses=db:2 move=30m
       job c     0 2 * * *   takes=1h uses=db:2 pinned
       job audit 0 12 1 6 *  takes=1m uses=db:4 pinned

2. **"Planned for 10% overruns" is printed even if the proposal makes a slow night overload a resource.**
   With `--overrun 10`, b moves 1h later. Runs that are 10% longer then load db to 4 of 3, where they
   reached 2 before. The report's row for db says `2 -> 2` and `0m -> 0m`. Should it say where there
   wasn't room?

       resource db 3
       resource net 1
       job a 0 12 * * *  takes=1h uses=net      pinned
       job b 0 12 * * *  takes=1h uses=net,db:2 move=+1h
       job c 0 14 * * *  takes=1h uses=db:2     pinned

3. **A peak far below capacity blocks a cure.** report stays 30m too early every night, since moving it
   would take db from 1 of 10 to 2 of 10, and `other` isn't moved aside. Moving both 30m later would
   cure it and raise no peak.

       resource db 10
       job extract 0 0 * * *   takes=1h  pinned
       job report  30 0 * * *  takes=30m uses=db move=+1h after=extract
       job other   0 1 * * *   takes=1h  uses=db move=2h

4. **One long overload hides the pileups inside it.** The only row is `8 of 1`, once, for `365d`, with
   `a*2 c`. But c runs for one minute a year, and b, which takes db to 7 every night, is never named.

       resource db 1
       job a * * * * *   takes=2m uses=db   pinned
       job b 0 1 * * *   takes=1h uses=db:5 pinned
       job c 0 12 1 6 *  takes=1m uses=db:6 pinned

5. **A job that starts just before the one that it comes after gets no warning.** A report at 00:00 with
   `after=extract`, where extract is at 00:05, follows the day before's run, so it isn't too early.
6. **A proposal can raise a peak in another year.** A nightly job was moved to 01:00, where a pinned
   `0 1 29 2 *` holds 2. In 2028 that takes the peak from 2 to 3.
7. **The report doesn't say why a job stayed in a pileup.** `0 0 1 * *` with `move=-2h`, `0,30 9-17 * * *`
   with `move=-15m` and `0 0 * * fri` with `move=1h` all stay, though starting earlier would clear it.
8. **Any overrun doubles a job that takes 1m and runs every minute,** since 1m is rounded up to 2m. With
   `--overrun 1`, that moved another job by 1h30m.

### What I tried
- About 4,500 random files against a separate model in Python, with chains, overruns, odd fields and
  leap years. The report's figures, the printed schedules and the promises all agreed. In the half
  that had daily and weekly jobs, none of the single moves that I sampled beat the proposal.
- About 3,500 files with no chains: every proposal that moved a job lowered the strain. And 340 files
  with and without 32 unrelated resources: the shifts were the same.
- Chains and fans of 200 jobs, frequent and weekly chains, up to 334 resources, and `--top 1000000`.
  Memory was under 300 MB wherever I measured it.
- Bad percentages, CR LF, a byte-order mark, control characters in names, a file that was doubled, cut
  short or reached through a link, and the report piped back in. `sat-sun` is refused with a message.
