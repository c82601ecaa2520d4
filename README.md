# Scheduled Job Spreader

Everyone schedules their nightly job for midnight, so the jobs pile up on the same database or
network link. `spread` reads your cron schedules, with how long each job takes, what it uses and how
far it may move. It works out a year of runs, finds where they overload a resource or overlap
themselves, and suggests small shifts that relieve the pileups. It only prints a report, and changes
no file.

## An example
The file example.jobs has six jobs, which share a database with room for 2 and a network with room
for 100:

    resource db 2
    resource net 100

    job billing  0 0 * * *     takes=40m uses=db          pinned
    job backup   0 0 * * *     takes=1h  uses=db,net:70   move=2h
    job reindex  0 0 * * sun   takes=90m uses=db:2        move=+3h
    job export   0 0 * * 1-5   takes=30m uses=db,net:50   move=1h
    job payroll  0 0 31 * *    takes=45m uses=db:2        pinned
    job poll     */25 * * * *  takes=12m uses=net:10      move=5m

To build the program, you need Stet, a C compiler and glibc, whose `timegm` makes the calendar. Run
these commands in the project's folder:

    stet build -o out/spread
    out/spread example.jobs --year 2027

The second one prints this report:

    2027, in UTC: 6 jobs, 27,330 runs

    Worst pileups as scheduled:
      resource  load        times  in all    first                 jobs
      db        6 of 2      2      2h        Sun 2027-01-31 00:00  billing backup reindex payroll
      db        5 of 2      4      3h        Wed 2027-03-31 00:00  billing backup export payroll
      db        4 of 2      50     2d2h      Sun 2027-01-03 00:00  billing backup reindex
      db        4 of 2      1      45m       Sat 2027-07-31 00:00  billing backup payroll
      db        3 of 2      257    5d8h30m   Fri 2027-01-01 00:00  billing backup export
      net       140 of 100  261    5d10h30m  Fri 2027-01-01 00:00  backup export poll*2

    Revised schedules:
      job      was          now           shift       runs
      backup   0 0 * * *    0 23 * * *    1h earlier  365
      reindex  0 0 * * sun  45 0 * * sun  45m later   52
      export   0 0 * * 1-5  45 0 * * 1-5  45m later   261

    Resources:
      resource  capacity  peak       overloaded for
      db        2         6 -> 3     7d16h15m -> 4h40m
      net       100       140 -> 90  5d10h30m -> 0m

    Jobs that overlap themselves:
      job   takes  shortest gap  times  first
      poll  12m    10m           8760   Fri 2027-01-01 00:00

    Worst remaining pileups:
      resource  load    times  in all  first                 jobs
      db        3 of 2  7      4h40m   Sun 2027-01-31 00:00  billing payroll

As scheduled, every job has runs at midnight, and db carries up to three times its capacity.
Moving three of them clears every pileup but one, which stays because billing and payroll are both
pinned. You apply the revised schedules yourself, by copying them to your scheduler.

A pileup that recurs with the same jobs and load is one row. Rows are ranked by load as a multiple of
capacity, and then by their time in all. Among a pileup's jobs, `poll*2` means two runs of `poll` at
once.

## Two cautions
The program's promises are about the one year that it examines, so **run it again for each year.**
Weekdays fall on other dates in the next one, and it may have a February 29.

**`move=` counts from the schedule in the file,** so allowances add up if you copy revised schedules
in and spread them again. A job at 00:00 with `move=+20m` may go to 00:20, and the next time to 00:40.
To avoid that, keep the first schedules in the job file.

## Running it
    spread [FILE] [--year YEAR] [--top N] [--overrun PERCENT]

With no file it reads standard input. `--year` is this year by default, and `--top N` lists N pileups
in place of 10. `--overrun PERCENT` leaves room for slow runs, as described below. If you move the
program, keep `spread.foreign` in the same folder.

It exits with 0 if it printed a report, even if pileups remain, with 1 for a mistake in the file,
with 2 for a wrong option or if it couldn't start or read the file, and with 3 if its output was lost.
If its reader stops early, as `head` does, it ends quietly with 141.

## The job file
`#` begins a comment at the start of a line, or after a space or tab. Any other `#` outside a comment
is a mistake. A line may end with LF, CR LF or CR.

Declare a resource, as `resource NAME CAPACITY`, above the jobs that use it. A job is `job NAME`, its
schedule, and these options in any order:

| Option | Meaning |
|-|-|
| `takes=1h30m` | How long a run typically is, in `d`, `h` and `m`, up to 366 days |
| `uses=db,net:70` | What each run holds: here 1 of db and 70 of net. It may be left out |
| `move=2h`, `move=+2h`, `move=-2h` | How far it may move: either way, only later, or only earlier |
| `pinned` | It never moves. Each job needs either this or `move=` |
| `after=extract,fetch` | The jobs that it comes after, from anywhere in the file. It may be left out |
| `gap=15m` | With `after=`, a safety margin after each of them, from 0m (the default) to 1d |

A schedule is cron's minute, hour, day, month and weekday, in universal time, with `*`, lists, ranges,
steps and three-letter names. If neither the day nor the weekday begins with `*`, a job runs when
either matches. Dates that don't exist, such as April 31, have no runs.

## Jobs that come after others
Jobs still start when their schedules say, and a weekly job may come after a daily one. Each run
*follows* the named job's latest run that starts at or before it, even in an earlier year. It is *too
early* by the minutes from its start until that run's end plus the gap. A job can't come after itself,
directly or through others, and one with a comma in its name can't be named.

No proposal makes a run follow a different run, or makes it more too early. The search first lowers
the minutes too early, even if overloads grow longer, and then relieves overloads. For either, a job
may push those after it later or those before it earlier, each within its own allowance. Wherever one
move and the pushes that it needs would improve the proposal, it's made, however many jobs it pushes,
unless the search has used up its rounds.

If any job has `after=`, the report has this section below Resources. It gives the most that a run is
too early and how many are, before and after. `--top` doesn't shorten it.

    Jobs that start too early:
      job     after    by up to   times
      report  extract  1h -> 30m  365 -> 365

## Leaving room for runs that overrun
`takes=` is only a typical length, and jobs that are put back to back pile up again on a slow night.
With `--overrun PERCENT`, a whole number from 0 (the default) to 100, the search also relieves the
overloads that there would be if every run, pinned or not, held its resources that much longer. The
longer length is rounded up to a whole minute, and is at most 366 days. So with `--overrun 10`, 45m
counts as 50m.

Typical runs come first. At the file's lengths, the proposal is at least as good as the one without
`--overrun`, by minutes too early and then by overloads. That's checked on every run, so there's no need
to run it both ways. Within that, it leaves what room it can after each run, and may move a job that
only an overrun would overload.

Early starts are judged by `takes=`, since `gap=` is their margin. So are the promise about peaks and
every figure in the report, and an overload or a self-overlap that needs an overrun isn't listed. The
first line says what was planned for:

    2027, in UTC: 2 jobs, 730 runs, planned for 20% overruns

## What's proved and what's tested
The proofs start from the jobs as they were read, with the numbers that each field lists, and stop at
the figures that the report is given to print. They don't show that the program finishes, or that it
can't crash. The rules are about the year that is examined, and about runs that take what the file
says. Nothing is proved about the loads on a night when runs overrun, even with `--overrun`.

**Proved.** These hold for any jobs, and any calendar that passes the check below:
- A job's runs are exactly the minutes that its five fields name. None is on a date that doesn't
  exist, or is counted on the day that such a date rolls forward to.
- The calendar reaches far enough for the longest run and the largest shift, so no run is missed.
- A resource's load at each minute is the sum of what the runs that are going hold, and its peak is
  the largest of those loads.
- Each pileup is real, and its figures are right. It sums up the unbroken stretches of overload that
  peak at the same load with the same jobs. Its time is that of the whole stretches, so a lower peak
  within one gets no row of its own, even if other jobs cause it.
- Every overloaded minute is counted in a pileup, and no pileup is listed twice.
- Pileups are ranked worst first, and none that `--top` leaves out is worse than one that's listed.
- A job is found to overlap itself just when one of the year's runs starts while an earlier one is
  going. The first time, the number of times and the shortest gap are right.
- A job is listed as starting too early just when one of its runs does, as scheduled or as revised.
  The "by up to" and "times" figures are right.
- A length with an overrun is that percentage longer, rounded up to a minute and at most 366 days.
  With 0 it's unchanged.
- A proposal changes only schedules. Even with `--overrun`, its jobs keep the file's lengths.

**Checked on every run.** It's proved that no calendar is made and no proposal is given without passing
these checks, and that they mean what is said here. If timegm's answers failed the first, the program
would exit with 2. If the search failed another, it would crash. Either way it would print no report.
- The calendar has each real date once, in order, and no other. Its weekdays follow one another.
- A pinned job keeps its schedule.
- All of a job's runs that touch the year, before or after they move, move by one shift, which is
  within its allowance.
- Each job has exactly as many runs as before.
- No resource's peak load is higher than before, either in the year or in the year together with the
  week on each side. A resource may still be overloaded for longer, or on nights when it wasn't.
- Each run that starts in the year, before or after it moves, follows the same run as before, and is
  no more too early. Followed runs from more than 400 days before the year are long over, and aren't
  told apart.
- With any `--overrun`, typical runs are no worse off than in the proposal that you'd get without it.
  The year's runs are too early by fewer minutes in all, or by as many and its overloads weigh no more.
  Their weight is the square of the load above capacity, as a share of capacity, summed over the year's
  minutes and all resources. So one resource may be worse off if another gains as much.

**Only tested.** Tests check the rest, and nothing about it is proved:
- The file is read correctly. That includes where its lines and comments end, which numbers a field's
  text lists and which jobs `after=` names. A resource that's declared twice is refused, and so is a
  circle of jobs.
- The amount of a resource that a job holds is looked up correctly. The proofs about loads rely on it.
- timegm's answers pass the check, and its first weekday is right. This is tried for each year of a
  400-year cycle.
- The search finds good shifts that pass the checks, leaves alone a job that no shift could help, and
  stays within its memory. It may miss the best arrangement.
- It cures early starts first, and moves chains together and no further than is needed. On plain
  chains of four daily jobs, its answer is compared with the best of all arrangements.
- No one move and its pushes would improve the proposal. Every such move is tried on generated
  pipelines of 21 daily jobs.
- It leaves room for overruns, and `--overrun 0` changes nothing. The plain chains and the pipelines
  are tried with overruns too.
- The report is written correctly. That covers which schedules each section is about, the names of a
  pileup's jobs, each resource's overloaded time, the total of runs, the order of the early starts,
  and how dates and schedules are written.

On generated jobs, the runs, the loads, the revised schedules and the report's pileups, resources,
early starts and self-overlaps are compared with a slow model, which uses a separate calendar and cron.

To run the proofs and the tests, use `stet prove --thorough` and `stet test --thorough --scripts`.

## How long it takes
A handful of jobs take a fraction of a second, and a thousand daily jobs take a second or two. Each
resource adds 10 to 50 ms. Hundreds of jobs that stay overloaded can take up to a minute, if they run
often, are linked together or may move by days.

`--overrun` takes two or three times as long for most files. For large ones that stay overloaded it
can take about twelve times as long, which may be a few minutes.

The loads never take more than about 300 MB. That's room for thousands of resources with daily or
weekly jobs, but only for about 60 that have no two days alike, as with a run that lasts all year, or
30 with `--overrun`. With more than that, the search slows down, and may take minutes.
