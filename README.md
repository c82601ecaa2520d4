# Scheduled Job Spreader

Everyone schedules their nightly job for midnight. `spread` expands cron schedules over a year, finds
where they overload shared resources or overlap themselves, and suggests small shifts. It only prints
a report, and changes no file.

## Running it
You need a C compiler and glibc, whose `timegm` makes the calendar. Keep `spread.foreign` in the same
folder as the program.

    stet build -o out/spread
    out/spread example.jobs --year 2027

With no file it reads standard input. `--year` is this year by default, and `--top N` lists N pileups
in place of 10. It exits with 0 if it printed a report, even if pileups remain, with 1 for a mistake
in the file, with 2 if it couldn't start or read the file, and with 3 if its output was lost.

This is example.jobs:

    resource db 2
    resource net 100

    job billing  0 0 * * *     takes=40m uses=db          pinned
    job backup   0 0 * * *     takes=1h  uses=db,net:70   move=2h
    job reindex  0 0 * * sun   takes=90m uses=db:2        move=+3h
    job export   0 0 * * 1-5   takes=30m uses=db,net:50   move=1h
    job payroll  0 0 31 * *    takes=45m uses=db:2        pinned
    job poll     */25 * * * *  takes=12m uses=net:10      move=5m

The report lists the worst pileups as scheduled, and then:

    Revised schedules:
      job      was          now           shift       runs
      backup   0 0 * * *    0 23 * * *    1h earlier  365
      reindex  0 0 * * sun  45 0 * * sun  45m later   52
      export   0 0 * * 1-5  45 0 * * 1-5  45m later   261

    Resources:
      resource  capacity  peak       overloaded for
      db        2         6 -> 3     7d16h15m -> 4h40m
      net       100       140 -> 90  5d10h30m -> 0m

    Jobs that overlap themselves:
      job   takes  shortest gap  times  first
      poll  12m    10m           8760   Fri 2027-01-01 00:00

    Worst remaining pileups:
      resource  load    times  in all  first                 jobs
      db        3 of 2  7      4h40m   Sun 2027-01-31 00:00  billing payroll

A pileup that recurs with the same jobs and load is one row. Rows are ranked by load as a multiple of
capacity. Among a pileup's jobs, `poll*2` means two runs of `poll` at once.

## The job file
`#` begins a comment. Declare a resource, as `resource NAME CAPACITY`, above the jobs that use it. A
job is `job NAME`, its schedule, and these options in any order:

| Option | Meaning |
|-|-|
| `takes=1h30m` | How long a run typically is, in `d`, `h` and `m`, up to 366 days |
| `uses=db,net:70` | What each run holds: here 1 of db and 70 of net. It may be left out |
| `move=2h`, `move=+2h`, `move=-2h` | How far it may move: either way, only later, or only earlier |
| `pinned` | It never moves. Each job needs either this or `move=` |

A schedule is cron's minute, hour, day, month and weekday, in universal time, with `*`, lists, ranges,
steps and three-letter names. If neither the day nor the weekday begins with `*`, a job runs when
either matches. Dates that don't exist, such as April 31, have no runs.

## What's proved and what's tested
**Proved:** given each job's runs, a resource's load at each minute is the sum of what the runs that
are going hold, and its peak is the largest of those loads.

**Checked on every run,** for the year that is examined. It's proved that no proposal can be made
without passing these checks. If the search ever failed one, the program would crash and print no
report.
- A pinned job keeps its schedule.
- All of a job's runs move by one shift, which is within its allowance.
- Each job has exactly as many runs as before.
- No resource's peak load is higher than before.

**Only tested:** reading the file, the calendar, expanding a schedule into the runs that those checks
count, finding pileups and self-overlaps, printing the report, and that the search finds good shifts
that pass. The calendar, the runs, the loads and the revised schedules are compared with a separate
calendar and cron on generated jobs. The search may miss the best arrangement.

A thousand daily jobs take a few seconds. A heavily overloaded mix, with frequent jobs and allowances
of up to a day, took 2 seconds for 100 jobs, 30 for 1,000 and 3 minutes for 5,000.
