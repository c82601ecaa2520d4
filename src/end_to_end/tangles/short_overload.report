2027, in UTC: 12 jobs, 4,380 runs, planned for 10% overruns

Worst pileups as scheduled:
  resource  load    times  in all    first                 jobs
  db        4 of 2  365    3d19h15m  Fri 2027-01-01 04:10  j1 j3 j5 j6
  db        3 of 2  365    1d6h25m   Fri 2027-01-01 04:30  j7 j9

Revised schedules:
  job  was         now         shift      runs
  j6   5 4 * * *   32 4 * * *  27m later  365
  j7   20 4 * * *  25 4 * * *  5m later   365
  j9   30 4 * * *  49 4 * * *  19m later  365
  j10  30 4 * * *  59 4 * * *  29m later  365
  j11  50 4 * * *  19 5 * * *  29m later  365

Resources:
  resource  capacity  peak    overloaded for
  db        2         4 -> 3  5d1h40m -> 1d6h25m

Jobs that start too early:
  job  after  by up to    times
  j4   j2     10m -> 10m  365 -> 365
  j9   j7     5m -> 0m    365 -> 0
  j9   j8     15m -> 0m   365 -> 0
  j10  j9     10m -> 0m   365 -> 0

Jobs that overlap themselves: none

Worst remaining pileups:
  resource  load    times  in all   first                 jobs
  db        3 of 2  365    1d6h25m  Fri 2027-01-01 04:10  j1 j3 j5
