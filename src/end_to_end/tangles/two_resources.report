2027, in UTC: 13 jobs, 4,745 runs, planned for 20% overruns

Worst pileups as scheduled:
  resource  load    times  in all    first                 jobs
  db        3 of 1  365    7d14h30m  Fri 2027-01-01 04:55  j3 j4
  net       3 of 2  365    1d6h25m   Fri 2027-01-01 04:55  j4 j6 j7

Revised schedules:
  job  was         now         shift        runs
  j0   30 4 * * *  25 4 * * *  5m earlier   365
  j1   30 4 * * *  15 4 * * *  15m earlier  365
  j3   40 4 * * *  5 5 * * *   25m later    365
  j5   5 5 * * *   20 5 * * *  15m later    365
  j10  5 5 * * *   7 5 * * *   2m later     365

Resources:
  resource  capacity  peak    overloaded for
  db        1         3 -> 2  7d14h30m -> 5d1h40m
  net       2         3 -> 3  1d6h25m -> 1d6h25m

Jobs that start too early:
  job  after  by up to   times
  j2   j0     5m -> 0m   365 -> 0
  j2   j1     15m -> 0m  365 -> 0
  j9   j8     5m -> 5m   365 -> 365

Jobs that overlap themselves: none

Worst remaining pileups:
  resource  load    times  in all    first                 jobs
  db        2 of 1  365    2d12h50m  Fri 2027-01-01 04:55  j4
  db        2 of 1  365    1d6h25m   Fri 2027-01-01 05:07  j3 j10
  db        2 of 1  365    1d6h25m   Fri 2027-01-01 05:20  j3 j5
  net       3 of 2  365    1d6h25m   Fri 2027-01-01 04:55  j4 j6 j7
