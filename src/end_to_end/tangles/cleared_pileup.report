2027, in UTC: 14 jobs, 5,110 runs

Worst pileups as scheduled:
  resource  load    times  in all    first                 jobs
  db        5 of 2  365    3d19h15m  Fri 2027-01-01 04:15  j0 j5 j12
  db        3 of 2  365    1d6h25m   Fri 2027-01-01 04:30  j3 j8 j13

Revised schedules:
  job  was         now         shift        runs
  j0   10 4 * * *  50 3 * * *  20m earlier  365
  j1   30 4 * * *  0 4 * * *   30m earlier  365
  j3   30 4 * * *  20 4 * * *  10m earlier  365
  j4   50 4 * * *  45 4 * * *  5m earlier   365
  j9   0 4 * * *   50 3 * * *  10m earlier  365
  j10  0 4 * * *   10 4 * * *  10m later    365
  j12  10 4 * * *  35 4 * * *  25m later    365
  j13  30 4 * * *  5 4 * * *   25m earlier  365

Resources:
  resource  capacity  peak    overloaded for
  db        2         5 -> 2  5d1h40m -> 0m

Jobs that start too early:
  job  after  by up to    times
  j6   j4     15m -> 10m  365 -> 365
  j10  j9     20m -> 0m   365 -> 0
  j12  j0     15m -> 0m   365 -> 0
  j13  j1     5m -> 0m    365 -> 0

Jobs that overlap themselves: none

Worst remaining pileups: none
