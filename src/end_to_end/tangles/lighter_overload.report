2027, in UTC: 14 jobs, 5,110 runs, planned for 10% overruns

Worst pileups as scheduled:
  resource  load    times  in all   first                 jobs
  net       8 of 2  365    5d1h40m  Fri 2027-01-01 04:25  j2 j4 j8 j9 j10 j13

Revised schedules:
  job  was         now         shift        runs
  j0   10 4 * * *  5 4 * * *   5m earlier   365
  j2   20 4 * * *  35 4 * * *  15m later    365
  j4   10 4 * * *  25 4 * * *  15m later    365
  j9   15 4 * * *  20 4 * * *  5m later     365
  j10  25 4 * * *  5 4 * * *   20m earlier  365
  j12  35 4 * * *  40 4 * * *  5m later     365
  j13  25 4 * * *  20 4 * * *  5m earlier   365

Resources:
  resource  capacity  peak    overloaded for
  net       2         8 -> 6  5d1h40m -> 6d8h5m

Jobs that start too early:
  job  after  by up to    times
  j5   j3     15m -> 15m  365 -> 365
  j7   j0     5m -> 0m    365 -> 0
  j9   j0     5m -> 0m    365 -> 0
  j9   j1     5m -> 0m    365 -> 0

Jobs that overlap themselves: none

Worst remaining pileups:
  resource  load    times  in all  first                 jobs
  net       6 of 2  365    6d8h5m  Fri 2027-01-01 04:25  j4 j8 j9 j13
