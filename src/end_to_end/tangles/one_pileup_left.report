2027, in UTC: 19 jobs, 6,935 runs, planned for 10% overruns

Worst pileups as scheduled:
  resource  load    times  in all    first                 jobs
  db        6 of 2  365    8d20h55m  Fri 2027-01-01 04:35  j4 j7 j13 j15 j16
  db        3 of 2  365    2d12h50m  Fri 2027-01-01 04:05  j2 j5 j11

Revised schedules:
  job  was         now         shift        runs
  j0   30 4 * * *  50 3 * * *  40m earlier  365
  j1   0 4 * * *   25 3 * * *  35m earlier  365
  j2   0 4 * * *   33 3 * * *  27m earlier  365
  j3   45 4 * * *  50 4 * * *  5m later     365
  j5   0 4 * * *   58 3 * * *  2m earlier   365
  j7   35 4 * * *  25 4 * * *  10m earlier  365
  j9   40 4 * * *  35 4 * * *  5m earlier   365
  j11  5 4 * * *   30 3 * * *  35m earlier  365
  j12  50 4 * * *  0 5 * * *   10m later    365
  j13  30 4 * * *  55 3 * * *  35m earlier  365
  j15  35 4 * * *  15 4 * * *  20m earlier  365
  j16  30 4 * * *  15 4 * * *  15m earlier  365
  j17  45 4 * * *  0 5 * * *   15m later    365
  j18  45 4 * * *  15 5 * * *  30m later    365

Resources:
  resource  capacity  peak    overloaded for
  db        2         6 -> 3  11d9h45m -> 1d6h25m

Jobs that start too early:
  job  after  by up to   times
  j5   j2     15m -> 0m  365 -> 0
  j6   j2     10m -> 0m  365 -> 0
  j9   j7     5m -> 0m   365 -> 0
  j10  j9     5m -> 0m   365 -> 0
  j12  j10    15m -> 5m  365 -> 365
  j13  j0     5m -> 0m   365 -> 0
  j16  j13    20m -> 0m  365 -> 0
  j17  j14    15m -> 0m  365 -> 0
  j18  j17    5m -> 0m   365 -> 0

Jobs that overlap themselves: none

Worst remaining pileups:
  resource  load    times  in all   first                 jobs
  db        3 of 2  365    1d6h25m  Fri 2027-01-01 05:00  j8 j12
