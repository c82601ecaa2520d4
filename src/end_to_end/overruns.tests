// Leaving room for runs that overrun, and never at a cost to typical runs. The cases that need long
// files are in tangles.tests.
import server/scenarios
import ../main { expect_report }

test "an overrun of 0 leaves no room, and isn't mentioned" with scenarios {
  input = """
    resource db 1
    job billing 0 0 * * * takes=40m uses=db pinned
    job backup 0 0 * * * takes=1h uses=db move=2h
    """
  expected = """
    2027, in UTC: 2 jobs, 730 runs

    Worst pileups as scheduled:
      resource  load    times  in all    first                 jobs
      db        2 of 1  365    10d3h20m  Fri 2027-01-01 00:00  billing backup

    Revised schedules:
      job     was        now         shift      runs
      backup  0 0 * * *  40 0 * * *  40m later  365

    Resources:
      resource  capacity  peak    overloaded for
      db        1         2 -> 1  10d3h20m -> 0m

    Jobs that overlap themselves: none

    Worst remaining pileups: none

    """
  expect_report(input, expected, "--overrun 0")
}

test "room is left for a pinned job's overrun" with scenarios {
  input = """
    resource db 1
    job billing 0 0 * * * takes=40m uses=db pinned
    job backup 0 0 * * * takes=1h uses=db move=2h
    """
  expected = """
    2027, in UTC: 2 jobs, 730 runs, planned for 20% overruns

    Worst pileups as scheduled:
      resource  load    times  in all    first                 jobs
      db        2 of 1  365    10d3h20m  Fri 2027-01-01 00:00  billing backup

    Revised schedules:
      job     was        now         shift      runs
      backup  0 0 * * *  48 0 * * *  48m later  365

    Resources:
      resource  capacity  peak    overloaded for
      db        1         2 -> 1  10d3h20m -> 0m

    Jobs that overlap themselves: none

    Worst remaining pileups: none

    """
  expect_report(input, expected, "--overrun 20")
}

test "a job that moves earlier leaves room for its own overrun, rounded up" with scenarios {
  input = """
    resource db 1
    job billing 0 0 * * * takes=2h uses=db pinned
    job backup 0 0 * * * takes=45m uses=db move=-2h
    """
  expected = """
    2027, in UTC: 2 jobs, 730 runs, planned for 10% overruns

    Worst pileups as scheduled:
      resource  load    times  in all    first                 jobs
      db        2 of 1  365    11d9h45m  Fri 2027-01-01 00:00  billing backup

    Revised schedules:
      job     was        now          shift        runs
      backup  0 0 * * *  10 23 * * *  50m earlier  365

    Resources:
      resource  capacity  peak    overloaded for
      db        1         2 -> 1  11d9h45m -> 0m

    Jobs that overlap themselves: none

    Worst remaining pileups: none

    """
  expect_report(input, expected, "--overrun 10")
}

test "a job leaves as much of the room as its allowance lets it" with scenarios {
  input = """
    resource db 1
    job billing 0 0 * * * takes=40m uses=db pinned
    job backup 0 0 * * * takes=1h uses=db move=+45m
    """
  expected = """
    2027, in UTC: 2 jobs, 730 runs, planned for 50% overruns

    Worst pileups as scheduled:
      resource  load    times  in all    first                 jobs
      db        2 of 1  365    10d3h20m  Fri 2027-01-01 00:00  billing backup

    Revised schedules:
      job     was        now         shift      runs
      backup  0 0 * * *  45 0 * * *  45m later  365

    Resources:
      resource  capacity  peak    overloaded for
      db        1         2 -> 1  10d3h20m -> 0m

    Jobs that overlap themselves: none

    Worst remaining pileups: none

    """
  expect_report(input, expected, "--overrun 50")
}

test "a job that makes room pushes the next, which isn't kept waiting for an overrun"
    with scenarios {
  input = """
    resource db 1
    job extract 0 0 * * * takes=1h uses=db pinned
    job load 0 1 * * * takes=30m uses=db move=+1h after=extract
    job mail 30 1 * * * takes=10m move=+1h after=load
    """
  expected = """
    2027, in UTC: 3 jobs, 1,095 runs, planned for 25% overruns

    Worst pileups as scheduled: none

    Revised schedules:
      job   was         now         shift      runs
      load  0 1 * * *   15 1 * * *  15m later  365
      mail  30 1 * * *  45 1 * * *  15m later  365

    Resources:
      resource  capacity  peak    overloaded for
      db        1         1 -> 1  0m -> 0m

    Jobs that start too early: none

    Jobs that overlap themselves: none

    Worst remaining pileups: none

    """
  expect_report(input, expected, "--overrun 25")
}

test "an overrun is reason to move, but its overloads and self-overlaps aren't listed"
    with scenarios {
  input = """
    resource db 1
    resource net 1
    job billing 0 0 * * * takes=1h uses=db pinned
    job export 0 1 * * 1-5 takes=20m uses=db move=1h
    job poll */10 * * * * takes=10m uses=net pinned
    """
  expected = """
    2027, in UTC: 3 jobs, 53,186 runs, planned for 25% overruns

    Worst pileups as scheduled: none

    Revised schedules:
      job     was          now           shift      runs
      export  0 1 * * 1-5  15 1 * * 1-5  15m later  261

    Resources:
      resource  capacity  peak    overloaded for
      db        1         1 -> 1  0m -> 0m
      net       1         1 -> 1  0m -> 0m

    Jobs that overlap themselves: none

    Worst remaining pileups: none

    """
  expect_report(input, expected, "--overrun 25")
}

test "with an overrun, the pileups that remain are still those of the file's lengths"
    with scenarios {
  input = """
    resource db 1
    job billing 0 0 * * * takes=40m uses=db pinned
    job audit 30 0 * * * takes=20m uses=db pinned
    job backup 0 1 * * * takes=30m uses=db move=+1h
    """
  expected = """
    2027, in UTC: 3 jobs, 1,095 runs, planned for 100% overruns

    Worst pileups as scheduled:
      resource  load    times  in all    first                 jobs
      db        2 of 1  365    2d12h50m  Fri 2027-01-01 00:30  billing audit

    Revised schedules:
      job     was        now         shift      runs
      backup  0 1 * * *  20 1 * * *  20m later  365

    Resources:
      resource  capacity  peak    overloaded for
      db        1         2 -> 2  2d12h50m -> 2d12h50m

    Jobs that overlap themselves: none

    Worst remaining pileups:
      resource  load    times  in all    first                 jobs
      db        2 of 1  365    2d12h50m  Fri 2027-01-01 00:30  billing audit

    """
  expect_report(input, expected, "--overrun 100")
}

test "no room is made for an overrun by a pileup of typical runs" with scenarios {
  input = """
    resource db 3
    job a 0 0 * * * takes=1h uses=db:3 pinned
    job b 0 1 * * * takes=1h uses=db:2 move=30m
    job c 0 2 * * * takes=1h uses=db:2 pinned
    job audit 0 12 1 6 * takes=1m uses=db:4 pinned
    """
  expected = """
    2027, in UTC: 4 jobs, 1,096 runs, planned for 20% overruns

    Worst pileups as scheduled:
      resource  load    times  in all  first                 jobs
      db        4 of 3  1      1m      Tue 2027-06-01 12:00  audit

    Revised schedules: none

    Resources:
      resource  capacity  peak    overloaded for
      db        3         4 -> 4  1m -> 1m

    Jobs that overlap themselves: none

    Worst remaining pileups:
      resource  load    times  in all  first                 jobs
      db        4 of 3  1      1m      Tue 2027-06-01 12:00  audit

    """
  expect_report(input, expected, "--overrun 20")
}

test "a job leaves as much room as typical runs can spare" with scenarios {
  input = """
    resource db 2
    job billing 0 0 * * * takes=1h uses=db:2 pinned
    job backup 0 0 * * * takes=1h uses=db:2 move=+2h
    job audit 5 2 * * * takes=1h uses=db pinned
    """
  expected = """
    2027, in UTC: 3 jobs, 1,095 runs, planned for 20% overruns

    Worst pileups as scheduled:
      resource  load    times  in all  first                 jobs
      db        4 of 2  365    15d5h   Fri 2027-01-01 00:00  billing backup

    Revised schedules:
      job     was        now        shift       runs
      backup  0 0 * * *  5 1 * * *  1h5m later  365

    Resources:
      resource  capacity  peak    overloaded for
      db        2         4 -> 2  15d5h -> 0m

    Jobs that overlap themselves: none

    Worst remaining pileups: none

    """
  expect_report(input, expected, "--overrun 20")
}
