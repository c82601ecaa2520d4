// Jobs that come after others: how early starts are listed and cured, and how jobs push each other.
import server/scenarios { run_command }
import ../main { expect_report, with_tool }

// Writes a line for each number from 1 to 12, which takes the place of `NN`.
fn twelve(line: Str) -> Text {
  List.filled_by(12, at => line.replace("NN", "{at + 1}".pad_end(2))).join("\n")
}

const twelve_reports = """
  job rates 0 0 * * * takes=30m move=+2h
  {twelve("job reportNN 30 0 * * * takes=10m move=+2h after=orders,rates")}
  """

const twelve_reports_pushed = """
  Revised schedules:
    job       was         now         shift     runs
    orders    0 0 * * *   0 1 * * *   1h later  365
  {twelve("  reportNN  30 0 * * *  30 1 * * *  1h later  365")}
  """

test "early starts are listed in the file's order, whatever --top is" with scenarios {
  input = """
    job report  0 0 * * sun takes=5m  pinned after=fetch,extract,done gap=5m
    job extract 0 0 * * *   takes=45m pinned
    job fetch   0 0 * * *   takes=10m pinned after=extract
    job done    0 9 * * *   takes=10m pinned
    """
  listed = """
    Resources: none

    Jobs that start too early:
      job     after    by up to    times
      report  fetch    15m -> 15m  52 -> 52
      report  extract  50m -> 50m  52 -> 52
      fetch   extract  45m -> 45m  365 -> 365

    Jobs that overlap themselves: none
    """
  with_tool(() => expect run_command("--year 2027 --top 1", input: input).stdout.contains(listed))
}

test "an early start is cured for each leader, with its gap" with scenarios {
  input = """
    job extract 0 0 * * * takes=45m pinned
    job fetch 0 0 * * * takes=35m pinned
    job transform 30 0 * * 1-5 takes=30m move=1h after=fetch,extract gap=10m
    """
  expected = """
    2027, in UTC: 3 jobs, 991 runs

    Worst pileups as scheduled: none

    Revised schedules:
      job        was           now           shift      runs
      transform  30 0 * * 1-5  55 0 * * 1-5  25m later  261

    Resources: none

    Jobs that start too early:
      job        after    by up to   times
      transform  fetch    15m -> 0m  261 -> 0
      transform  extract  25m -> 0m  261 -> 0

    Jobs that overlap themselves: none

    Worst remaining pileups: none

    """
  expect_report(input, expected)
}

test "early starts are lowered where they can't be cured" with scenarios {
  input = """
    resource db 5
    job extract 30 23 * * * takes=90m pinned
    job billing 0 1 * * * takes=1h uses=db pinned
    job report 0 0 * * * takes=30m uses=db move=+1h after=extract
    job mail 0 0 * * sun takes=5m move=20m after=extract
    job audit 0 0 1 * * takes=5m pinned after=extract
    """
  expected = """
    2027, in UTC: 5 jobs, 1,159 runs

    Worst pileups as scheduled: none

    Revised schedules:
      job     was          now           shift      runs
      report  0 0 * * *    30 0 * * *    30m later  365
      mail    0 0 * * sun  20 0 * * sun  20m later  52

    Resources:
      resource  capacity  peak    overloaded for
      db        5         1 -> 1  0m -> 0m

    Jobs that start too early:
      job     after    by up to   times
      report  extract  1h -> 30m  365 -> 365
      mail    extract  1h -> 40m  52 -> 52
      audit   extract  1h -> 1h   12 -> 12

    Jobs that overlap themselves: none

    Worst remaining pileups: none

    """
  expect_report(input, expected)
}

test "an early start is cured even if an overload grows longer" with scenarios {
  input = """
    resource db 1
    job import 0 12 1 * * takes=10m uses=db:2 pinned
    job extract 0 0 * * * takes=1h pinned
    job billing 0 1 * * * takes=2h uses=db pinned
    job report 30 0 * * * takes=30m uses=db move=1h after=extract
    """
  expected = """
    2027, in UTC: 4 jobs, 1,107 runs

    Worst pileups as scheduled:
      resource  load    times  in all  first                 jobs
      db        2 of 1  12     2h      Fri 2027-01-01 12:00  import

    Revised schedules:
      job     was         now        shift      runs
      report  30 0 * * *  0 1 * * *  30m later  365

    Resources:
      resource  capacity  peak    overloaded for
      db        1         2 -> 2  2h -> 7d16h30m

    Jobs that start too early:
      job     after    by up to   times
      report  extract  30m -> 0m  365 -> 0

    Jobs that overlap themselves: none

    Worst remaining pileups:
      resource  load    times  in all    first                 jobs
      db        2 of 1  365    7d14h30m  Fri 2027-01-01 01:00  billing report
      db        2 of 1  12     2h        Fri 2027-01-01 12:00  import

    """
  expect_report(input, expected)
}

test "a job that comes after another moves as any job does, if it has the slack" with scenarios {
  input = """
    resource db 1
    job billing 0 2 * * * takes=1h uses=db pinned
    job backup 0 1 * * * takes=50m pinned
    job copy 0 2 * * * takes=30m uses=db move=2h after=backup
    """
  expected = """
    2027, in UTC: 3 jobs, 1,095 runs

    Worst pileups as scheduled:
      resource  load    times  in all    first                 jobs
      db        2 of 1  365    7d14h30m  Fri 2027-01-01 02:00  billing copy

    Revised schedules:
      job   was        now        shift     runs
      copy  0 2 * * *  0 3 * * *  1h later  365

    Resources:
      resource  capacity  peak    overloaded for
      db        1         2 -> 1  7d14h30m -> 0m

    Jobs that start too early: none

    Jobs that overlap themselves: none

    Worst remaining pileups: none

    """
  expect_report(input, expected)
}

test "a job doesn't get clear by starting too early" with scenarios {
  input = """
    resource db 1
    job backup 0 1 * * * takes=10m pinned
    job copy 10 1 * * * takes=30m uses=db move=-1h after=backup
    job billing 10 1 * * * takes=1h uses=db pinned
    """
  expected = """
    2027, in UTC: 3 jobs, 1,095 runs

    Worst pileups as scheduled:
      resource  load    times  in all    first                 jobs
      db        2 of 1  365    7d14h30m  Fri 2027-01-01 01:10  copy billing

    Revised schedules: none

    Resources:
      resource  capacity  peak    overloaded for
      db        1         2 -> 2  7d14h30m -> 7d14h30m

    Jobs that start too early: none

    Jobs that overlap themselves: none

    Worst remaining pileups:
      resource  load    times  in all    first                 jobs
      db        2 of 1  365    7d14h30m  Fri 2027-01-01 01:10  copy billing

    """
  expect_report(input, expected)
}

test "a job pushes those after it later, no further than is needed" with scenarios {
  input = """
    resource db 1
    job load 30 1 * * * takes=20m uses=db move=2h after=transform
    job transform 45 0 * * * takes=30m move=2h after=extract
    job extract 0 0 * * * takes=45m uses=db move=+2h
    job billing 0 0 * * * takes=1h uses=db pinned
    """
  expected = """
    2027, in UTC: 4 jobs, 1,460 runs

    Worst pileups as scheduled:
      resource  load    times  in all    first                 jobs
      db        2 of 1  365    11d9h45m  Fri 2027-01-01 00:00  extract billing

    Revised schedules:
      job        was         now         shift      runs
      load       30 1 * * *  15 2 * * *  45m later  365
      transform  45 0 * * *  45 1 * * *  1h later   365
      extract    0 0 * * *   0 1 * * *   1h later   365

    Resources:
      resource  capacity  peak    overloaded for
      db        1         2 -> 1  11d9h45m -> 0m

    Jobs that start too early: none

    Jobs that overlap themselves: none

    Worst remaining pileups: none

    """
  expect_report(input, expected)
}

test "a job pushes the one before it earlier" with scenarios {
  input = """
    resource db 1
    job extract 0 0 * * * takes=30m move=2h
    job load 40 0 * * * takes=30m uses=db move=-2h after=extract gap=5m
    job billing 40 0 * * * takes=1h uses=db pinned
    """
  expected = """
    2027, in UTC: 3 jobs, 1,095 runs

    Worst pileups as scheduled:
      resource  load    times  in all    first                 jobs
      db        2 of 1  365    7d14h30m  Fri 2027-01-01 00:40  load billing

    Revised schedules:
      job      was         now          shift        runs
      extract  0 0 * * *   35 23 * * *  25m earlier  365
      load     40 0 * * *  10 0 * * *   30m earlier  365

    Resources:
      resource  capacity  peak    overloaded for
      db        1         2 -> 1  7d14h30m -> 0m

    Jobs that start too early: none

    Jobs that overlap themselves: none

    Worst remaining pileups: none

    """
  expect_report(input, expected)
}

test "a job pushes twelve that also come after another" with scenarios {
  input = """
    resource db 1
    job billing 0 0 * * * takes=1h uses=db pinned
    job orders 0 0 * * * takes=30m uses=db move=+2h
    {twelve_reports}
    """
  expected = """
    2027, in UTC: 15 jobs, 5,475 runs

    Worst pileups as scheduled:
      resource  load    times  in all    first                 jobs
      db        2 of 1  365    7d14h30m  Fri 2027-01-01 00:00  billing orders

    {twelve_reports_pushed}

    Resources:
      resource  capacity  peak    overloaded for
      db        1         2 -> 1  7d14h30m -> 0m

    Jobs that start too early: none

    Jobs that overlap themselves: none

    Worst remaining pileups: none

    """
  expect_report(input, expected)
}

test "a cure pushes twelve jobs that also come after another" with scenarios {
  input = """
    job billing 0 0 * * * takes=1h pinned
    job orders 0 0 * * * takes=30m move=+2h after=billing
    {twelve_reports}
    """
  expected = """
    2027, in UTC: 15 jobs, 5,475 runs

    Worst pileups as scheduled: none

    {twelve_reports_pushed}

    Resources: none

    Jobs that start too early:
      job     after    by up to  times
      orders  billing  1h -> 0m  365 -> 0

    Jobs that overlap themselves: none

    Worst remaining pileups: none

    """
  expect_report(input, expected)
}

test "a job pushes twelve earlier that also come before another" with scenarios {
  steps = List.filled_by(12, at => "step{at + 1}").join(",")
  input = """
    resource db 1
    job billing 0 3 * * * takes=1h uses=db pinned
    {twelve("job stepNN 30 2 * * * takes=30m move=2h")}
    job load 0 3 * * * takes=30m uses=db move=-2h after={steps}
    job mail 0 3 * * * takes=5m move=2h after={steps}
    """
  expected = """
    2027, in UTC: 15 jobs, 5,475 runs

    Worst pileups as scheduled:
      resource  load    times  in all    first                 jobs
      db        2 of 1  365    7d14h30m  Fri 2027-01-01 03:00  billing load

    Revised schedules:
      job     was         now         shift        runs
    {twelve("  stepNN  30 2 * * *  0 2 * * *   30m earlier  365")}
      load    0 3 * * *   30 2 * * *  30m earlier  365

    Resources:
      resource  capacity  peak    overloaded for
      db        1         2 -> 1  7d14h30m -> 0m

    Jobs that start too early: none

    Jobs that overlap themselves: none

    Worst remaining pileups: none

    """
  expect_report(input, expected)
}
