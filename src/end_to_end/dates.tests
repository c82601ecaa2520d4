// Which days a job runs on, and how it moves over midnight.
import server/scenarios
import ../main { expect_report }

test "a date that doesn't exist has no run, and meets none on the day after" with scenarios {
  input = """
    resource db 1
    job close 0 0 31 * * takes=1h uses=db pinned
    job open 0 0 1 * * takes=1h uses=db pinned
    job audit 0 0 31 4 * takes=1h uses=db move=+1h
    """
  expected = """
    2027, in UTC: 3 jobs, 19 runs

    Jobs whose dates don't exist in 2027:
      job    schedule
      audit  0 0 31 4 *

    Worst pileups as scheduled: none

    Revised schedules: none

    Resources:
      resource  capacity  peak    overloaded for
      db        1         1 -> 1  0m -> 0m

    Jobs that overlap themselves: none

    Worst remaining pileups: none

    """
  expect_report(input, expected)
}

test "a leap year has a run on February 29" with scenarios {
  input = """
    resource db 1
    job nightly 0 0 * * * takes=30m uses=db move=+1h
    job leap 0 0 29 2 * takes=45m uses=db pinned
    """
  expected = """
    2028, in UTC: 2 jobs, 367 runs

    Worst pileups as scheduled:
      resource  load    times  in all  first                 jobs
      db        2 of 1  1      30m     Tue 2028-02-29 00:00  nightly leap

    Revised schedules:
      job      was        now         shift      runs
      nightly  0 0 * * *  45 0 * * *  45m later  366

    Resources:
      resource  capacity  peak    overloaded for
      db        1         2 -> 1  30m -> 0m

    Jobs that overlap themselves: none

    Worst remaining pileups: none

    """
  expect_report(input, expected, year: 2028)
}

test "a job runs on its day or its weekday, unless one of them begins with a star" with scenarios {
  input = """
    resource db 1
    job either 0 6 13 * fri takes=10m uses=db pinned
    job both 0 6 */2 * fri takes=10m uses=db pinned
    """
  expected = """
    2027, in UTC: 2 jobs, 91 runs

    Worst pileups as scheduled:
      resource  load    times  in all  first                 jobs
      db        2 of 1  27     4h30m   Fri 2027-01-01 06:00  either both

    Revised schedules: none

    Resources:
      resource  capacity  peak    overloaded for
      db        1         2 -> 2  4h30m -> 4h30m

    Jobs that overlap themselves: none

    Worst remaining pileups:
      resource  load    times  in all  first                 jobs
      db        2 of 1  27     4h30m   Fri 2027-01-01 06:00  either both

    """
  expect_report(input, expected)
}

test "a weekly job moves over midnight only if it keeps its number of runs" with scenarios {
  input = """
    resource db 1
    job billing 0 0 * * * takes=1h uses=db pinned
    job monday 0 0 * * 1 takes=30m uses=db move=-1h
    job friday 0 0 * * 5 takes=30m uses=db move=-1h
    """
  expected = """
    2027, in UTC: 3 jobs, 470 runs

    Worst pileups as scheduled:
      resource  load    times  in all   first                 jobs
      db        2 of 1  53     1d2h30m  Fri 2027-01-01 00:00  billing friday
      db        2 of 1  52     1d2h     Mon 2027-01-04 00:00  billing monday

    Revised schedules:
      job     was        now          shift        runs
      monday  0 0 * * 1  30 23 * * 0  30m earlier  52

    Resources:
      resource  capacity  peak    overloaded for
      db        1         2 -> 2  2d4h30m -> 1d2h30m

    Jobs that overlap themselves: none

    Worst remaining pileups:
      resource  load    times  in all   first                 jobs
      db        2 of 1  53     1d2h30m  Fri 2027-01-01 00:00  billing friday

    """
  expect_report(input, expected)
}
