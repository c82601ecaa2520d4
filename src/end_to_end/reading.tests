// Reading the job file: its line endings, its comments and how its mistakes are reported.
import server/scenarios { CommandResult, run_command }
import ../main { expect_report, with_tool }

fn expect_mistake(input: Str, message: Str) {
  with_tool(() => {
    expect run_command("--year 2027", input: input)
      == CommandResult { exit_code: 1, stderr: message }
  })
}

test "a lone CR ends a line, and its comment" with scenarios {
  lines = [
    "# nightly jobs, see ticket#12\r",
    "resource db 1\t# the main one\r",
    "job billing 0 0 * * * takes=40m uses=db pinned #keep\r",
    "job backup 0 0 * * * takes=1h uses=db move=2h\r",
  ]
  expected = """
    2027, in UTC: 2 jobs, 730 runs

    Worst pileups as scheduled:
      resource  load    times  in all    first                 jobs
      db        2 of 1  365    10d3h20m  Fri 2027-01-01 00:00  billing backup

    Revised schedules:
      job     was        now         shift      runs
      backup  0 0 * * *  40 0 * * *  40m later  365

    Resources:
      resource  capacity  peak    overloaded for
      db        1         2 -> 1  10d3h20m -> 0m

    Jobs that overlap themselves: none

    Worst remaining pileups: none

    """
  expect_report(lines.join(""), expected)
}

test "a mistake's line number counts CR, and CR LF once" with scenarios {
  input = "# nightly\rresource db 1\r\n\rjob billing 0 0 * * * uses=db pinned\n"
  message = "spread: line 4: say how long a run is, as in takes=45m\n"
  expect_mistake(input, message)
}

test "a # inside a word is a mistake" with scenarios {
  job = each("0 0 * * * takes=1h pinned uses=db#2,net", "0 0 * * 5#3 takes=1h pinned")
  input = """
    resource db 2
    resource net 1
    job a {job}
    job b 0 0 * * * takes=1h pinned uses=net
    """
  message =
    "spread: line 3: a # can only begin a comment, at the start of a line or after a space or tab\n"
  expect_mistake(input, message)
}

test "a circle of jobs is a mistake" with scenarios {
  input = """
    job mail 0 4 * * * takes=5m pinned after=load
    job extract 0 0 * * * takes=45m move=1h after=load
    job transform 0 1 * * * takes=30m move=1h after=extract
    job load 0 2 * * * takes=20m move=1h after=transform
    """
  message = "spread: line 2: extract comes after itself, directly or through other jobs\n"
  expect_mistake(input, message)
}
