// These tests run the real main on a simulated machine. Here are those of its input, its options
// and its exit codes. The files in end_to_end/ have one subject each, and share these helpers.
import server/scenarios { CommandResult, run_command, start_command }

pub const nightly = """
  resource db 1
  job billing 0 0 * * * takes=30m uses=db pinned
  job backup  0 0 * * * takes=45m uses=db move=20m
  """

// Runs a scene on a machine that has the tool, and the files jobs and binary.
pub fn with_tool(scene: fn()) {
  scenarios.run(main, autostart: false, files: [("jobs", nightly), ("binary", [0xff])], scene)
}

// Expects the tool to print just this report, and to succeed.
pub fn expect_report(input: Str, expected: Str, options: Str = "", year: Int = 2027) {
  with_tool(() => {
    expect run_command("--year {year} {options}", input: input)
      == CommandResult { stdout: expected }
  })
}

test "a file, standard input and - all give the same whole report" with scenarios {
  expected = """
    2027, in UTC: 2 jobs, 730 runs

    Worst pileups as scheduled:
      resource  load    times  in all    first                 jobs
      db        2 of 1  365    7d14h30m  Fri 2027-01-01 00:00  billing backup

    Revised schedules:
      job     was        now         shift      runs
      backup  0 0 * * *  20 0 * * *  20m later  365

    Resources:
      resource  capacity  peak    overloaded for
      db        1         2 -> 2  7d14h30m -> 2d12h50m

    Jobs that overlap themselves: none

    Worst remaining pileups:
      resource  load    times  in all    first                 jobs
      db        2 of 1  365    2d12h50m  Fri 2027-01-01 00:20  billing backup

    """
  with_tool(() => {
    expect run_command("jobs --year 2027") == CommandResult { stdout: expected }
    expect run_command("--year 2027", input: nightly) == CommandResult { stdout: expected }
    expect run_command("- --year 2027", input: nightly) == CommandResult { stdout: expected }
  })
}

test "with no file, the jobs are read from standard input" with scenarios {
  input = """
    resource db 1
    job billing 0 0 * * * takes=40m uses=db pinned
    job close 0 0 1 * * takes=20m uses=db move=1h
    """
  expected = """
    2027, in UTC: 2 jobs, 377 runs

    Worst pileups as scheduled:
      resource  load    times  in all  first                 jobs
      db        2 of 1  12     4h      Fri 2027-01-01 00:00  billing close

    Revised schedules:
      job    was        now         shift      runs
      close  0 0 1 * *  40 0 1 * *  40m later  12

    Resources:
      resource  capacity  peak    overloaded for
      db        1         2 -> 1  4h -> 0m

    Jobs that overlap themselves: none

    Worst remaining pileups: none

    """
  expect_report(input, expected)
}

test "the year is this one unless it's given" with scenarios {
  with_tool(() => expect run_command("jobs").stdout.starts_with("{time.date(Clock.now()).year}, "))
}

test "an overrun is a whole number from 0 to 100" with scenarios {
  with_tool(() => {
    for value in ["101", "-1", "1.5", "10%", "ten", "99999999999999999999", ""] {
      result = run_command("jobs --overrun {value}")
      expect result.exit_code == 2 and result.stdout == "" and result.stderr.contains("overrun")
    }

    expect run_command("--help").stdout.contains("--overrun PERCENT")
  })
}

test "each kind of bad input has its exit code" with scenarios {
  with_tool(() => {
    message = "spread: line 2: \"24\" isn't a valid hour, which goes from 0 to 23\n"
    expect run_command("", input: "\njob a 0 24 * * * takes=1m pinned")
      == CommandResult { exit_code: 1, stderr: message }
    expect run_command("binary")
      == CommandResult { exit_code: 1, stderr: "spread: the input isn't UTF-8\n" }
    expect run_command("x")
      == CommandResult { exit_code: 2, stderr: "spread: \"x\": no such file or folder\n" }
    expect run_command("jobs --year 0").exit_code == 2
    expect run_command("--help").stdout.contains("usage")
  })
}

test "a missing file is named, and no report is printed" with scenarios {
  message = "spread: \"missing.jobs\": no such file or folder\n"
  with_tool(() => {
    expect run_command("missing.jobs --year 2027")
      == CommandResult { exit_code: 2, stderr: message }
  })
}

test "a reader that goes away ends the tool with 141" with scenarios {
  with_tool(() => {
    process = start_command("jobs")
    process.close_output()
    expect process.wait_for_exit(1m) == 141
  })
}
