// These tests run the real main on a simulated machine.
import server/scenarios { CommandResult, run_command, start_command }

const nightly = """
  resource db 1
  job billing 0 0 * * * takes=30m uses=db pinned
  job backup  0 0 * * * takes=45m uses=db move=20m
  """

// Runs a scene on a machine that has the tool, and the files jobs and binary.
pub fn with_tool(scene: fn()) {
  scenarios.run(main, autostart: false, files: [("jobs", nightly), ("binary", [0xff])], scene)
}

// Expects the tool to print just this report for 2027, and to succeed.
pub fn expect_report(input: Str, expected: Str, options: Str = "") {
  with_tool(() => {
    expect run_command("--year 2027 {options}", input: input) == CommandResult { stdout: expected }
  })
}

test "the report on two nightly jobs" with scenarios {
  expected = """
    2027, in UTC: 2 jobs, 730 runs

    Worst pileups as scheduled:
      resource  load    times  in all    first                 jobs
      db        2 of 1  365    7d14h30m  Fri 2027-01-01 00:00  billing backup

    Revised schedules:
      job     was        now         shift      runs
      backup  0 0 * * *  20 0 * * *  20m later  365

    Resources:
      resource  capacity  peak    overloaded for
      db        1         2 -> 2  7d14h30m -> 2d12h50m

    Jobs that overlap themselves: none

    Worst remaining pileups:
      resource  load    times  in all    first                 jobs
      db        2 of 1  365    2d12h50m  Fri 2027-01-01 00:20  billing backup

    """
  with_tool(() => {
    expect run_command("jobs --year 2027") == CommandResult { stdout: expected }
    expect run_command("--year 2027", input: nightly) == CommandResult { stdout: expected }
    expect run_command("- --year 2027", input: nightly) == CommandResult { stdout: expected }
  })
}

test "pileups that aren't listed are counted" with scenarios {
  with_tool(() => {
    input = "{nightly}\njob slow 0,1 9 * * * takes=2m uses=db pinned"
    output = run_command("--year 2027 --top 1", input: input).stdout
    expect output.contains("  slow  2m     1m            365    Fri 2027-01-01 09:01\n")
    expect output.contains("  and 1 more\n")
    expect run_command("jobs --top 9223372036854775807") == run_command("jobs")
    expect run_command("jobs --top 0").exit_code == 2
  })
}

test "ten pileups are listed by default" with scenarios {
  var input = "resource db 1\n"
  for hour in 0..12 {
    input.add("job at{hour} 0 {hour} * * * takes=1m uses=db:2 pinned\n")
  }

  with_tool(() => expect run_command("", input: input).stdout.ends_with(" at9\n  and 2 more\n"))
}

test "of two equally loaded pileups, the longer is listed, though it comes later" with scenarios {
  input = """
    resource db 1
    job brief 0 0 * * * takes=5m uses=db:2 pinned
    job long  0 9 * * * takes=6m uses=db:2 pinned
    """
  listed = """
    Worst remaining pileups:
      resource  load    times  in all    first                 jobs
      db        2 of 1  365    1d12h30m  Fri 2027-01-01 09:00  long
      and 1 more

    """
  with_tool(() => expect run_command("--year 2027 --top 1", input: input).stdout.ends_with(listed))
}

test "self-overlaps are those of the revised schedules" with scenarios {
  input = """
    resource db 2
    job billing 0 9 * * *   takes=10m uses=db:2 pinned
    job slow    0,1 9 * * * takes=2m  uses=db   move=+1h
    """
  with_tool(() => {
    output = run_command("--year 2027", input: input).stdout
    expect output.contains("  slow  0,1 9 * * *  10-11 9 * * *  10m later  730\n")
    expect output.contains("  slow  2m     1m            365    Fri 2027-01-01 09:11\n")
  })
}

test "a job that never runs is pointed out" with scenarios {
  input = "job leap 0 0 29 2 * takes=1m pinned"
  listed = "Jobs whose dates don't exist in 2027:\n  job   schedule\n  leap  0 0 29 2 *\n"
  with_tool(() => {
    expect run_command("--year 2027", input: input).stdout.contains(listed)
    expect not run_command("--year 2028", input: input).stdout.contains("don't exist")
  })
}

test "the year is this one unless it's given" with scenarios {
  with_tool(() => expect run_command("jobs").stdout.starts_with("{time.date(Clock.now()).year}, "))
}

test "each kind of bad input has its exit code" with scenarios {
  with_tool(() => {
    message = "spread: line 2: \"24\" isn't a valid hour, which goes from 0 to 23\n"
    expect run_command("", input: "\njob a 0 24 * * * takes=1m pinned")
      == CommandResult { exit_code: 1, stderr: message }
    expect run_command("binary")
      == CommandResult { exit_code: 1, stderr: "spread: the input isn't UTF-8\n" }
    expect run_command("x")
      == CommandResult { exit_code: 2, stderr: "spread: \"x\": no such file or folder\n" }
    expect run_command("jobs --year 0").exit_code == 2
    expect run_command("--help").stdout.contains("usage")
  })
}

test "a circle of jobs is a mistake" with scenarios {
  input = """
    job mail 0 4 * * * takes=5m pinned after=load
    job extract 0 0 * * * takes=45m move=1h after=load
    job transform 0 1 * * * takes=30m move=1h after=extract
    job load 0 2 * * * takes=20m move=1h after=transform
    """
  message = "spread: line 2: extract comes after itself, directly or through other jobs\n"
  with_tool(() => {
    expect run_command("--year 2027", input: input)
      == CommandResult { exit_code: 1, stderr: message }
  })
}

test "a reader that goes away ends the tool with 141" with scenarios {
  with_tool(() => {
    process = start_command("jobs")
    process.close_output()
    expect process.wait_for_exit(1m) == 141
  })
}

test "an overrun is a whole number from 0 to 100" with scenarios {
  with_tool(() => {
    for value in ["101", "-1", "1.5", "10%", "ten", "99999999999999999999", ""] {
      result = run_command("jobs --overrun {value}")
      expect result.exit_code == 2 and result.stdout == "" and result.stderr.contains("overrun")
    }

    expect run_command("--help").stdout.contains("--overrun PERCENT")
  })
}

test "a # inside a word is a mistake" with scenarios {
  job = each("0 0 * * * takes=1h pinned uses=db#2,net", "0 0 * * 5#3 takes=1h pinned")
  input = """
    resource db 2
    resource net 1
    job a {job}
    job b 0 0 * * * takes=1h pinned uses=net
    """
  message =
    "spread: line 3: a # can only begin a comment, at the start of a line or after a space or tab\n"
  with_tool(() => {
    expect run_command("--year 2027", input: input)
      == CommandResult { exit_code: 1, stderr: message }
  })
}

test "a lone CR ends a line, and its comment" with scenarios {
  lines = [
    "# nightly jobs, see ticket#12\r",
    "resource db 1\t# the main one\r",
    "job billing 0 0 * * * takes=40m uses=db pinned #keep\r",
    "job backup 0 0 * * * takes=1h uses=db move=2h\r",
  ]
  expected = """
    2027, in UTC: 2 jobs, 730 runs

    Worst pileups as scheduled:
      resource  load    times  in all    first                 jobs
      db        2 of 1  365    10d3h20m  Fri 2027-01-01 00:00  billing backup

    Revised schedules:
      job     was        now         shift      runs
      backup  0 0 * * *  40 0 * * *  40m later  365

    Resources:
      resource  capacity  peak    overloaded for
      db        1         2 -> 1  10d3h20m -> 0m

    Jobs that overlap themselves: none

    Worst remaining pileups: none

    """
  expect_report(lines.join(""), expected)
}

test "a mistake's line number counts CR, and CR LF once" with scenarios {
  input = "# nightly\rresource db 1\r\n\rjob billing 0 0 * * * uses=db pinned\n"
  message = "spread: line 4: say how long a run is, as in takes=45m\n"
  with_tool(() => {
    expect run_command("--year 2027", input: input)
      == CommandResult { exit_code: 1, stderr: message }
  })
}
