// What the report lists: pileups, jobs that overlap themselves and jobs that never run.
import server/scenarios { run_command }
import ../main { expect_report, nightly, with_tool }

test "ten pileups are listed by default" with scenarios {
  var input = "resource db 1\n"
  for hour in 0..12 {
    input.add("job at{hour} 0 {hour} * * * takes=1m uses=db:2 pinned\n")
  }

  with_tool(() => expect run_command("", input: input).stdout.ends_with(" at9\n  and 2 more\n"))
}

test "pileups that aren't listed are counted" with scenarios {
  with_tool(() => {
    input = "{nightly}\njob slow 0,1 9 * * * takes=2m uses=db pinned"
    output = run_command("--year 2027 --top 1", input: input).stdout
    expect output.contains("  slow  2m     1m            365    Fri 2027-01-01 09:01\n")
    expect output.contains("  and 1 more\n")
    expect run_command("jobs --top 9223372036854775807") == run_command("jobs")
    expect run_command("jobs --top 0").exit_code == 2
  })
}

test "--top shortens both lists of pileups" with scenarios {
  input = """
    resource db 1
    resource net 10
    job billing 0 1 * * * takes=1h uses=db pinned
    job reindex 0 1 * * sun takes=20m uses=db pinned
    job backup 0 3 * * * takes=1h uses=net:10 pinned
    job mirror 0 3 * * * takes=1h uses=net:5 move=+1h
    job invoices 30 3 1 * * takes=10m uses=net:2 pinned
    """
  expected = """
    2027, in UTC: 5 jobs, 1,159 runs

    Worst pileups as scheduled:
      resource  load    times  in all  first                 jobs
      db        2 of 1  52     17h20m  Sun 2027-01-03 01:00  billing reindex
      and 2 more

    Revised schedules:
      job     was        now        shift     runs
      mirror  0 3 * * *  0 4 * * *  1h later  365

    Resources:
      resource  capacity  peak      overloaded for
      db        1         2 -> 2    17h20m -> 17h20m
      net       10        17 -> 12  15d5h -> 2h

    Jobs that overlap themselves: none

    Worst remaining pileups:
      resource  load    times  in all  first                 jobs
      db        2 of 1  52     17h20m  Sun 2027-01-03 01:00  billing reindex
      and 1 more

    """
  expect_report(input, expected, "--top 1")
}

test "of two equally loaded pileups, the longer is listed, though it comes later" with scenarios {
  input = """
    resource db 1
    job brief 0 0 * * * takes=5m uses=db:2 pinned
    job long  0 9 * * * takes=6m uses=db:2 pinned
    """
  listed = """
    Worst remaining pileups:
      resource  load    times  in all    first                 jobs
      db        2 of 1  365    1d12h30m  Fri 2027-01-01 09:00  long
      and 1 more

    """
  with_tool(() => expect run_command("--year 2027 --top 1", input: input).stdout.ends_with(listed))
}

test "a job that overlaps itself is listed, and isn't moved" with scenarios {
  input = """
    resource net 1
    job poll 0,20 * * * * takes=30m uses=net move=10m
    """
  expected = """
    2027, in UTC: 1 job, 17,520 runs

    Worst pileups as scheduled:
      resource  load    times  in all  first                 jobs
      net       2 of 1  8760   60d20h  Fri 2027-01-01 00:20  poll*2

    Revised schedules: none

    Resources:
      resource  capacity  peak    overloaded for
      net       1         2 -> 2  60d20h -> 60d20h

    Jobs that overlap themselves:
      job   takes  shortest gap  times  first
      poll  30m    20m           8760   Fri 2027-01-01 00:20

    Worst remaining pileups:
      resource  load    times  in all  first                 jobs
      net       2 of 1  8760   60d20h  Fri 2027-01-01 00:20  poll*2

    """
  expect_report(input, expected)
}

test "self-overlaps are those of the revised schedules" with scenarios {
  input = """
    resource db 2
    job billing 0 9 * * *   takes=10m uses=db:2 pinned
    job slow    0,1 9 * * * takes=2m  uses=db   move=+1h
    """
  with_tool(() => {
    output = run_command("--year 2027", input: input).stdout
    expect output.contains("  slow  0,1 9 * * *  10-11 9 * * *  10m later  730\n")
    expect output.contains("  slow  2m     1m            365    Fri 2027-01-01 09:11\n")
  })
}

test "a job that never runs is pointed out" with scenarios {
  input = "job leap 0 0 29 2 * takes=1m pinned"
  listed = "Jobs whose dates don't exist in 2027:\n  job   schedule\n  leap  0 0 29 2 *\n"
  with_tool(() => {
    expect run_command("--year 2027", input: input).stdout.contains(listed)
    expect not run_command("--year 2028", input: input).stdout.contains("don't exist")
  })
}
