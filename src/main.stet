// spread [FILE] [--year YEAR] [--top N] [--overrun PERCENT]
//
// Reads a job file, and prints revised schedules and the worst pileups that remain.
import cli
import io
import system
import time
import ./calendar { Calendar, Year }
import ./job_file
import ./jobs { Overrun }
import ./report
import ./search

// Finds where scheduled jobs overload shared resources, and suggests small shifts.
data Options {
  file: cli.FileOrDash?,  // the resources and jobs (default: standard input)
  year: Year?,            // the year to examine (default: this one)
  top: Top = 10,          // how many pileups to list
  overrun: Overrun = 0,   // leave room for runs that are this much longer than takes= says
}

type Top = Int where it >= 1

Options is cli.Cli {
  file as "FILE", year as "--year YEAR", top as "--top N", overrun as "--overrun PERCENT"
}

data Failure { exit_code: u8, message: Text }

fn read_input(file: cli.FileOrDash?) -> Text {
  bytes = io.reader_or_stdin(file?.path()).read_all() catch e {
    fail Failure { exit_code: 2, message: "{e}" }
  }

  bytes.into_text() else fail Failure { exit_code: 1, message: "the input isn't UTF-8" }
}

fn run(options: Options) {
  workload = job_file.parse(read_input(options.file)) catch job_file.InvalidLine(line) {
    fail Failure { exit_code: 1, message: "line {line.number}: {line.reason}" }
  }

  year = options.year else time.date(Clock.now()).year
  calendar = Calendar.of(year) catch e {
    fail Failure { exit_code: 2, message: "can't make a calendar for {year}: {e}" }
  }

  proposal = search.propose(workload, calendar, options.overrun)
  text = report.write(proposal, options.top, options.overrun)
  io.with_stdout(add => add(text)) catch e {
    fail Failure { exit_code: 3, message: "the output is incomplete: {e}" }
  }
}

fn main() -> u8 {
  options = cli.read<Options>("spread") catch e { return cli.report(e) }
  run(options) catch failure {
    return io.report(failure.exit_code, "spread: {system.unquoted_line(failure.message)}")
  }

  0
}
