// Tangles of linked jobs, in which `--overrun` once left typical runs worse off than the plain
// proposal. Each test quotes the part of its report that went wrong. The job files and the whole
// reports are in tangles/.
import server/scenarios
import ../main { expect_report }

const files = embed "tangles/"

// A job file, and the report that it should get.
data Tangle { jobs: Text, report: Text }

fn Tangle.new(name: Str) -> Tangle {
  Tangle { jobs: text_of("{name}.jobs"), report: text_of("{name}.report") }
}

fn text_of(file: Str) -> Text {
  (_, bytes) = files.first_where(((name, _)) => name == file) else panic("there's no {file}")
  bytes.utf8() else panic("{file} isn't UTF-8")
}

test "an overrun that can't be made room for gives the plain shifts, which clear a pileup"
    with scenarios {
  Tangle { jobs, report } = Tangle("cleared_pileup")
  expect report.ends_with("Worst remaining pileups: none\n")
  expect_report(jobs, report)
  planned = report.replace("5,110 runs", "5,110 runs, planned for 10% overruns")
  expect_report(jobs, planned, "--overrun 10")
}

test "an overrun doesn't double the time of an overload" with scenarios {
  Tangle { jobs, report } = Tangle("short_overload")
  expect report.contains("db        2         4 -> 3  5d1h40m -> 1d6h25m\n")
  expect_report(jobs, report, "--overrun 10")
}

test "jobs still move to lighten an overload, with an overrun" with scenarios {
  Tangle { jobs, report } = Tangle("lighter_overload")
  expect report.contains("net       2         8 -> 6  5d1h40m -> 6d8h5m\n")
  expect_report(jobs, report, "--overrun 10")
}

test "with an overrun, one resource doesn't lose more than another gains" with scenarios {
  Tangle { jobs, report } = Tangle("two_resources")
  expect report.contains("db        1         3 -> 2  7d14h30m -> 5d1h40m\n")
  expect report.contains("net       2         3 -> 3  1d6h25m -> 1d6h25m\n")
  expect_report(jobs, report, "--overrun 20")
}

test "an overrun doesn't add a pileup of one minute" with scenarios {
  Tangle { jobs, report } = Tangle("one_pileup_left")
  expect report.contains("db        2         6 -> 3  11d9h45m -> 1d6h25m\n")
  expect_report(jobs, report, "--overrun 10")
}
