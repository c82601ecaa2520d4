import ./model
import ./samples { Sample, SampleYear, schedule_of }

fn runs_in(year: Int, text: Str) -> Int { schedule_of(text).run_count(Calendar.of(year)) }

test "dates that don't exist have no runs" {
  expect runs_in(2027, "0 0 31 4 *") == 0
  expect runs_in(2027, "0 0 31 * *") == 7
  expect runs_in(2027, "0 0 30 * *") == 11
  expect runs_in(2027, "0 0 29 2 *") == 0
  expect runs_in(2028, "0 0 29 2 *") == 1
}

test "a day and a weekday are alternatives, unless one begins with a star" {
  expect runs_in(2027, "0 0 13 * fri") == 12 + 53 - 1  // August 13 is both.
  expect runs_in(2027, "0 0 */31 * fri") == 2          // January 1 and October 1.
}

test "the runs are those that Stet's own cron finds" (sample: Sample, year: SampleYear) {
  calendar = Calendar.of(year.number)
  (from, to) = (-3000, calendar.length + 3000)
  expect schedule_of(sample.text()).starts(calendar, from, to)
    == model.starts(sample.text(), year.number, from, to)
}
