import ./model
import ./samples { AnySchedule, Sample, SampleYear, schedule_of }

fn runs_in(year: Int, text: Str) -> Int { schedule_of(text).run_count(Calendar.of(year)) }

test "dates that don't exist have no runs" {
  expect runs_in(2027, "0 0 31 4 *") == 0
  expect runs_in(2027, "0 0 31 * *") == 7
  expect runs_in(2027, "0 0 30 * *") == 11
  expect runs_in(2027, "0 0 29 2 *") == 0
  expect runs_in(2028, "0 0 29 2 *") == 1
}

test "a day and a weekday are alternatives, unless one begins with a star" {
  expect runs_in(2027, "0 0 13 * fri") == 12 + 53 - 1  // August 13 is both.
  expect runs_in(2027, "0 0 */31 * fri") == 2          // January 1 and October 1.
}

test "the runs are those that Stet's own cron finds" (sample: Sample, year: SampleYear) {
  calendar = Calendar.of(year.number)
  (from, to) = (-3000, calendar.length + 3000)
  expect schedule_of(sample.text()).starts(calendar, from, to)
    == model.starts(sample.text(), year.number, from, to)
}

fn moved(text: Str, shift: Int) -> Text? { schedule_of(text).shifted(shift).map(new => "{new}") }

test "a shift carries into the hour, the weekday and the date" {
  expect moved("0 0 * * *", -15) == "45 23 * * *"
  expect moved("30 23 * * mon-fri", 45) == "15 0 * * 2-6"
  expect moved("0 0 15 * *", -1) == "59 23 14 * *"
  expect moved("0 0 15 * sun", -60) == "0 23 14 * 6"
  expect moved("0 23 30 1,12 *", 60) == "0 0 31 1,12 *"
  expect moved("0,30 * * * *", -5) == "25,55 * * * *"
  expect moved("0 */12 * * *", -60) == "0 11,23 * * *"
  expect moved("0 0 1 JAN *", 90) == "30 1 1 JAN *"
}

test "a shift that would add, lose or misplace a run is refused" {
  expect moved("0 23 30 * *", 60) is none  // There's no April 31.
  expect moved("0 0 31 * *", -60) is none  // There is an April 30.
  expect moved("0 23 28 2 *", 60) is none
  expect moved("0 0 1 * *", -1) is none
  expect moved("0,30 9 * * *", -5) is none
  expect moved("0 0,12 * * mon", -5) is none
  expect moved("0 0 * jun *", -5) is none
  expect moved("0 0 * jun mon", -5) is none
  expect moved("0 23 */20 * mon", 60) is none  // `2,22 * 2` would take either day.
}

// A shift of up to a week either way, which is often a whole number of hours or days.
data Shift { days: ShiftDays, rest: Rest }
type ShiftDays = Int where -7 <= it <= 7

table Rest     | minutes: Int {
  nothing      | 0
  one          | 1
  some_minutes | 25
  almost_hour  | 59
  hour         | 60
  half_day     | 725
  late         | 1380
  last         | 1439
}

test "a shifted schedule has the same runs, each moved by the shift" (
  sample: Sample,
  given: Shift,
) {
  shift = given.days * minutes_per_day + given.rest.minutes
  revised = moved(sample.text(), shift) else return
  end = (365 + 366) * minutes_per_day
  expect model.starts(revised, 2027, shift, end + shift)
    == model.starts(sample.text(), 2027, 0, end).map(start => start + shift)
}

test "a shift of whole days moves every run, however the schedule chooses its days" {
  shift = each(-7, -1, 1, 2) * minutes_per_day
  end = (365 + 366) * minutes_per_day
  for days in samples.Days.all {
    for months in samples.Months.all {
      for weekdays in samples.Weekdays.all {
        text = "0 0 {days.text} {months.text} {weekdays.text}"
        revised = moved(text, shift) else continue
        expect model.starts(revised, 2027, shift, end + shift)
          == model.starts(text, 2027, 0, end).map(start => start + shift)
      }
    }
  }
}

// The times and the dates are tried apart, so that a schedule has few enough runs for the model.
test "any fields give cron's runs, before and after a shift" (
  any_schedule: AnySchedule,
  given: Shift,
) {
  shift = given.days * minutes_per_day + given.rest.minutes
  calendar = Calendar.of(2028)
  for (text, end) in [
    ("{any_schedule.time_text()} * * *", 3 * minutes_per_day),
    ("{any_schedule.time_text()} * * sun", 8 * minutes_per_day),
    ("30 12 {any_schedule.date_text()}", (366 + 365) * minutes_per_day),
  ] {
    starts = model.starts(text, 2028, 0, end)
    expect schedule_of(text).starts(calendar, 0, end) == starts
    revised = moved(text, shift) else continue
    expect model.starts(revised, 2028, shift, end + shift) == starts.map(start => start + shift)
  }
}
