import time

test "the days are those of Stet's own calendar" (year: Year) {
  calendar = Calendar.of(year)
  new_year = time.Date.of(year, 1, 1) else panic("every year has a January 1")
  for day in calendar.days {
    // Stet's dates only go from the year 0 to 9999.
    expected = new_year.plus_days(day.start / minutes_per_day) else continue
    expect day.date == Date { year: i32(expected.year), month: expected.month, day: expected.day }
    expect day.weekday == expected.weekday() % 7
  }
}

test "only a leap year has February 29" {
  (year, day_count) = each((2027, 365), (2028, 366), (2000, 366), (2100, 365), (1969, 365))
  expect Calendar.of(year).length == day_count * minutes_per_day
}

test "a time is written with its weekday" {
  calendar = Calendar.of(2028)
  expect calendar.format(0) == "Sat 2028-01-01 00:00"
  expect calendar.format(59 * minutes_per_day + 65) == "Tue 2028-02-29 01:05"
  expect calendar.format(calendar.length - 1) == "Sun 2028-12-31 23:59"
}

test "too few answers from the C library are refused" {
  Timegm.midnights.answer_next([])
  expect Calendar.of(2027) fails BrokenCalendar {}
}

test "days that aren't 24 hours apart are refused" {
  var midnights = Calendar.of(2027).days
    .map(day => Midnight { date: day.date, weekday: day.weekday, unix_seconds: day.start * 60 })
  expect Calendar.from_midnights(2027, midnights) is not none
  midnights[800].unix_seconds += 3600
  expect Calendar.from_midnights(2027, midnights) is none
}
