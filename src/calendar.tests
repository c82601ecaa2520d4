import time

test "the days are those of Stet's own calendar" (year: Year) {
  calendar = Calendar.of(year)
  new_year = time.Date.of(year, 1, 1) else panic("every year has a January 1")
  for day in calendar.days {
    // Stet's dates only go from the year 0 to 9999.
    expected = new_year.plus_days(day.start / minutes_per_day) else continue
    expect day.date == Date { year: i32(expected.year), month: expected.month, day: expected.day }
    expect day.weekday == expected.weekday() % 7
  }
}

test "only a leap year has February 29" {
  (year, day_count) = each((2027, 365), (2028, 366), (2000, 366), (2100, 365), (1969, 365))
  expect Calendar.of(year).length == day_count * minutes_per_day
}

test "a time is written with its weekday" {
  calendar = Calendar.of(2028)
  expect calendar.format(0) == "Sat 2028-01-01 00:00"
  expect calendar.format(59 * minutes_per_day + 65) == "Tue 2028-02-29 01:05"
  expect calendar.format(calendar.length - 1) == "Sun 2028-12-31 23:59"
}

test "too few answers from the C library are refused" {
  Timegm.midnights.answer_next([])
  expect Calendar.of(2027) fails BrokenCalendar {}
}

fn midnights_around_2027() -> List<Midnight> {
  Calendar.of(2027).days
    .map(day => Midnight { date: day.date, weekday: day.weekday, unix_seconds: day.start * 60 })
}

test "days that aren't 24 hours apart are refused" {
  var midnights = midnights_around_2027()
  expect Calendar.from_midnights(2027, midnights) is not none
  midnights[800].unix_seconds += 3600
  expect Calendar.from_midnights(2027, midnights) is none
}

test "a wrong date or weekday is refused, though the days are 24 hours apart" {
  var midnights = midnights_around_2027()
  may_day = Date { year: 2027, month: 5, day: 1 }
  at = midnights.find_where(midnight => midnight.date == may_day) else panic("there is a May 1")
  right = midnights[at]
  midnights[at] = each(
    Midnight { ..right, date: Date { year: 2027, month: 4, day: 31 } },
    Midnight { ..right, date: Date { year: 2027, month: 4, day: 30 } },
    Midnight { ..right, date: Date { year: 2027, month: 5, day: 2 } },
    Midnight { ..right, weekday: 0 },
  )

  expect Calendar.from_midnights(2027, midnights) is none
}

test "a calendar that stops short is refused" {
  midnights = midnights_around_2027()
  expect Calendar.from_midnights(2027, midnights[each(1, 365)..]) is none
  expect Calendar.from_midnights(2027, midnights[..midnights.size - 2]) is none
}

// Leap years and weekdays repeat after 400 years.
test "every year of a cycle has a calendar that begins on the right weekday" {
  for year in 2000..2400 {
    new_year = time.Date.of(year, 1, 1) else panic("every year has a January 1")
    day = Calendar.of(year).days.first_where(each => each.start == 0)
    expect day?.weekday == new_year.weekday() % 7
  }
}
