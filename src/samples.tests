// Schedules for the tests to generate. They lean toward the ends of hours, days, months and years.
import ./schedule { Schedule }

pub fn schedule_of(text: Str) -> Schedule { Schedule.parse(text.words().list()) }

pub table Minutes | text: Str {
  first           | "0"
  last            | "59"
  halves          | "0,30"
  thirds          | "*/20"
  uneven          | "5-7,50"
}

pub table Hours | text: Str {
  first         | "0"
  last          | "23"
  early         | "0-2"
  twice         | "*/12"
  hourly        | "*"
}

pub table Days | text: Str {
  daily        | "*"
  first        | "1"
  middle       | "14,15"
  short        | "28"
  leap         | "29"
  thirty       | "30"
  last         | "31"
  tenths       | "*/10"
  listed       | "1-31"
}

pub table Months | text: Str {
  monthly        | "*"
  february       | "feb"
  long           | "1,12"
  april          | "4"
}

pub table Weekdays | text: Str {
  daily            | "*"
  friday           | "fri"
  working          | "1-5"
  sunday           | "7"
  even             | "*/2"
  listed           | "0-6"
}

pub data Sample { minutes: Minutes, hours: Hours, days: Days, months: Months, weekdays: Weekdays }

pub fn Sample.text(self) -> Text {
  "{@minutes.text} {@hours.text} {@days.text} {@months.text} {@weekdays.text}"
}

// These include a leap year, a century that isn't one, and years that begin on different weekdays.
pub table SampleYear | number: Int {
  common             | 2027
  leap               | 2028
  next               | 2029
  century            | 2100
}
