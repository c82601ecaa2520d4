// The days of the year that is examined, and of the years around it, as timegm counts them.
//
// Throughout the program, a time is a number of minutes since that year began, in universal time.
import time
import ./timegm { Date, Midnight, Timegm, Weekday }

pub const minutes_per_day = 24 * 60

// Runs from before the year may last into it, and a shift may move a run across either end of it.
const years_before = 2
const years_after = 1
const reach_back = years_before * 365 * minutes_per_day
const reach_ahead = years_after * 365 * minutes_per_day

pub type Year = Int where 1 <= it <= 9999
pub type YearLength = Int where 365 * minutes_per_day <= it <= 366 * minutes_per_day

type DayStart = Int
  where -years_before * 366 * minutes_per_day <= it <= (years_after + 1) * 366 * minutes_per_day

pub data Day { date: Date, weekday: Weekday, start: DayStart }

pub type Calendar {
  pub readonly year: Year,
  pub readonly length: YearLength,
  pub readonly days: List<Day>,
}
  // There's no April 31.
  claim every day in @days { is_real(day.date) }
  // No date is left out, and May 1 isn't there a second time in its place.
  claim every at in 1..@days.size { is_next_date(@days[at - 1].date, @days[at].date) }
  claim every at in 1..@days.size { @days[at].weekday == (@days[at - 1].weekday + 1) % 7 }
  claim every at, day in @days { day.start == @days[0].start + at * minutes_per_day }
  // The minutes that are judged are those of the year's own dates.
  claim every day in @days { (day.date.year == @year) == (0 <= day.start < @length) }
  claim spans(@days, -reach_back, @length + reach_ahead)

spec fn is_real(date: Date) -> Bool { date.day <= time.days_in_month(date.year, date.month) }

// A number such as 20270431, which is larger for a later date.
spec fn rank(date: Date) -> Int { date.year * 10_000 + date.month * 100 + date.day }

spec fn is_next_date(date: Date, next: Date) -> Bool {
  rank(date) < rank(next) and every other: Date {
    not (is_real(other) and rank(date) < rank(other) < rank(next))
  }
}

spec fn spans(days: [Day], from: Int, to: Int) -> Bool {
  days.size > 0 and days[0].start <= from and to <= days[days.size - 1].start + minutes_per_day
}

// Whether it has a day for each minute from `from` up to `to`. Beyond its days, runs would be
// missed.
pub spec fn Calendar.covers(self, from: Int, to: Int) -> Bool { spans(@days, from, to) }

// timegm's answers don't make a calendar.
pub data BrokenCalendar {}

BrokenCalendar is Shown {
  fn text(self) -> LogLine { "timegm's days don't follow one another" }
}

pub fn Calendar.of(year: Year) -> Calendar {
  claim if succeeds { result.year == year }

  var dates = List<Date>()
  for each_year in year - years_before..=year + years_after {
    for month in 1..=12 {
      for day in 1..=31 { dates.push(Date { year: i32(each_year), month, day }) }
    }
  }

  midnights = Timegm.midnights(dates)
  if midnights.size != dates.size { fail BrokenCalendar {} }
  Calendar.from_midnights(year, without_rolled(dates, midnights)) else fail BrokenCalendar {}
}

// Discards the answers for dates that timegm rolled forward.
fn without_rolled(asked: [Date], answers: [Midnight]) -> List<Midnight> {
  require asked.size == answers.size

  var kept = List<Midnight>()
  for at, answer in answers {
    if answer.date == asked[at] { kept.push(answer) }
  }

  kept
}

// Nothing is proved about the C code, so this returns none unless its days are 24 hours apart,
// and are the real dates in order. Which weekday the first one has is taken on trust.
fn Calendar.from_midnights(year: Year, midnights: [Midnight]) -> Calendar? {
  for at in 1..midnights.size {
    gap = midnights[at].unix_seconds.checked_sub(midnights[at - 1].unix_seconds)
    if gap != minutes_per_day * 60 { return none }
  }

  new_year = try midnights.find_where(midnight => midnight.date.year == year)
  day_count = midnights.count(midnight => midnight.date.year == year)
  var days = List<Day>()
  for at, midnight in midnights {
    start = try DayStart.of((at - new_year) * minutes_per_day)
    days.push(Day { date: midnight.date, weekday: midnight.weekday, start })
  }

  length = try YearLength.of(day_count * minutes_per_day)
  (first, last) = (days[0], days[days.size - 1])
  is_sound = (first.date.month, first.date.day) == (1, 1)
    and every at in 1..days.size { is_day_after(days[at - 1], days[at]) }
    and days.all(day => (day.date.year == year) == (0 <= day.start < length))
    and first.start <= -reach_back
    and last.start + minutes_per_day >= length + reach_ahead
  if is_sound { Calendar { year, length, days } } else { none }
}

fn is_day_after(day: Day, next: Day) -> Bool {
  claim if result { is_real(next.date) and is_next_date(day.date, next.date) }

  (date, next_date) = (day.date, next.date)
  expected = if date.day < time.days_in_month(date.year, date.month) {
    (Int(date.year), Int(date.month), date.day + 1)
  } else if date.month < 12 {
    (Int(date.year), date.month + 1, 1)
  } else {
    (Int(date.year) + 1, 1, 1)
  }

  (Int(next_date.year), Int(next_date.month), Int(next_date.day)) == expected
    and next.weekday == (day.weekday + 1) % 7
}

const weekday_names: [Str; 7] = ["Sun", "Mon", "Tue", "Wed", "Thu", "Fri", "Sat"]

// Writes a time of the year as "Fri 2027-01-01 00:00".
pub fn Calendar.format(self, minute: Int) -> Text {
  require 0 <= minute < @length

  day = @days.last_where(each => each.start <= minute) else panic("a day starts at minute 0")
  date = "{day.date.year.zero_pad(4)}-{day.date.month.zero_pad(2)}-{day.date.day.zero_pad(2)}"
  time = minute - day.start
  "{weekday_names[day.weekday]} {date} {(time / 60).zero_pad(2)}:{(time % 60).zero_pad(2)}"
}
