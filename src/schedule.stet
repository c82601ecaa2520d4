// A five-field schedule, and the times at which it starts a run.
import time
import ./calendar { Calendar, Day, minutes_per_day }
import ./field { Field }

pub type Schedule { minutes: Field, hours: Field, days: Field, months: Field, weekdays: Field }

pub Schedule is Shown {
  fn text(self) -> Text {
    "{@minutes.text} {@hours.text} {@days.text} {@months.text} {@weekdays.text}"
  }
}

pub fn Schedule.parse(fields: [Str]) -> Schedule {
  require fields.size == 5

  Schedule {
    minutes: Field.parse(:minute, fields[0]),
    hours: Field.parse(:hour, fields[1]),
    days: Field.parse(:day, fields[2]),
    months: Field.parse(:month, fields[3]),
    weekdays: Field.parse(:weekday, fields[4]),
  }
}

// As in cron, `0 0 13 * fri` runs on every 13th and also on every Friday.
fn Schedule.takes_either_day(self) -> Bool { not @days.is_starred() and not @weekdays.is_starred() }

fn Schedule.runs_on(self, day: Day) -> Bool {
  if not @months.has(day.date.month) { return false }
  by_date = @days.has(day.date.day)
  by_weekday = @weekdays.has(day.weekday)
  if @takes_either_day() { by_date or by_weekday } else { by_date and by_weekday }
}

// Returns the start of each run from `from` up to but not including `to`, in order.
pub fn Schedule.starts(self, calendar: Calendar, from: Int, to: Int) -> List<Int> {
  var starts = List<Int>()
  for day in calendar.days {
    if day.start + minutes_per_day <= from or day.start >= to or not @runs_on(day) { continue }
    for hour in @hours.values {
      for minute in @minutes.values {
        start = day.start + hour * 60 + minute
        if from <= start < to { starts.push(start) }
      }
    }
  }

  starts
}

// Counts the runs that start in the calendar's year.
pub fn Schedule.run_count(self, calendar: Calendar) -> Size {
  @starts(calendar, 0, calendar.length).size
}

// Returns a schedule whose runs, in every year, are this one's moved by `shift` minutes. Returns
// none if the fields can't be moved to say that. For one, they can't say "the day before the 1st".
pub fn Schedule.shifted(self, shift: Int) -> Schedule? {
  minutes = @minutes.rotated(shift)
  hour_shift = carry(@minutes, shift, 60) else {
    // Only some of an hour's runs leave it, so the hour beside it has to give as many back.
    if not (@hours.is_full() and @runs_every_day()) { return none }
    return Schedule { ..self, minutes }
  }

  moved = Schedule { ..self, minutes, hours: @hours.rotated(hour_shift) }
  if @runs_every_day() { return moved }
  day_shift = try carry(@hours, hour_shift, 24)
  if day_shift == 0 { moved } else { moved.shifted_by_days(day_shift) }
}

// Returns what adding `amount` carries into the next field, if that's the same for all the values.
fn carry(field: Field, amount: Int, base: Int) -> Int? {
  first = (field.values[0] + amount).floor_div(base)
  last = (field.values[field.values.size - 1] + amount).floor_div(base)
  if first == last { first } else { none }
}

fn Schedule.ignores_days(self) -> Bool {
  (any_date, any_weekday) = (@days.is_full(), @weekdays.is_full())
  if @takes_either_day() { any_date or any_weekday } else { any_date and any_weekday }
}

fn Schedule.runs_every_day(self) -> Bool { @months.is_full() and @ignores_days() }

fn Schedule.shifted_by_days(self, shift: Int) -> Schedule? {
  // Unless runs are chosen by their date alone, one could leave the months that were chosen.
  if not @months.is_full() and (@ignores_days() or not @weekdays.is_full()) { return none }
  if not @days.is_full() and not @keeps_its_dates(shift) { return none }

  // A field that loses its star may change how the day and the weekday combine.
  moved = Schedule { ..self, days: @days.rotated(shift), weekdays: @weekdays.rotated(shift) }
  if moved.takes_either_day() == @takes_either_day() { moved } else { none }
}

const common_and_leap_year = [2027, 2028]

// Whether each date stays in its month, and exists just when it did. The 30th can't become the 31st
// if the schedule has April in it.
fn Schedule.keeps_its_dates(self, shift: Int) -> Bool {
  @days.values.all(day => {
    1 <= day + shift <= 31 and @months.values.all(month => {
      common_and_leap_year.all(year => {
        last = time.days_in_month(year, month)
        (day <= last) == (day + shift <= last)
      })
    })
  })
}
