// A five-field schedule, and the times at which it starts a run.
import ./calendar { Calendar, Day, minutes_per_day }
import ./field { Field }

pub type Schedule { minutes: Field, hours: Field, days: Field, months: Field, weekdays: Field }

pub Schedule is Shown {
  fn text(self) -> Text {
    "{@minutes.text} {@hours.text} {@days.text} {@months.text} {@weekdays.text}"
  }
}

pub fn Schedule.parse(fields: [Str]) -> Schedule {
  require fields.size == 5

  Schedule {
    minutes: Field.parse(:minute, fields[0]),
    hours: Field.parse(:hour, fields[1]),
    days: Field.parse(:day, fields[2]),
    months: Field.parse(:month, fields[3]),
    weekdays: Field.parse(:weekday, fields[4]),
  }
}

// As in cron, `0 0 13 * fri` runs on every 13th and also on every Friday.
fn Schedule.takes_either_day(self) -> Bool { not @days.is_starred() and not @weekdays.is_starred() }

fn Schedule.runs_on(self, day: Day) -> Bool {
  if not @months.has(day.date.month) { return false }
  by_date = @days.has(day.date.day)
  by_weekday = @weekdays.has(day.weekday)
  if @takes_either_day() { by_date or by_weekday } else { by_date and by_weekday }
}

// Returns the start of each run from `from` up to but not including `to`, in order.
pub fn Schedule.starts(self, calendar: Calendar, from: Int, to: Int) -> List<Int> {
  var starts = List<Int>()
  for day in calendar.days {
    if day.start + minutes_per_day <= from or day.start >= to or not @runs_on(day) { continue }
    for hour in @hours.values {
      for minute in @minutes.values {
        start = day.start + hour * 60 + minute
        if from <= start < to { starts.push(start) }
      }
    }
  }

  starts
}

// Counts the runs that start in the calendar's year.
pub fn Schedule.run_count(self, calendar: Calendar) -> Size {
  @starts(calendar, 0, calendar.length).size
}
