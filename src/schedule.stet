// A five-field schedule, and the times at which it starts a run.
import time
import ./calendar { Calendar, Day, minutes_per_day }
import ./field { Field }

pub type Schedule { minutes: Field, hours: Field, days: Field, months: Field, weekdays: Field }
  claim @hours.unit is :hour

// Whether cron starts a run at this minute. The claims about runs and loads all rest on this.
pub spec fn Schedule.is_due(self, calendar: Calendar, minute: Int) -> Bool {
  any day in calendar.days { @names_day(day) and @names_time(minute - day.start) }
}

spec fn Schedule.names_day(self, day: Day) -> Bool {
  @months.lists(day.date.month)
    and if @days.text.starts_with("*") or @weekdays.text.starts_with("*") {
      @days.lists(day.date.day) and @weekdays.lists(day.weekday)
    } else {
      @days.lists(day.date.day) or @weekdays.lists(day.weekday)
    }
}

spec fn Schedule.names_time(self, since_midnight: Int) -> Bool {
  0 <= since_midnight < 24 * 60
    and @hours.lists(since_midnight / 60)
    and @minutes.lists(since_midnight % 60)
}

pub spec fn Schedule.runs_between(self, calendar: Calendar, from: Int, to: Int) -> Int {
  range_list(from, to).count(minute => @is_due(calendar, minute))
}

// Whether `starts` has each minute from `from` up to `to` at which a run is due, once and in order.
pub spec fn Schedule.has_starts(
  self,
  calendar: Calendar,
  from: Int,
  to: Int,
  starts: [Int],
) -> Bool {
  is_rising(starts)
    and every start in starts { from <= start < to and @is_due(calendar, start) }
    and every minute in from..to {
      if @is_due(calendar, minute) { starts.has(minute) }
    }
}

pub Schedule is Shown {
  fn text(self) -> Text {
    "{@minutes.text} {@hours.text} {@days.text} {@months.text} {@weekdays.text}"
  }
}

pub fn Schedule.parse(fields: [Str]) -> Schedule {
  require fields.size == 5

  Schedule {
    minutes: Field.parse(:minute, fields[0]),
    hours: Field.parse(:hour, fields[1]),
    days: Field.parse(:day, fields[2]),
    months: Field.parse(:month, fields[3]),
    weekdays: Field.parse(:weekday, fields[4]),
  }
}

// As in cron, `0 0 13 * fri` runs on every 13th and also on every Friday.
fn Schedule.takes_either_day(self) -> Bool { not @days.is_starred() and not @weekdays.is_starred() }

fn Schedule.runs_on(self, day: Day) -> Bool {
  claim result == @names_day(day)

  if not @months.has(day.date.month) { return false }
  by_date = @days.has(day.date.day)
  by_weekday = @weekdays.has(day.weekday)
  if @takes_either_day() { by_date or by_weekday } else { by_date and by_weekday }
}

// Returns the start of each run from `from` up to but not including `to`, in order.
pub fn Schedule.starts(self, calendar: Calendar, from: Int, to: Int) -> List<Int> {
  proved require calendar.covers(from, to)
  claim @has_starts(calendar, from, to, result)

  // No run is on a date that doesn't exist, or on one that such a date rolls forward to: it's on a
  // real date, in a month that the schedule lists, and on a day or a weekday that it lists.
  claim every start in result {
    any day in calendar.days {
      day.start <= start < day.start + minutes_per_day
        and day.date.day <= time.days_in_month(day.date.year, day.date.month)
        and @months.lists(day.date.month)
        and (@days.lists(day.date.day)
          or not @weekdays.text.starts_with("*") and @weekdays.lists(day.weekday))
    }
  }

  times = @times_of_day()
  var starts = List<Int>()
  for at, day in calendar.days {
    invariant is_rising(starts)
    invariant every start in starts {
      from <= start < to
        and @is_due(calendar, start)
        and start < calendar.days[0].start + at * minutes_per_day
    }

    if day.start + minutes_per_day <= from or day.start >= to or not @runs_on(day) { continue }
    for done, time_of_day in times {
      invariant every start in starts {
        from <= start < to
          and @is_due(calendar, start)
          and start < day.start + (times.get(done) else minutes_per_day)
      }

      invariant every minute in from..to {
        if minute < day.start + (times.get(done) else minutes_per_day)
            and @is_due(calendar, minute) {
          starts.has(minute)
        }
      }

      start = day.start + time_of_day
      if from <= start < to { starts.push(start) }
    }
  }

  starts
}

// Returns the minutes since midnight at which it starts a run, on the days that it has any.
fn Schedule.times_of_day(self) -> List<Int> {
  claim is_rising(result)
  claim every each in result { @names_time(each) }
  claim every each in 0..minutes_per_day {
    if @names_time(each) { result.has(each) }
  }

  var times = List<Int>()
  for hour in @hours.values {
    for done, minute in @minutes.values {
      invariant every each in times {
        @names_time(each) and each < hour * 60 + (@minutes.values.get(done) else 60)
      }

      // No earlier time of day has been missed.
      invariant every each in 0..minutes_per_day {
        if @names_time(each) and each < hour * 60 + (@minutes.values.get(done) else 60) {
          times.has(each)
        }
      }

      times.push(hour * 60 + minute)
    }
  }

  times
}

// Of the days on which one of its runs could start from `from` up to `to`, returns whether it runs
// on each. Two such stretches that are whole days apart have the same starts if these are the same.
pub fn Schedule.days_run(self, calendar: Calendar, from: Int, to: Int) -> List<Bool> {
  (hours, minutes) = (@hours.values[..], @minutes.values[..])
  first_time = hours[0] * 60 + minutes[0]
  last_time = hours[hours.size - 1] * 60 + minutes[minutes.size - 1]
  first = calendar.days.partition_point(day => day.start + last_time < from)
  end = calendar.days.partition_point(day => day.start + first_time < to)
  calendar.days[first..end].map(day => @runs_on(day))
}

pub spec fn is_rising(minutes: [Int]) -> Bool {
  every later in 0..minutes.size {
    every earlier in 0..later { minutes[earlier] < minutes[later] }
  }
}

// Counts the runs that start in the calendar's year.
pub fn Schedule.run_count(self, calendar: Calendar) -> Size {
  claim result == @runs_between(calendar, 0, calendar.length)

  @count_starts(calendar, 0, calendar.length)
}

pub fn Schedule.count_starts(self, calendar: Calendar, from: Int, to: Int) -> Size {
  proved require from <= to and calendar.covers(from, to)
  claim result == @runs_between(calendar, from, to)

  starts = @starts(calendar, from, to)
  proof starts_count_runs(self, calendar, from, to, starts, from, to)
  starts.size
}

// Returns a schedule whose runs, in every year, are this one's moved by `shift` minutes. Returns
// none if the fields can't be moved to say that. For one, they can't say "the day before the 1st".
pub fn Schedule.shifted(self, shift: Int) -> Schedule? {
  minutes = @minutes.rotated(shift)
  hour_shift = carry(@minutes, shift, 60) else {
    // Only some of an hour's runs leave it, so the hour beside it has to give as many back.
    if not (@hours.is_full() and @runs_every_day()) { return none }
    return Schedule { ..self, minutes }
  }

  moved = Schedule { ..self, minutes, hours: @hours.rotated(hour_shift) }
  if @runs_every_day() { return moved }
  day_shift = try carry(@hours, hour_shift, 24)
  if day_shift == 0 { moved } else { moved.shifted_by_days(day_shift) }
}

// Returns what adding `amount` carries into the next field, if that's the same for all the values.
fn carry(field: Field, amount: Int, base: Int) -> Int? {
  first = (field.values[0] + amount).floor_div(base)
  last = (field.values[field.values.size - 1] + amount).floor_div(base)
  if first == last { first } else { none }
}

fn Schedule.ignores_days(self) -> Bool {
  (any_date, any_weekday) = (@days.is_full(), @weekdays.is_full())
  if @takes_either_day() { any_date or any_weekday } else { any_date and any_weekday }
}

pub fn Schedule.runs_every_day(self) -> Bool { @months.is_full() and @ignores_days() }

fn Schedule.shifted_by_days(self, shift: Int) -> Schedule? {
  // Unless runs are chosen by their date alone, one could leave the months that were chosen.
  if not @months.is_full() and (@ignores_days() or not @weekdays.is_full()) { return none }
  if not @days.is_full() and not @keeps_its_dates(shift) { return none }

  // A field that loses its star may change how the day and the weekday combine.
  moved = Schedule { ..self, days: @days.rotated(shift), weekdays: @weekdays.rotated(shift) }
  if moved.takes_either_day() == @takes_either_day() { moved } else { none }
}

const common_and_leap_year = [2027, 2028]

// Whether each date stays in its month, and exists just when it did. The 30th can't become the 31st
// if the schedule has April in it.
fn Schedule.keeps_its_dates(self, shift: Int) -> Bool {
  @days.values.all(day => {
    1 <= day + shift <= 31 and @months.values.all(month => {
      common_and_leap_year.all(year => {
        last = time.days_in_month(year, month)
        (day <= last) == (day + shift <= last)
      })
    })
  })
}

// Counting the starts in part of their range counts the runs that are due there.
pub proof fn starts_count_runs(
  schedule: Schedule,
  calendar: Calendar,
  from: Int,
  to: Int,
  starts: [Int],
  low: Int,
  high: Int,
) {
  require schedule.has_starts(calendar, from, to, starts), from <= low <= high <= to
  decreases high - low
  claim starts.count(start => low <= start < high) == schedule.runs_between(calendar, low, high)

  if low < high {
    starts_count_runs(schedule, calendar, from, to, starts, low, high - 1)
    count_one_more(starts, low, high - 1)
  }
}

proof fn count_one_more(starts: [Int], low: Int, last: Int) {
  require is_rising(starts), low <= last
  claim starts.count(start => low <= start < last + 1)
    == starts.count(start => low <= start < last) + Int(starts.has(last))
}
