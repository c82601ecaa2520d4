// A load for each minute of many days, with one copy for all the days that are of a *kind*.
//
// Two days are of a kind if the same runs could reach them, so that their loads are the same
// wherever the jobs move. With only daily jobs, there's just one kind.
import ./calendar { Calendar, minutes_per_day }
import ./jobs { Job }
import ./shifts { Leeway, farthest_shift }

// Returns the kind of each day of the year and its margins, numbered in the order that they appear.
pub fn kinds_of_days(jobs: [Job], resource: Str, calendar: Calendar) -> List<Size> {
  var kinds = List.filled((calendar.length + 2 * farthest_shift) / minutes_per_day, Size(0))
  for job in jobs {
    if job.amount(resource) > 0 and not job.schedule.runs_every_day() {
      split_kinds(edit kinds, job, calendar)
    }
  }

  kinds
}

// Tells apart the days that this job's runs could reach differently.
fn split_kinds(edit kinds: [Size], job: Job, calendar: Calendar) {
  Leeway { earlier, later } = Leeway(job.allowance)
  var numbers = Map<(Size, List<Bool>), Size>()
  for day in 0..kinds.size {
    midnight = day * minutes_per_day - farthest_shift
    (from, to) = (midnight + 1 - job.length - later, midnight + minutes_per_day + earlier)
    key = (kinds[day], job.schedule.days_run(calendar, from, to))
    kinds[day] = numbers.get_or_insert(key, numbers.size)
  }
}

pub type Folded {
  pub readonly size: Size,              // In minutes.
  pub readonly kinds: List<Size>,       // For each day.
  pub readonly first_days: List<Size>,  // For each kind.
  loads: List<Int>,                     // Those of the first days, one after another.
}

pub fn Folded.new(loads: [Int], take kinds: List<Size>) -> Folded {
  require kinds.size == loads.size.ceil_div(minutes_per_day)

  var first_days = List<Size>(), kept = List<Int>()
  for day, kind in kinds {
    if kind < first_days.size { continue }
    first_days.push(day)
    kept.extend(loads[day * minutes_per_day..].first_items(minutes_per_day))
  }

  kept.shrink_to_fit()
  Folded { size: loads.size, kinds, first_days, loads: kept }
}

inline fn Folded.position(self, minute: Size) -> Size {
  @kinds[minute / minutes_per_day] * minutes_per_day + minute % minutes_per_day
}

pub inline fn Folded.get(self, minute: Int) -> Int? {
  if 0 <= minute < @size { @loads[@position(minute)] } else { none }
}

// Returns the loads from `from` up to `to`, or up to the day's end if that comes first.
pub fn Folded.stretch(self, from: Size, to: Size) -> [Int] {
  @loads[@position(from)..][..min(to - from, minutes_per_day - from % minutes_per_day)]
}

// Adds to the loads of some minutes of one day, and so to those of every day of its kind.
pub fn Folded.add(edit self, from: Size, to: Size, amount: Int) {
  require from < to, from / minutes_per_day == (to - 1) / minutes_per_day

  first = @position(from)
  for edit load in @loads[first..first + to - from] { load += amount }
}

pub fn Folded.is_ever_above(self, limit: Int, from: Size, to: Size) -> Bool {
  var at = from
  while at < to {
    loads = @stretch(at, to)
    if loads.any(load => load > limit) { return true }
    at += loads.size
  }

  false
}

// Whether the loads from `from` up to `to` are the same so many days later.
pub fn Folded.repeats_after(self, days: Size, from: Size, to: Size) -> Bool {
  later = days * minutes_per_day
  for day in from / minutes_per_day..to.ceil_div(minutes_per_day) {
    if @kinds[day] == @kinds[day + days] { continue }
    first = max(from, day * minutes_per_day)
    if @stretch(first, to) != @stretch(first + later, to + later) { return false }
  }

  true
}
