// How much of a resource is in use at each minute of the year.
import ./calendar { Calendar }
import ./jobs { Job }
import ./schedule { starts_count_runs }
import ./shifts { farthest_shift }

spec fn running_at(starts: [Int], length: Int, minute: Int) -> Int {
  starts.count(start => start <= minute < start + length)
}

pub spec fn load_at(jobs: [Job], resource: Str, calendar: Calendar, minute: Int) -> Int {
  jobs.sum(job => job.amount(resource) * job.runs_going(calendar, minute))
}

pub spec fn loads_of_year(jobs: [Job], resource: Str, calendar: Calendar) -> [Int] {
  range_list(0, calendar.length).map(minute => load_at(jobs, resource, calendar, minute))
}

// How many minutes to take in on each side of the year. No shift carries a run any further.
pub type Margin = Int where 0 <= it <= farthest_shift

// Returns the load on the resource at each minute of the year.
pub fn timeline(jobs: [Job], resource: Str, calendar: Calendar) -> List<Int> {
  claim result.size == calendar.length
  claim every minute in 0..calendar.length {
    result[minute] == load_at(jobs, resource, calendar, minute)
  }

  timeline_with_margin(jobs, resource, calendar, 0)
}

// The same, from `margin` minutes before the year until as many after it.
pub fn timeline_with_margin(
  jobs: [Job],
  resource: Str,
  calendar: Calendar,
  margin: Margin,
) -> List<Int> {
  claim result.size == calendar.length + 2 * margin
  claim every at, load in result { load == load_at(jobs, resource, calendar, at - margin) }

  var changes = List.filled(calendar.length + 2 * margin, 0)
  for done, job in jobs {
    invariant every at in 0..changes.size {
      changes[..at + 1].sum() == load_at(jobs[..done], resource, calendar, at - margin)
    }

    amount = job.amount(resource)
    if amount > 0 {
      (from, to) = (1 - job.length - margin, calendar.length + margin)
      starts = job.schedule.starts(calendar, from, to)
      prove every at in 0..changes.size {
        running_at(starts, job.length, at - margin) == job.runs_going(calendar, at - margin)
      } by {
        starts_count_runs(
          job.schedule,
          calendar,
          from,
          to,
          starts,
          at - margin + 1 - job.length,
          at - margin + 1,
        )
      }

      add_runs(edit changes, margin, starts, job.length, amount)
    }
  }

  running_totals(changes)
}

// Each item of `changes` is how much the load rises or falls at a minute, from `-margin` on.
fn add_runs(edit changes: [Int], margin: Margin, starts: [Int], length: Size, amount: Size) {
  claim every at in 0..changes.size {
    changes[..at + 1].sum()
      == (old changes)[..at + 1].sum() + amount * running_at(starts, length, at - margin)
  }

  for done, start in starts {
    invariant every at in 0..changes.size {
      changes[..at + 1].sum()
        == (old changes)[..at + 1].sum() + amount * running_at(starts[..done], length, at - margin)
    }

    add_from(edit changes, margin + start, amount)
    add_from(edit changes, margin + start + length, -amount)
  }
}

// Changes the load from one minute on. That minute may be before the first or after the last.
fn add_from(edit changes: [Int], from: Int, amount: Int) {
  claim every minute in 0..changes.size {
    changes[..minute + 1].sum()
      == (old changes)[..minute + 1].sum() + if from <= minute { amount } else { 0 }
  }

  first = max(from, 0)
  if first < changes.size { changes[first] += amount }
}

fn running_totals(changes: [Int]) -> List<Int> {
  claim result.size == changes.size
  claim every at in 0..changes.size { result[at] == changes[..at + 1].sum() }

  var totals = List<Int>(), total = 0
  totals.reserve(changes.size)
  for change in changes {
    total += change
    totals.push(total)
  }

  totals
}

pub fn peak(timeline: [Int]) -> Int {
  claim timeline.has(result)
  claim every load in timeline { load <= result }

  timeline.max() else panic("a year has minutes")
}
