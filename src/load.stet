// How much of a resource is in use at each minute of the year.
import ./calendar { Calendar }
import ./jobs { Job }
import ./schedule { starts_count_runs }

spec fn running_at(starts: [Int], length: Int, minute: Int) -> Int {
  starts.count(start => start <= minute < start + length)
}

pub spec fn load_at(jobs: [Job], resource: Str, calendar: Calendar, minute: Int) -> Int {
  jobs.sum(job => job.amount(resource) * job.runs_going(calendar, minute))
}

pub spec fn loads_of_year(jobs: [Job], resource: Str, calendar: Calendar) -> [Int] {
  range_list(0, calendar.length).map(minute => load_at(jobs, resource, calendar, minute))
}

// Returns the load on the resource at each minute of the year.
pub fn timeline(jobs: [Job], resource: Str, calendar: Calendar) -> List<Int> {
  claim result.size == calendar.length
  claim every minute in 0..calendar.length {
    result[minute] == load_at(jobs, resource, calendar, minute)
  }

  var changes = List.filled(calendar.length, 0)
  for at, job in jobs {
    invariant every minute in 0..calendar.length {
      changes[..minute + 1].sum() == load_at(jobs[..at], resource, calendar, minute)
    }

    amount = job.amount(resource)
    if amount > 0 {
      starts = job.starts(calendar)
      prove every minute in 0..calendar.length {
        running_at(starts, job.length, minute) == job.runs_going(calendar, minute)
      } by {
        starts_count_runs(
          job.schedule,
          calendar,
          1 - job.length,
          calendar.length,
          starts,
          minute + 1 - job.length,
          minute + 1,
        )
      }

      add_runs(edit changes, starts, job.length, amount)
    }
  }

  running_totals(changes)
}

// Each item of `changes` is how much the load rises or falls at that minute.
fn add_runs(edit changes: [Int], starts: [Int], length: Size, amount: Size) {
  claim every minute in 0..changes.size {
    changes[..minute + 1].sum()
      == (old changes)[..minute + 1].sum() + amount * running_at(starts, length, minute)
  }

  for at, start in starts {
    invariant every minute in 0..changes.size {
      changes[..minute + 1].sum()
        == (old changes)[..minute + 1].sum() + amount * running_at(starts[..at], length, minute)
    }

    add_from(edit changes, start, amount)
    add_from(edit changes, start + length, -amount)
  }
}

// Changes the load from one minute on. That minute may be before the year or after it.
fn add_from(edit changes: [Int], from: Int, amount: Int) {
  claim every minute in 0..changes.size {
    changes[..minute + 1].sum()
      == (old changes)[..minute + 1].sum() + if from <= minute { amount } else { 0 }
  }

  first = max(from, 0)
  if first < changes.size { changes[first] += amount }
}

fn running_totals(changes: [Int]) -> List<Int> {
  claim result.size == changes.size
  claim every at in 0..changes.size { result[at] == changes[..at + 1].sum() }

  var totals = List<Int>(), total = 0
  for change in changes {
    total += change
    totals.push(total)
  }

  totals
}

pub fn peak(timeline: [Int]) -> Int {
  claim timeline.has(result)
  claim every load in timeline { load <= result }

  timeline.max() else panic("a year has minutes")
}
