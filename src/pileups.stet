// Finds the moments when a resource is overloaded.
import ./calendar { Calendar }
import ./jobs { Job, Resource, Workload }
import ./load
import ./schedule { is_rising, starts_count_runs }

// An unbroken stretch of minutes over a resource's capacity. `worst` is the first at its peak.
data Overload { from: Int, to: Int, worst: Int, load: Int }

spec fn is_overload(overload: Overload, loads: [Int], capacity: Int) -> Bool {
  is_overloaded_throughout(overload, loads, capacity)
    and (overload.to == loads.size or loads[overload.to] <= capacity)
}

// All that makes an overload, except that it may go on.
spec fn is_overloaded_throughout(overload: Overload, loads: [Int], capacity: Int) -> Bool {
  0 <= overload.from <= overload.worst < overload.to <= loads.size
    and (overload.from == 0 or loads[overload.from - 1] <= capacity)
    and loads[overload.worst] == overload.load
    and every minute in overload.from..overload.to { capacity < loads[minute] <= overload.load }
    and every minute in overload.from..overload.worst { loads[minute] < overload.load }
}

spec fn are_in_order(found: [Overload]) -> Bool {
  every later in 0..found.size {
    every earlier in 0..later { found[earlier].to < found[later].from }
  }
}

spec fn includes(found: [Overload], minute: Int) -> Bool {
  any overload in found { overload.from <= minute < overload.to }
}

// Whether the same jobs are using the resource at both minutes.
spec fn has_same_jobs(
  jobs: [Job],
  resource: Str,
  calendar: Calendar,
  one: Int,
  other: Int,
) -> Bool {
  every job in jobs {
    job.amount(resource) == 0
      or (job.runs_going(calendar, one) > 0) == (job.runs_going(calendar, other) > 0)
  }
}

// The overloads of a resource that peak at the same load with the same jobs running. So a clash
// that happens every night is one pileup, and doesn't crowd the others out of the report.
pub data Pileup {
  resource: Resource,
  load: Int,
  first: Int,  // The minute at which it first reaches that load.
  times: Int,
  minutes: Int,  // How long its overloads last in all.
}

// Returns all of the year's pileups, with the worst first.
pub fn find(workload: Workload, calendar: Calendar) -> List<Pileup> {
  var pileups = workload.resources.flat_map(resource => on(resource, workload.jobs, calendar))
  pileups.sort_with((a, b) => is_worse(a, b))
  pileups
}

// Resources have different units, so loads are compared as multiples of their capacities.
fn is_worse(a: Pileup, b: Pileup) -> Bool {
  (i128(a.load) * b.resource.capacity, a.minutes) > (i128(b.load) * a.resource.capacity, b.minutes)
}

fn on(resource: Resource, jobs: [Job], calendar: Calendar) -> List<Pileup> {
  found = overloads(load.timeline(jobs, resource.name, calendar), resource.capacity)
  if found.is_empty() { return [] }

  crowds = number_crowds(found.map(overload => overload.worst), resource, jobs, calendar)
  var pileups = Map<(Int, Int), Pileup>()
  for at, overload in found {
    edit pileup = pileups.get_or_insert_by((crowds[at], overload.load), () => {
      Pileup { resource, load: overload.load, first: overload.worst, times: 0, minutes: 0 }
    })

    pileup.times += 1
    pileup.minutes += overload.to - overload.from
  }

  pileups.values()
}

fn overloads(loads: [Int], capacity: Int) -> List<Overload> {
  claim every overload in result { is_overload(overload, loads, capacity) }
  claim are_in_order(result)
  claim every minute, load in loads { load <= capacity or includes(result, minute) }

  var found = List<Overload>()
  for minute, load in loads {
    invariant every overload in found {
      is_overloaded_throughout(overload, loads, capacity)
        and overload.to <= minute
        and (overload.to == minute or loads[overload.to] <= capacity)
    }

    invariant are_in_order(found)
    invariant every past in 0..minute { loads[past] <= capacity or includes(found, past) }
    invariant if minute > 0 and loads[minute - 1] > capacity {
      found.size > 0 and found[found.size - 1].to == minute
    }

    if load <= capacity { continue }
    if minute == 0 or loads[minute - 1] <= capacity {
      found.push(Overload { from: minute, to: minute, worst: minute, load })
    }

    edit latest = found[found.size - 1]
    latest.to += 1
    if load > latest.load { (latest.worst, latest.load) = (minute, load) }
  }

  found
}

// Gives each of the rising `moments` a number, so that two have the same one if the same jobs are
// using the resource at both. Lists of the jobs could take gigabytes, so each job instead splits
// the groups so far into the moments when it's running and the rest.
fn number_crowds(moments: [Int], resource: Resource, jobs: [Job], calendar: Calendar) -> List<Int> {
  proved require is_rising(moments) and every moment in moments { 0 <= moment < calendar.length }
  claim result.size == moments.size
  claim every one in 0..moments.size {
    every other in 0..moments.size {
      (result[one] == result[other])
        == has_same_jobs(jobs, resource.name, calendar, moments[one], moments[other])
    }
  }

  var crowds = List.filled(moments.size, 0), used = 1
  for done, job in jobs {
    invariant crowds.size == moments.size and every crowd in crowds { crowd < used }
    invariant every one in 0..moments.size {
      every other in 0..moments.size {
        (crowds[one] == crowds[other])
          == has_same_jobs(jobs[..done], resource.name, calendar, moments[one], moments[other])
      }
    }

    if job.amount(resource.name) == 0 { continue }
    starts = job.starts(calendar)
    prove every moment in moments {
      is_covered(starts, job.length, moment) == (job.runs_going(calendar, moment) > 0)
    } by {
      starts_count_runs(
        job.schedule,
        calendar,
        1 - job.length,
        calendar.length,
        starts,
        moment + 1 - job.length,
        moment + 1,
      )
    }

    used = split_crowds(edit crowds, used, moments, starts, job.length)
  }

  crowds
}

spec fn is_covered(starts: [Int], length: Int, minute: Int) -> Bool {
  any start in starts { start <= minute < start + length }
}

// Gives new numbers, from `used` on, to the moments that are in a run. Returns the next free one.
fn split_crowds(edit crowds: [Int], used: Int, moments: [Int], starts: [Int], length: Int) -> Int {
  proved require crowds.size == moments.size and every crowd in crowds { crowd < used }
  proved require is_rising(moments) and is_rising(starts)
  claim every crowd in crowds { crowd < result }
  claim every one in 0..moments.size {
    every other in 0..moments.size {
      (crowds[one] == crowds[other])
        == ((old crowds)[one] == (old crowds)[other]
          and is_covered(starts, length, moments[one])
            == is_covered(starts, length, moments[other]))
    }
  }

  var renumbered = Map<Int, Int>(), at = 0
  for done, start in starts {
    invariant 0 <= at <= moments.size and are_new_numbers(renumbered, used)
    invariant every each in at..moments.size {
      crowds[each] == (old crowds)[each]
        and (done == 0 or moments[each] >= starts[done - 1] + length)
    }

    invariant every each in 0..at {
      if is_covered(starts, length, moments[each]) {
        renumbered.get((old crowds)[each]) == crowds[each]
      } else {
        crowds[each] == (old crowds)[each]
      }
    }

    while at < moments.size and moments[at] < start + length {
      invariant 0 <= at <= moments.size and are_new_numbers(renumbered, used)
      invariant every each in at..moments.size {
        crowds[each] == (old crowds)[each]
          and (done == 0 or moments[each] >= starts[done - 1] + length)
      }

      invariant every each in 0..at {
        if is_covered(starts, length, moments[each]) {
          renumbered.get((old crowds)[each]) == crowds[each]
        } else {
          crowds[each] == (old crowds)[each]
        }
      }

      prove is_covered(starts, length, moments[at]) == (moments[at] >= start)
      if moments[at] >= start {
        crowds[at] = renumbered.get_or_insert(crowds[at], used + renumbered.size)
      }

      at += 1
    }
  }

  prove every each in at..moments.size { not is_covered(starts, length, moments[each]) }
  used + renumbered.size
}

spec fn are_new_numbers(renumbered: Map<Int, Int>, used: Int) -> Bool {
  every _, number in renumbered { used <= number < used + renumbered.size }
    and every one, number in renumbered {
      every other, other_number in renumbered { one == other or number != other_number }
    }
}

// Names the jobs in the pileup. One that has several runs in it is written as `name*2`.
pub fn Pileup.job_names(self, jobs: [Job], calendar: Calendar) -> List<Text> {
  require 0 <= @first < calendar.length

  var names = List<Text>()
  for job in jobs {
    if job.amount(@resource.name) == 0 { continue }
    runs = job.runs_at(calendar, @first)
    if runs > 0 {
      names.push(if runs == 1 { job.name } else { "{job.name}*{runs}" })
    }
  }

  names
}
