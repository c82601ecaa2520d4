// Finds the moments when a resource is overloaded.
import ./calendar { Calendar }
import ./crowds { has_same_jobs, number_crowds }
import ./jobs { Job, Resource, Workload }
import ./load { load_at, loads_of_year }
import ./overloads { Overload, are_in_order, find_overloads, includes, is_overload }

// The overloads of a resource that peak at the same load with the same jobs running. So a clash
// that happens every night is one pileup, and doesn't crowd the others out of the report.
pub data Pileup {
  resource: Resource,
  load: Int,
  first: Int,  // The minute at which it first reaches that load.
  times: Int,
  minutes: Int,  // How long its overloads last in all.
  // The overloads that it stands for. Only the claims read this, and it's never worked out.
  overloads: ProofOnly<List<Overload>> = proof_only([]),
}

// Each of its overloads happens, with its load and its jobs, and its figures are theirs.
spec fn is_real(pileup: Pileup, jobs: [Job], calendar: Calendar) -> Bool {
  resource = pileup.resource
  is_summed_up(pileup) and every overload in pileup.overloads {
    is_overload(overload, loads_of_year(jobs, resource.name, calendar), resource.capacity)
      and overload.load == pileup.load
      and has_same_jobs(jobs, resource.name, calendar, overload.worst, pileup.first)
  }
}

spec fn is_summed_up(pileup: Pileup) -> Bool {
  pileup.overloads.size > 0
    and are_in_order(pileup.overloads)
    and pileup.first == pileup.overloads[0].worst
    and pileup.times == pileup.overloads.size
    and pileup.minutes == pileup.overloads.sum(overload => overload.to - overload.from)
}

// Whether each minute that the resource is overloaded is in one of the pileups.
spec fn account_for(
  pileups: [Pileup],
  resource: Resource,
  jobs: [Job],
  calendar: Calendar,
) -> Bool {
  every minute in 0..calendar.length {
    load_at(jobs, resource.name, calendar, minute) <= resource.capacity or any pileup in pileups {
      pileup.resource == resource and includes(pileup.overloads, minute)
    }
  }
}

spec fn are_alike(a: Pileup, b: Pileup, jobs: [Job], calendar: Calendar) -> Bool {
  a.resource == b.resource
    and a.load == b.load
    and has_same_jobs(jobs, a.resource.name, calendar, a.first, b.first)
}

spec fn are_unalike(pileups: [Pileup], jobs: [Job], calendar: Calendar) -> Bool {
  every later in 0..pileups.size {
    every earlier in 0..later {
      not are_alike(pileups[earlier], pileups[later], jobs, calendar)
    }
  }
}

// A higher load for its capacity is worse. If those are equal, more overloaded time is.
spec fn is_at_least_as_bad(a: Pileup, b: Pileup) -> Bool {
  a.load * b.resource.capacity > b.load * a.resource.capacity
    or a.load * b.resource.capacity == b.load * a.resource.capacity and a.minutes >= b.minutes
}

// The pileups that a report has room for, and how many more there are.
pub data Listing { listed: List<Pileup>, more: Size }

pub fn worst(workload: Workload, calendar: Calendar, top: Int) -> Listing {
  require top >= 1
  claim every pileup in result.listed { is_real(pileup, workload.jobs, calendar) }
  claim if find(workload, calendar) returns all {
    result.listed.size == min(top, all.size)
      and result.more == all.size - result.listed.size
      and identical(result.listed, all[..result.listed.size])
      and every left_out in all[result.listed.size..] {
        every pileup in result.listed { is_at_least_as_bad(pileup, left_out) }
      }
  }

  // Nobody is told that the year is better than it is. Whenever a resource is overloaded, the first
  // row shows a load that is at least as high for its capacity.
  claim every resource in workload.resources {
    every minute in 0..calendar.length {
      actual = load_at(workload.jobs, resource.name, calendar, minute)
      actual <= resource.capacity
        or result.listed.first() is some(first)
          and first.load * resource.capacity >= actual * first.resource.capacity
    }
  }

  var listed = find(workload, calendar)
  more = max(listed.size - top, 0)
  listed.truncate(top)
  Listing { listed, more }
}

// Returns all of the year's pileups, with the worst first.
fn find(workload: Workload, calendar: Calendar) -> List<Pileup> {
  claim every pileup in result {
    workload.resources.has(pileup.resource) and is_real(pileup, workload.jobs, calendar)
  }

  claim every resource in workload.resources {
    account_for(result, resource, workload.jobs, calendar)
  }

  claim if has_no_repeats(workload.resources) { are_unalike(result, workload.jobs, calendar) }
  claim every later in 0..result.size {
    every earlier in 0..later { is_at_least_as_bad(result[earlier], result[later]) }
  }

  var pileups = List<Pileup>()
  for at, resource in workload.resources {
    invariant every pileup in pileups {
      workload.resources[..at].has(pileup.resource) and is_real(pileup, workload.jobs, calendar)
    }

    invariant every done in workload.resources[..at] {
      account_for(pileups, done, workload.jobs, calendar)
    }

    invariant if has_no_repeats(workload.resources) {
      are_unalike(pileups, workload.jobs, calendar)
    }

    pileups.append(on(resource, workload.jobs, calendar))
  }

  pileups.sort_with((a, b) => is_worse(a, b))
  pileups
}

spec fn has_no_repeats(resources: [Resource]) -> Bool {
  every later in 0..resources.size {
    every earlier in 0..later { resources[earlier] != resources[later] }
  }
}

// Resources have different units, so loads are compared as multiples of their capacities.
fn is_worse(a: Pileup, b: Pileup) -> Bool {
  claim result == not is_at_least_as_bad(b, a)

  (i128(a.load) * b.resource.capacity, a.minutes) > (i128(b.load) * a.resource.capacity, b.minutes)
}

fn on(resource: Resource, jobs: [Job], calendar: Calendar) -> List<Pileup> {
  claim every pileup in result {
    pileup.resource == resource and is_real(pileup, jobs, calendar)
  }

  claim account_for(result, resource, jobs, calendar)
  claim are_unalike(result, jobs, calendar)

  loads = load.timeline(jobs, resource.name, calendar)
  found = find_overloads(loads, resource.capacity)
  if found.is_empty() { return [] }

  crowds = number_crowds(found.map(overload => overload.worst), resource, jobs, calendar)
  group(found, crowds, resource).values()
}

// Whether the pileup is made of overloads that have this crowd and its load.
spec fn is_group(pileup: Pileup, crowd: Int, found: [Overload], crowds: [Int]) -> Bool {
  is_summed_up(pileup) and every overload in pileup.overloads {
    overload.load == pileup.load and any at in 0..min(found.size, crowds.size) {
      found[at] == overload and crowds[at] == crowd
    }
  }
}

// Makes one pileup of the overloads that have the same crowd and load.
fn group(found: [Overload], crowds: [Int], resource: Resource) -> Map<(Int, Int), Pileup> {
  proved require crowds.size == found.size and are_in_order(found)
  claim every key, pileup in result {
    pileup.resource == resource and pileup.load == key.1 and is_group(pileup, key.0, found, crowds)
  }

  claim every at, overload in found {
    result.get((crowds[at], overload.load)) is some(pileup) and pileup.overloads.has(overload)
  }

  var pileups = Map<(Int, Int), Pileup>()
  for at, overload in found {
    invariant every key, pileup in pileups {
      pileup.resource == resource
        and pileup.load == key.1
        and is_group(pileup, key.0, found[..at], crowds)
    }

    invariant every done in 0..at {
      pileups.get((crowds[done], found[done].load)) is some(pileup)
        and pileup.overloads.has(found[done])
    }

    edit pileup = pileups.get_or_insert_by((crowds[at], overload.load), () => {
      Pileup { resource, load: overload.load, first: overload.worst, times: 0, minutes: 0 }
    })

    pileup.times += 1
    pileup.minutes += overload.to - overload.from
    pileup.overloads = proof_only(pileup.overloads + [overload])
  }

  pileups
}

// Names the jobs in the pileup. One that has several runs in it is written as `name*2`.
pub fn Pileup.job_names(self, jobs: [Job], calendar: Calendar) -> List<Text> {
  require 0 <= @first < calendar.length

  var names = List<Text>()
  for job in jobs {
    if job.amount(@resource.name) == 0 { continue }
    runs = job.runs_at(calendar, @first)
    if runs > 0 {
      names.push(if runs == 1 { job.name } else { "{job.name}*{runs}" })
    }
  }

  names
}
