// Finds the moments when a resource is overloaded.
import ./calendar { Calendar }
import ./jobs { Job, Resource, Workload }
import ./load

// An unbroken stretch of minutes over a resource's capacity. `worst` is the first at its peak.
data Overload { worst: Int, load: Int, minutes: Int }

// The overloads of a resource that peak at the same load with the same jobs running. So a clash
// that happens every night is one pileup, and doesn't crowd the others out of the report.
pub data Pileup {
  resource: Resource,
  load: Int,
  first: Int,  // The minute at which it first reaches that load.
  times: Int,
  minutes: Int,  // How long its overloads last in all.
}

// Returns all of the year's pileups, with the worst first.
pub fn find(workload: Workload, calendar: Calendar) -> List<Pileup> {
  var pileups = workload.resources.flat_map(resource => on(resource, workload.jobs, calendar))
  pileups.sort_with((a, b) => is_worse(a, b))
  pileups
}

// Resources have different units, so loads are compared as multiples of their capacities.
fn is_worse(a: Pileup, b: Pileup) -> Bool {
  (i128(a.load) * b.resource.capacity, a.minutes) > (i128(b.load) * a.resource.capacity, b.minutes)
}

fn on(resource: Resource, jobs: [Job], calendar: Calendar) -> List<Pileup> {
  found = overloads(load.timeline(jobs, resource.name, calendar), resource.capacity)
  if found.is_empty() { return [] }

  crowds = number_crowds(found.map(overload => overload.worst), resource, jobs, calendar)
  var pileups = Map<(Int, Int), Pileup>()
  for at, overload in found {
    edit pileup = pileups.get_or_insert_by((crowds[at], overload.load), () => {
      Pileup { resource, load: overload.load, first: overload.worst, times: 0, minutes: 0 }
    })

    pileup.times += 1
    pileup.minutes += overload.minutes
  }

  pileups.values()
}

fn overloads(loads: [Int], capacity: Int) -> List<Overload> {
  var found = List<Overload>()
  for minute, load in loads {
    if load <= capacity { continue }
    if minute == 0 or loads[minute - 1] <= capacity {
      found.push(Overload { worst: minute, load, minutes: 0 })
    }

    edit latest = found[found.size - 1]
    latest.minutes += 1
    if load > latest.load { (latest.worst, latest.load) = (minute, load) }
  }

  found
}

// Gives each of the rising `moments` a number, so that two have the same one if the same jobs are
// using the resource at both. Lists of the jobs could take gigabytes, so each job instead splits
// the groups so far into the moments when it's running and the rest.
fn number_crowds(moments: [Int], resource: Resource, jobs: [Job], calendar: Calendar) -> List<Int> {
  var crowds = List.filled(moments.size, 0), used = 1
  for job in jobs {
    if job.amount(resource.name) == 0 { continue }
    var renumbered = Map<Int, Int>(), at = 0
    for start in job.starts(calendar) {
      while at < moments.size and moments[at] < start + job.length {
        if moments[at] >= start {
          crowds[at] = renumbered.get_or_insert(crowds[at], used + renumbered.size)
        }

        at += 1
      }
    }

    used += renumbered.size
  }

  crowds
}

// Names the jobs in the pileup. One that has several runs in it is written as `name*2`.
pub fn Pileup.job_names(self, jobs: [Job], calendar: Calendar) -> List<Text> {
  require 0 <= @first < calendar.length

  var names = List<Text>()
  for job in jobs {
    if job.amount(@resource.name) == 0 { continue }
    runs = job.runs_at(calendar, @first)
    if runs > 0 {
      names.push(if runs == 1 { job.name } else { "{job.name}*{runs}" })
    }
  }

  names
}
