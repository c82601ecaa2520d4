// Tells moments apart by their *crowd*, which is the set of jobs that are using a resource then.
import ./calendar { Calendar }
import ./jobs { Job, Resource }
import ./schedule { is_rising, starts_count_runs }

// Whether the same jobs are using the resource at both minutes.
pub spec fn has_same_jobs(
  jobs: [Job],
  resource: Str,
  calendar: Calendar,
  one: Int,
  other: Int,
) -> Bool {
  every job in jobs {
    job.amount(resource) == 0
      or (job.runs_going(calendar, one) > 0) == (job.runs_going(calendar, other) > 0)
  }
}

// Gives each of the rising `moments` a number, so that two have the same one if the same jobs are
// using the resource at both. Lists of the jobs could take gigabytes, so each job instead splits
// the groups so far into the moments when it's running and the rest.
pub fn number_crowds(
  moments: [Int],
  resource: Resource,
  jobs: [Job],
  calendar: Calendar,
) -> List<Int> {
  proved require is_rising(moments) and every moment in moments { 0 <= moment < calendar.length }
  claim result.size == moments.size
  claim every one in 0..moments.size {
    every other in 0..moments.size {
      (result[one] == result[other])
        == has_same_jobs(jobs, resource.name, calendar, moments[one], moments[other])
    }
  }

  var crowds = List.filled(moments.size, 0), used = 1
  for job in jobs {
    if job.amount(resource.name) == 0 { continue }
    starts = job.starts(calendar)
    prove every moment in moments {
      is_covered(starts, job.length, moment) == (job.runs_going(calendar, moment) > 0)
    } by {
      starts_count_runs(
        job.schedule,
        calendar,
        1 - job.length,
        calendar.length,
        starts,
        moment + 1 - job.length,
        moment + 1,
      )
    }

    used = split_crowds(edit crowds, used, moments, starts, job.length)
  }

  crowds
}

spec fn is_covered(starts: [Int], length: Int, minute: Int) -> Bool {
  any start in starts { start <= minute < start + length }
}

// Gives new numbers, from `used` on, to the moments that are in a run. Returns the next free one.
fn split_crowds(edit crowds: [Int], used: Int, moments: [Int], starts: [Int], length: Int) -> Int {
  proved require crowds.size == moments.size and every crowd in crowds { crowd < used }
  proved require is_rising(moments) and is_rising(starts)
  claim every crowd in crowds { crowd < result }
  claim every one in 0..moments.size {
    every other in 0..moments.size {
      (crowds[one] == crowds[other])
        == ((old crowds)[one] == (old crowds)[other]
          and is_covered(starts, length, moments[one])
            == is_covered(starts, length, moments[other]))
    }
  }

  var renumbered = Map<Int, Int>(), at = 0
  for done, start in starts {
    invariant 0 <= at <= moments.size and are_new_numbers(renumbered, used)
    invariant every each in at..moments.size {
      crowds[each] == (old crowds)[each]
        and (done == 0 or moments[each] >= starts[done - 1] + length)
    }

    invariant every each in 0..at {
      if is_covered(starts, length, moments[each]) {
        renumbered.get((old crowds)[each]) == crowds[each]
      } else {
        crowds[each] == (old crowds)[each]
      }
    }

    while at < moments.size and moments[at] < start + length {
      if moments[at] >= start {
        crowds[at] = renumbered.get_or_insert(crowds[at], used + renumbered.size)
      }

      at += 1
    }
  }

  used + renumbered.size
}

spec fn are_new_numbers(renumbered: Map<Int, Int>, used: Int) -> Bool {
  every _, number in renumbered { used <= number < used + renumbered.size }
    and every one, number in renumbered {
      every other, other_number in renumbered { one == other or number != other_number }
    }
}
