// The shifts that the search may give a job.
import ./calendar { Calendar }
import ./costs { Costs }
import ./jobs { Job }
import ./shifts { Leeway, Reach }

// A job's shifts. Several may give the same schedule, and then only links can tell them apart. So
// loads are always worked out at the smallest of them, of which a frequent job has few.
pub data Choices {
  all: List<Int>,       // In order, and with 0 among them.
  distinct: List<Int>,  // The smallest for each schedule, in order.
  // For each shift from `-reach` to `reach`, the one of those with its schedule.
  smallest: List<i16>,
  reach: Reach,
}

// Returns the shifts that are allowed, can be written as a schedule and keep the number of runs. Of
// those that give the same schedule, only the smallest is kept, unless the job is linked to
// another: then it matters which of its runs goes where.
pub fn Choices.new(job: Job, is_linked: Bool, calendar: Calendar) -> Choices {
  leeway = Leeway(job.allowance)
  reach = leeway.reach()
  if reach == 0 {
    return Choices { all: [0], distinct: [0], smallest: [0], reach }
  }

  starts = job.schedule.starts(calendar, -reach, calendar.length + reach)
  var all: List<Int> = [0], seen = Map.of_pairs([("{job.schedule}", 0)])
  var smallest = List.filled(2 * reach + 1, i16(0))
  for distance in 1..=reach {
    for shift in [distance, -distance] {
      if shift < -leeway.earlier or shift > leeway.later { continue }
      if runs_in_year(starts, shift, calendar) != runs_in_year(starts, 0, calendar) { continue }
      schedule = job.schedule.shifted(shift) else continue
      first = seen.get_or_insert("{schedule}", shift)
      smallest[reach + shift] = i16(first)
      if is_linked or first == shift { all.push(shift) }
    }
  }

  Choices { all: all.sorted(), distinct: seen.values().sorted(), smallest, reach }
}

fn runs_in_year(starts: [Int], shift: Int, calendar: Calendar) -> Int {
  starts.partition_point(start => start + shift < calendar.length)
    - starts.partition_point(start => start + shift < 0)
}

// Returns the smallest shift that gives the same schedule.
pub fn Choices.for_loads(self, shift: Int) -> Int { @smallest[@reach + shift] }

// Returns the costs at `shifts`, which are in order. `cost` is only asked about those that loads
// are worked out at.
pub fn Choices.once_per_schedule(self, shifts: [Int], cost: fn([Int]) -> Costs) -> Costs {
  if @all.size == @distinct.size { return cost(shifts) }

  for_loads = shifts.map(shift => @for_loads(shift))
  var distinct = for_loads.sorted()
  distinct.dedup()
  cost(distinct).picked(for_loads.map(shift => distinct.partition_point(each => each < shift)))
}
