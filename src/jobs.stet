// Jobs, and the resources that they share.
import ./calendar { Calendar, minutes_per_day }
import ./schedule { Schedule }

// The calendar reaches far enough back for a run of this length.
pub type RunLength = Int where 1 <= it <= 366 * minutes_per_day

// No load is larger than this, so that a year's sum of squared loads fits in an i128.
pub const max_load = 1 << 53

// A quantity of a resource, in whatever unit the user chose for it.
pub type Amount = Int where 1 <= it <= max_load

pub data Resource { name: Text, capacity: Amount }

// How many minutes a job may move in each direction.
pub type Allowance = pinned | movable(earlier: Size, later: Size)

pub data Job {
  name: Text,
  schedule: Schedule,
  length: RunLength,
  uses: Map<Text, Amount>,  // What each run holds of each resource, by the resource's name.
  allowance: Allowance,
}

pub data Workload { resources: List<Resource>, jobs: List<Job> }

// Returns how much of the resource each run holds. That's nothing if the job doesn't use it.
pub fn Job.amount(self, resource: Str) -> Size { @uses.get(resource) else 0 }

// A run holds its resources from its first minute, and has freed them when its length has passed.
pub spec fn Job.runs_going(self, calendar: Calendar, minute: Int) -> Int {
  @schedule.runs_between(calendar, minute + 1 - @length, minute + 1)
}

// Counts the runs that are going at a minute of the year.
pub fn Job.runs_at(self, calendar: Calendar, minute: Int) -> Size {
  require 0 <= minute < calendar.length
  claim result == @runs_going(calendar, minute)

  @schedule.count_starts(calendar, minute + 1 - @length, minute + 1)
}

// Returns the start of each run that touches the year, including any left from the year before.
pub fn Job.starts(self, calendar: Calendar) -> List<Int> {
  claim @schedule.has_starts(calendar, 1 - @length, calendar.length, result)

  @schedule.starts(calendar, 1 - @length, calendar.length)
}

// The runs of a job that start before its previous run has ended.
pub data SelfOverlap { first: Int, times: Size, shortest_gap: Size }

pub fn Job.self_overlap(self, calendar: Calendar) -> SelfOverlap? {
  starts = @starts(calendar)
  var found: SelfOverlap? = none
  for at in 1..starts.size {
    gap = starts[at] - starts[at - 1]
    if starts[at] < 0 or gap >= @length { continue }
    so_far = found else SelfOverlap { first: starts[at], times: 0, shortest_gap: gap }
    found = SelfOverlap {
      ..so_far,
      times: so_far.times + 1,
      shortest_gap: min(so_far.shortest_gap, gap),
    }
  }

  found
}
