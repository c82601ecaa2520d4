// Jobs, and the resources that they share.
import ./calendar { Calendar, minutes_per_day }
import ./schedule { Schedule }

// The calendar reaches far enough back for a run of this length.
const longest_run = 366 * minutes_per_day

pub type RunLength = Int where 1 <= it <= longest_run

// How many percent longer than its typical length a run is taken to be.
pub type Overrun = Int where 0 <= it <= 100

pub fn with_overrun(length: RunLength, overrun: Overrun) -> RunLength {
  // It's the first whole minute that is long enough, unless that's past 366 days.
  claim 100 * (result - 1) < length * (100 + overrun)
  claim length * (100 + overrun) <= 100 * result or result == 366 * 24 * 60

  // No run is planned as shorter than it is, or as more than twice as long.
  claim length <= result <= 2 * length
  claim if overrun == 0 { result == length }

  min(length + (length * overrun).ceil_div(100), longest_run)
}

// No load is larger than this, nor with an overrun more than twice it. So a year's sum of squared
// loads fits in 128 bits.
pub const max_load = 1 << 53

// A quantity of a resource, in whatever unit the user chose for it.
pub type Amount = Int where 1 <= it <= max_load

pub data Resource { name: Text, capacity: Amount }

// How many minutes a job may move in each direction.
pub type Allowance = pinned | movable(earlier: Size, later: Size)

// A safety margin between the end of a run and the start of one that comes after it.
pub type Gap = Int where 0 <= it <= minutes_per_day

pub data Job {
  name: Text,
  schedule: Schedule,
  length: RunLength,
  uses: Map<Text, Amount>,  // What each run holds of each resource, by the resource's name.
  allowance: Allowance,
  leaders: List<Size>,  // The jobs that it comes after, by their positions in the workload.
  gap: Gap,
}

pub data Workload { resources: List<Resource>, jobs: List<Job> }

// Returns how much of the resource each run holds. That's nothing if the job doesn't use it.
pub fn Job.amount(self, resource: Str) -> Size { @uses.get(resource) else 0 }

// A run holds its resources from its first minute, and has freed them when its length has passed.
pub spec fn Job.runs_going(self, calendar: Calendar, minute: Int) -> Int {
  @schedule.runs_between(calendar, minute + 1 - @length, minute + 1)
}

// Counts the runs that are going at a minute of the year.
pub fn Job.runs_at(self, calendar: Calendar, minute: Int) -> Size {
  require 0 <= minute < calendar.length
  claim result == @runs_going(calendar, minute)

  @schedule.count_starts(calendar, minute + 1 - @length, minute + 1)
}

// Returns the start of each run that touches the year, including any left from the year before.
pub fn Job.starts(self, calendar: Calendar) -> List<Int> {
  claim @schedule.has_starts(calendar, 1 - @length, calendar.length, result)

  @schedule.starts(calendar, 1 - @length, calendar.length)
}

// The runs of a job that start before its previous run has ended.
pub data SelfOverlap { first: Int, times: Size, shortest_gap: Size }

// Whether a run starts at this minute, while one that started `gap` minutes before is still going.
spec fn Job.overlaps_by(self, calendar: Calendar, minute: Int, gap: Int) -> Bool {
  0 < gap < @length
    and @schedule.is_due(calendar, minute)
    and @schedule.is_due(calendar, minute - gap)
}

spec fn Job.overlaps_at(self, calendar: Calendar, minute: Int) -> Bool {
  any gap in 1..@length { @overlaps_by(calendar, minute, gap) }
}

// Whether `found` sums up the overlaps from the start of the year up to `end`.
spec fn Job.is_self_overlap(self, found: SelfOverlap?, calendar: Calendar, end: Int) -> Bool {
  overlap = found else return every minute in 0..end { not @overlaps_at(calendar, minute) }
  0 <= overlap.first < end
    and @overlaps_at(calendar, overlap.first)
    and every minute in 0..overlap.first { not @overlaps_at(calendar, minute) }
    and overlap.times == range_list(0, end).count(minute => @overlaps_at(calendar, minute))
    and any minute in 0..end { @overlaps_by(calendar, minute, overlap.shortest_gap) }
    and every minute in 0..end {
      every gap in 1..overlap.shortest_gap { not @overlaps_by(calendar, minute, gap) }
    }
}

proof fn quiet_minutes_add_nothing(
  job: Job,
  found: SelfOverlap?,
  calendar: Calendar,
  end: Int,
  later: Int,
) {
  require 0 <= end <= later, job.is_self_overlap(found, calendar, end)
  require every minute in end..later { not job.overlaps_at(calendar, minute) }
  decreases later - end
  claim job.is_self_overlap(found, calendar, later)

  if end < later {
    quiet_minutes_add_nothing(job, found, calendar, end, later - 1)
  }
}

pub fn Job.self_overlap(self, calendar: Calendar) -> SelfOverlap? {
  claim @is_self_overlap(result, calendar, calendar.length)

  starts = @starts(calendar)
  var found: SelfOverlap? = none
  spec var end = 0
  for at in 1..starts.size {
    invariant 0 <= end <= calendar.length and @is_self_overlap(found, calendar, end)
    invariant at >= starts.size or end <= max(starts[at], 0)
    invariant every minute in end..calendar.length {
      not @overlaps_at(calendar, minute) or at < starts.size and minute >= starts[at]
    }

    gap = starts[at] - starts[at - 1]
    if starts[at] < 0 or gap >= @length { continue }
    proof quiet_minutes_add_nothing(self, found, calendar, end, starts[at])
    spec end = starts[at] + 1
    prove @overlaps_by(calendar, starts[at], gap)
    prove every less in 1..gap { not @overlaps_by(calendar, starts[at], less) }
    so_far = found else SelfOverlap { first: starts[at], times: 0, shortest_gap: gap }
    found = SelfOverlap {
      ..so_far,
      times: so_far.times + 1,
      shortest_gap: min(so_far.shortest_gap, gap),
    }
  }

  found
}
