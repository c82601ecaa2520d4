// The search's summary of a job and one of its leaders: how they may move, and how many minutes too
// early the job is then. That mostly depends on the *lag*, which is the job's shift less the
// leader's.
import ./calendar { Calendar }
import ./jobs { Job }
import ./order
import ./shifts { Reach, farthest_shift }

const largest_lag = 2 * farthest_shift

// The lags at which runs follow the same runs as before, and are no more too early.
pub data Lags { least: Int = -largest_lag, most: Int = largest_lag }

fn Lags.has(self, lag: Int) -> Bool { @least <= lag <= @most }

fn Lags.shared_with(self, other: Lags) -> Lags {
  Lags { least: max(@least, other.least), most: min(@most, other.most) }
}

// `shortfall` is the lag at which it's just in time. That's negative if it has time to spare.
data Run { start: Int, shortfall: Int, lags: Lags }

pub type Link {
  pub readonly job: Size,
  pub readonly leader: Size,
  pub readonly lags: Lags,  // For all the runs that start in the year as scheduled.
  early_by_lag: List<Int>,  // Their minutes too early, at each lag from 0 until there are none.
  edge_runs: List<Run>,     // Those that a shift could carry into the year or out of it.
  tight_runs: List<Run>,    // Those of them that allow fewer lags than the year's runs do.
  year_length: Int,
}

pub fn Link.new(jobs: [Job], job: Size, leader: Size, reach: Reach, calendar: Calendar) -> Link {
  var lags = Lags {}, shortfalls = List<Int>(), edge_runs = List<Run>()
  for run in runs_of(jobs[job], jobs[leader], reach, calendar) {
    if run.start < reach or run.start >= calendar.length - reach { edge_runs.push(run) }
    if not (0 <= run.start < calendar.length) { continue }
    lags = lags.shared_with(run.lags)
    if run.shortfall > 0 { shortfalls.push(run.shortfall) }
  }

  // If every day is the same, each run that comes into the year stands for one that leaves.
  if jobs[job].schedule.runs_every_day() and jobs[leader].schedule.runs_every_day() {
    edge_runs = []
  }

  tight_runs = edge_runs.filter(run => lags.shared_with(run.lags) != lags)
  early_by_lag = minutes_left(shortfalls.sorted(), lags.most)
  Link { job, leader, lags, early_by_lag, edge_runs, tight_runs, year_length: calendar.length }
}

fn runs_of(job: Job, leader: Job, reach: Reach, calendar: Calendar) -> List<Run> {
  // No lag lets a run meet one of the leader's that is outside this range.
  wait = order.wait(job, leader)
  (from, to) = (-reach - largest_lag - wait, calendar.length + reach + largest_lag)
  leader_starts = leader.schedule.starts(calendar, from, to)
  job.schedule.starts(calendar, -reach, calendar.length + reach).map(start => {
    started = leader_starts.partition_point(each => each <= start)
    (followed, next) =
      (leader_starts.get(started - 1) else from, leader_starts.get(started) else to)
    shortfall = followed + wait - start
    Run { start, shortfall, lags: Lags { least: min(shortfall, 0), most: next - start - 1 } }
  })
}

// Returns what is left of the sorted shortfalls at each lag, up to `most` or until nothing is.
fn minutes_left(shortfalls: [Int], most: Int) -> List<Int> {
  var totals = List<Int>(), total = shortfalls.sum()
  for lag in 0..=most {
    if total == 0 { break }
    totals.push(total)
    total -= shortfalls.size - shortfalls.partition_point(shortfall => shortfall <= lag)
  }

  totals
}

// Returns the minutes too early of the runs that start in the year as scheduled. Returns none if
// the lag would break the promise for one of them.
pub fn Link.early_at_lag(self, lag: Int) -> Int? {
  if @lags.has(lag) { @early_by_lag.get(lag) else 0 } else { none }
}

// The same, for the runs that start in the year after the shift. It also returns none if the lag
// would break the promise for one of those.
pub fn Link.early_in_year(self, shift: Int, leader_shift: Int) -> Int? {
  lag = shift - leader_shift
  early = try @early_at_lag(lag)
  if @edge_runs.is_empty() { return early }
  (at_start, at_end) = (@runs_crossing(0, shift), @runs_crossing(@year_length, shift))
  (coming, leaving) = if shift > 0 { (at_start, at_end) } else { (at_end, at_start) }
  if not coming.all(run => run.lags.has(lag)) { return none }
  gained =
    coming.sum(run => max(run.shortfall - lag, 0)) - leaving.sum(run => max(run.shortfall - lag, 0))
  early + gained
}

// Runs that leave the year aren't cured by leaving, so a shift is charged for the worse of the two.
pub fn Link.minutes_early(self, shift: Int, leader_shift: Int) -> Int? {
  max(try @early_at_lag(shift - leader_shift), try @early_in_year(shift, leader_shift))
}

// Returns the runs that a shift carries over one end of the year.
fn Link.runs_crossing(self, end: Int, shift: Int) -> [Run] {
  from = @edge_runs.partition_point(run => run.start < min(end, end - shift))
  to = @edge_runs.partition_point(run => run.start < max(end, end - shift))
  @edge_runs[from..to]
}

// Returns each job's links, both to its leaders and to the jobs that come after it.
pub fn links_by_job(jobs: [Job], reaches: [Reach], calendar: Calendar) -> List<List<Frozen<Link>>> {
  var links = List.filled_by(jobs.size, _ => List<Frozen<Link>>())
  for at, job in jobs {
    for leader in job.leaders {
      link = Frozen.of(Link(jobs, at, leader, reaches[at], calendar))
      links[at].push(link)
      links[leader].push(link)
    }
  }

  links
}

// Returns the job at its other end.
pub fn Link.other(self, job: Size) -> Size {
  if job == @job { @leader } else { @job }
}

// Returns the earliest and the latest shift that the lags leave the other job, if one takes
// `shift`.
pub fn Link.range_of_other(self, job: Size, shift: Int) -> (Int, Int) {
  if job == @job {
    (shift - @lags.most, shift - @lags.least)
  } else {
    (shift + @lags.least, shift + @lags.most)
  }
}

// If one of its jobs takes `shift`, returns 1 if the other has to go later than `other_shift`, -1
// if it has to go earlier, and otherwise 0. No run may be more too early than it is at `cured_lag`.
pub inline fn Link.push_on_other(
  self,
  job: Size,
  shift: Int,
  other_shift: Int,
  cured_lag: Int,
) -> Int {
  (own, leaders) = if job == @job { (shift, other_shift) } else { (other_shift, shift) }
  var lags = @lags
  if not @early_by_lag.is_empty() { lags.least = min(cured_lag, @early_by_lag.size) }
  for run in @tight_runs {
    if 0 <= run.start + own < @year_length { lags = lags.shared_with(run.lags) }
  }

  needs_more = Int(own - leaders < lags.least) - Int(own - leaders > lags.most)
  if job == @job { -needs_more } else { needs_more }
}

// Returns its minutes too early if one of its jobs takes `shift`, and the other `other_shift`.
pub fn Link.early_with(self, job: Size, shift: Int, other_shift: Int) -> Int? {
  if job == @job { @minutes_early(shift, other_shift) } else { @minutes_early(other_shift, shift) }
}

// Returns the minutes too early on a job's links if it took `shift`, with the others at `shifts`.
pub fn minutes_early(links: [Frozen<Link>], job: Size, shift: Int, shifts: [Int]) -> Int? {
  var total = 0
  for link in links {
    total += try link.early_with(job, shift, shifts[link.other(job)])
  }

  total
}
