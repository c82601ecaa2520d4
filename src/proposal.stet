// Revised schedules that keep the program's promises. The search for shifts isn't trusted: its
// answer is checked here against freshly expanded schedules, and no Proposal can be made without
// that check.
import ./calendar { Calendar }
import ./jobs { Job, Resource, Workload }
import ./load { Margin, load_at }
import ./order { is_early, is_order_kept, is_run_kept, keeps_order, move_of }
import ./shifts { farthest_shift }

pub type Proposal {
  pub readonly calendar: Calendar,
  pub readonly before: Workload,
  pub readonly after: Workload,
  pub readonly shifts: List<Int>,  // How many minutes later each job starts.
}
  claim @after.resources == @before.resources
  claim @after.jobs.size == @before.jobs.size and @shifts.size == @before.jobs.size
  claim every at in 0..@shifts.size {
    is_fair_move(@before.jobs[at], @after.jobs[at], @shifts[at], @calendar)
  }
  claim every resource in @before.resources {
    peak_is_no_higher(@before.jobs, @after.jobs, resource.name, @calendar, 0)
  }
  // Nor is a new peak hidden outside the year, anywhere that a shift could move its minutes to.
  claim every resource in @before.resources {
    peak_is_no_higher(@before.jobs, @after.jobs, resource.name, @calendar, farthest_shift)
  }
  // Each run follows the same run of each of its job's leaders, and is no more too early for it.
  claim is_order_kept(@before.jobs, @after.jobs, @shifts, @calendar)

spec fn is_fair_move(before: Job, after: Job, shift: Int, calendar: Calendar) -> Bool {
  // Only the schedule changes.
  identical(after, Job { ..before, schedule: after.schedule })
    // A pinned job never moves, and no other moves beyond its allowance.
    and match before.allowance {
      :pinned => shift == 0 and after.schedule == before.schedule
      :movable(earlier, later) => -earlier <= shift <= later
    }
    // The shift is what really happens to each run that touches the year, before or after it.
    and every minute in 1 - before.length - shift.abs()..calendar.length + shift.abs() {
      after.schedule.is_due(calendar, minute + shift) == before.schedule.is_due(calendar, minute)
    }
    // Each job keeps exactly the same number of runs.
    and after.schedule.runs_between(calendar, 0, calendar.length)
      == before.schedule.runs_between(calendar, 0, calendar.length)
}

// In the year and a margin on each side, some minute was at least as busy as every minute is now.
spec fn peak_is_no_higher(
  before: [Job],
  after: [Job],
  resource: Str,
  calendar: Calendar,
  margin: Int,
) -> Bool {
  any busiest in -margin..calendar.length + margin {
    every minute in -margin..calendar.length + margin {
      load_at(after, resource, calendar, minute) <= load_at(before, resource, calendar, busiest)
    }
  }
}

// Nobody's job loses its input. A run of the year that wasn't too early doesn't become so.
pub proof fn ready_input_stays_ready(proposal: Proposal, job: Size, leader: Size, start: Int) {
  require job < proposal.shifts.size, proposal.before.jobs[job].leaders.has(leader)
  require leader < proposal.shifts.size, 0 <= start < proposal.calendar.length
  require proposal.before.jobs[job].schedule.is_due(proposal.calendar, start)
  require not is_early(
    proposal.before.jobs[job],
    proposal.before.jobs[leader],
    proposal.calendar,
    start,
  )
  claim not is_early(
    proposal.after.jobs[job],
    proposal.after.jobs[leader],
    proposal.calendar,
    start + proposal.shifts[job],
  )

  (before, after) = (proposal.before.jobs, proposal.after.jobs)
  if move_of(before, after, proposal.shifts, job) is some(job_move)
      and move_of(before, after, proposal.shifts, leader) is some(leader_move) {
    prove is_run_kept(job_move, leader_move, proposal.calendar, start)
  }
}

// Applies a shift to each job. Returns none if that would break a promise.
pub fn Proposal.checked(before: Workload, shifts: [Int], calendar: Calendar) -> Proposal? {
  require shifts.size == before.jobs.size
  claim if result is some(proposal) {
    identical(proposal.before, before)
      and proposal.calendar == calendar
      and proposal.shifts == shifts
      and identical(some(proposal.after.jobs), all_moved(before.jobs, shifts, calendar))
  }

  jobs = try all_moved(before.jobs, shifts, calendar)
  for resource in before.resources {
    if raises_peak(before.jobs, jobs, resource.name, calendar, 0) { return none }
    if raises_peak(before.jobs, jobs, resource.name, calendar, farthest_shift) { return none }
  }

  if not keeps_order(before.jobs, jobs, shifts, calendar) { return none }
  Proposal { calendar, before, after: Workload { resources: before.resources, jobs }, shifts }
}

// Returns the jobs with their shifts applied, or none if that would break a promise about one job
// by itself. It doesn't look at peaks or at the order of runs.
pub fn all_moved(before: [Job], shifts: [Int], calendar: Calendar) -> List<Job>? {
  require shifts.size == before.size
  claim if result is some(after) {
    after.size == before.size
      and every at in 0..before.size { is_fair_move(before[at], after[at], shifts[at], calendar) }
  }

  var jobs = List<Job>()
  for at, job in before { jobs.push(try moved(job, shifts[at], calendar)) }
  jobs
}

fn moved(job: Job, shift: Int, calendar: Calendar) -> Job? {
  claim if result is some(after) { is_fair_move(job, after, shift, calendar) }

  if not (-farthest_shift <= shift <= farthest_shift) { return none }
  schedule = match job.allowance {
    _ if shift == 0 => job.schedule
    :movable(earlier, later) if -earlier <= shift <= later => try job.schedule.shifted(shift)
    else => return none
  }

  (from, to) = (1 - job.length - shift.abs(), calendar.length + shift.abs())
  expected = job.schedule.starts(calendar, from, to).map(start => start + shift)
  if schedule.starts(calendar, from + shift, to + shift) != expected { return none }

  if schedule.run_count(calendar) != job.schedule.run_count(calendar) { return none }
  Job { ..job, schedule }
}

fn raises_peak(
  before: [Job],
  after: [Job],
  resource: Str,
  calendar: Calendar,
  margin: Margin,
) -> Bool {
  claim result == not peak_is_no_higher(before, after, resource, calendar, margin)

  load.peak(load.timeline_with_margin(after, resource, calendar, margin))
    > load.peak(load.timeline_with_margin(before, resource, calendar, margin))
}
