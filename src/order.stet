// Jobs that come after others. Each run of such a job *follows* the latest run of its *leader* that
// starts at or before it, and is *too early* by the minutes until that run and the gap are over.
import ./calendar { Calendar, minutes_per_day }
import ./jobs { Job }
import ./schedule { Schedule }
import ./shifts { Shift }

// Whether a run that starts at `start` follows one of the leader's that starts at `run`.
spec fn follows(leader: Schedule, calendar: Calendar, start: Int, run: Int) -> Bool {
  run <= start
    and leader.is_due(calendar, run)
    and every minute in run + 1..start + 1 { not leader.is_due(calendar, minute) }
}

// Whether the job has a run at `start` that is too early, by exactly this many minutes.
spec fn is_early_by(job: Job, leader: Job, calendar: Calendar, start: Int, minutes: Int) -> Bool {
  minutes > 0
    and job.schedule.is_due(calendar, start)
    and follows(leader.schedule, calendar, start, start + minutes - job.gap - leader.length)
}

pub spec fn is_early(job: Job, leader: Job, calendar: Calendar, start: Int) -> Bool {
  any minutes: Int { is_early_by(job, leader, calendar, start, minutes) }
}

// How many minutes too early its run at `start` is. That's 0 if it's in time, or there's no run.
spec fn early_by(job: Job, leader: Job, calendar: Calendar, start: Int) -> Int {
  claim result == 0 or is_early_by(job, leader, calendar, start, result)
  claim every minutes: Int {
    not is_early_by(job, leader, calendar, start, minutes) or result == minutes
  }

  all = range_list(1, leader.length + job.gap + 1)
  prove every minutes: Int {
    not is_early_by(job, leader, calendar, start, minutes) or all.get(minutes - 1) == minutes
  }

  all.first_where(minutes => is_early_by(job, leader, calendar, start, minutes)) else 0
}

// How long after a leader's run starts the job's may.
pub fn wait(job: Job, leader: Job) -> Size { leader.length + job.gap }

spec fn is_latest(found: Int?, starts: [Int], minute: Int) -> Bool {
  run = found else return every start in starts { start > minute }
  run <= minute and starts.has(run) and every start in starts { start <= run or start > minute }
}

// Returns the start that a run at `minute` follows, of a leader's starts in order.
fn followed(starts: [Int], minute: Int) -> Int? {
  proved require schedule.is_rising(starts)
  claim is_latest(result, starts, minute)

  count = starts.partition_point(start => start <= minute)
  if count == 0 { none } else { starts[count - 1] }
}

// What `followed` finds is the only run that can be followed, as far back as the starts go.
proof fn only_one_is_followed(
  leader: Schedule,
  calendar: Calendar,
  from: Int,
  to: Int,
  starts: [Int],
  start: Int,
  found: Int?,
) {
  require leader.has_starts(calendar, from, to, starts), start < to, is_latest(found, starts, start)
  claim every run: Int {
    if run >= from {
      follows(leader, calendar, start, run) == (found is some(latest) and latest == run)
    }
  }

  claim if found is some(latest) { latest >= from }
}

pub data Move { before: Job, after: Job, shift: Shift }

// A leader's run that starts longer than this before the year is long over, however they both move.
const look_back = 400 * minutes_per_day

// Whether the job's run at `start` follows the same run as before, and is no more too early.
pub spec fn is_run_kept(job: Move, leader: Move, calendar: Calendar, start: Int) -> Bool {
  new_start = start + job.shift
  follows_the_same = every run: Int {
    run < -look_back
      or follows(leader.before.schedule, calendar, start, run)
        == follows(leader.after.schedule, calendar, new_start, run + leader.shift)
  }

  follows_the_same and every minutes: Int {
    if is_early_by(job.after, leader.after, calendar, new_start, minutes) {
      any more: Int {
        more >= minutes and is_early_by(job.before, leader.before, calendar, start, more)
      }
    }
  }
}

// That goes for each run that starts in the year, before or after it moves.
spec fn is_link_kept(job: Move, leader: Move, calendar: Calendar) -> Bool {
  every start: Int {
    is_in_year = 0 <= start < calendar.length or 0 <= start + job.shift < calendar.length
    if is_in_year and job.before.schedule.is_due(calendar, start) {
      is_run_kept(job, leader, calendar, start)
    }
  }
}

pub spec fn move_of(before: [Job], after: [Job], shifts: [Int], at: Int) -> Move? {
  Move {
    before: try before.get(at),
    after: try after.get(at),
    shift: try Shift.of(try shifts.get(at)),
  }
}

// And for each job, and each of its leaders.
pub spec fn is_order_kept(before: [Job], after: [Job], shifts: [Int], calendar: Calendar) -> Bool {
  every at in 0..before.size {
    every other in before[at].leaders {
      move_of(before, after, shifts, at) is some(job)
        and move_of(before, after, shifts, other) is some(leader)
        and is_link_kept(job, leader, calendar)
    }
  }
}

pub fn keeps_order(before: [Job], after: [Job], shifts: [Int], calendar: Calendar) -> Bool {
  require before.size == after.size == shifts.size
  claim if result { is_order_kept(before, after, shifts, calendar) }

  for at in 0..before.size {
    for other in before[at].leaders {
      job = Move { before: before[at], after: after[at], shift: shifts[at] }
      leader = Move { before: before[other], after: after[other], shift: shifts[other] }
      if not keeps_link(job, leader, calendar) { return false }
    }
  }

  true
}

fn keeps_link(job: Move, leader: Move, calendar: Calendar) -> Bool {
  claim if result { is_link_kept(job, leader, calendar) }

  (from, to) = (min(-job.shift, 0), calendar.length + max(-job.shift, 0))
  (new_from, new_to) = (leader.shift - look_back, to + job.shift)
  old_runs = leader.before.schedule.starts(calendar, -look_back, to)
  new_runs = leader.after.schedule.starts(calendar, new_from, new_to)
  starts = job.before.schedule.starts(calendar, from, to)
  for done, start in starts {
    invariant every each in starts[..done] { is_run_kept(job, leader, calendar, each) }

    new_start = start + job.shift
    (old_run, new_run) = (followed(old_runs, start), followed(new_runs, new_start))
    proof only_one_is_followed(
      leader.before.schedule,
      calendar,
      -look_back,
      to,
      old_runs,
      start,
      old_run,
    )
    proof only_one_is_followed(
      leader.after.schedule, calendar, new_from, new_to, new_runs, new_start, new_run,
    )
    match (old_run, new_run) {
      (none, none) => {}
      (some(was), some(now)) if now == was + leader.shift => {
        was_early = was + wait(job.before, leader.before) - start
        if now + wait(job.after, leader.after) - new_start > max(was_early, 0) { return false }
      }
      else => return false
    }
  }

  true
}

// Of a job's runs in the year, the most that one is too early for a leader, how many are, and by
// how many minutes in all.
pub data Earliness { most: Size = 0, times: Size = 0, in_all: Size = 0 }

// Whether `found` sums up the runs from the start of the year up to `end`.
spec fn is_earliness(
  found: Earliness,
  job: Job,
  leader: Job,
  calendar: Calendar,
  end: Int,
) -> Bool {
  found.times == range_list(0, end).count(start => is_early(job, leader, calendar, start))
    and found.in_all == range_list(0, end).sum(start => early_by(job, leader, calendar, start))
    and (found.most == 0) == (found.times == 0)
    and (found.most == 0
      or any start in 0..end { is_early_by(job, leader, calendar, start, found.most) })
    and every start in 0..end {
      every minutes: Int {
        if is_early_by(job, leader, calendar, start, minutes) { minutes <= found.most }
      }
    }
}

proof fn timely_runs_add_nothing(
  found: Earliness,
  job: Job,
  leader: Job,
  calendar: Calendar,
  end: Int,
  later: Int,
) {
  require 0 <= end <= later, is_earliness(found, job, leader, calendar, end)
  require every start in end..later { not is_early(job, leader, calendar, start) }
  decreases later - end
  claim is_earliness(found, job, leader, calendar, later)

  if end < later {
    timely_runs_add_nothing(found, job, leader, calendar, end, later - 1)
  }
}

fn earliness(job: Job, leader: Job, calendar: Calendar) -> Earliness {
  claim is_earliness(result, job, leader, calendar, calendar.length)

  needed = wait(job, leader)
  leader_starts = leader.schedule.starts(calendar, -needed, calendar.length)
  starts = job.schedule.starts(calendar, 0, calendar.length)
  var found = Earliness {}
  spec var end = 0
  for at, start in starts {
    invariant 0 <= end <= calendar.length and is_earliness(found, job, leader, calendar, end)
    invariant at >= starts.size or end <= starts[at]
    invariant every minute in end..calendar.length {
      not is_early(job, leader, calendar, minute) or at < starts.size and minute >= starts[at]
    }

    run = followed(leader_starts, start) else continue
    minutes = run + needed - start
    if minutes <= 0 { continue }
    proof timely_runs_add_nothing(found, job, leader, calendar, end, start)
    spec end = start + 1
    prove is_early_by(job, leader, calendar, start, minutes)
    found = Earliness {
      most: max(found.most, minutes),
      times: found.times + 1,
      in_all: found.in_all + minutes,
    }
  }

  proof timely_runs_add_nothing(found, job, leader, calendar, end, calendar.length)
  found
}

pub spec fn early_in_all(jobs: [Job], calendar: Calendar) -> Int {
  jobs.sum(job => job.leaders.sum(at => early_for(job, jobs.get(at), calendar)))
}

spec fn early_for(job: Job, named: Job?, calendar: Calendar) -> Int {
  leader = named else return 0
  range_list(0, calendar.length).sum(start => early_by(job, leader, calendar, start))
}

// Returns the minutes too early of all of the year's runs, for all of their leaders.
pub fn minutes_too_early(jobs: [Job], calendar: Calendar) -> Int {
  claim result == early_in_all(jobs, calendar)

  var total = 0
  for job in jobs {
    for leader in job.leaders { total += earliness(job, jobs[leader], calendar).in_all }
  }

  total
}

// A job that starts too early for a leader, as scheduled or as revised.
pub data EarlyStart { job: Size, leader: Size, before: Earliness, after: Earliness }

spec fn is_ever_early(jobs: [Job], job: Int, leader: Int, calendar: Calendar) -> Bool {
  0 <= job < jobs.size
    and 0 <= leader < jobs.size
    and any start in 0..calendar.length { is_early(jobs[job], jobs[leader], calendar, start) }
}

spec fn is_real(row: EarlyStart, before: [Job], after: [Job], calendar: Calendar) -> Bool {
  row.job < before.size == after.size
    and row.leader < before.size
    and before[row.job].leaders.has(row.leader)
    and (is_ever_early(before, row.job, row.leader, calendar)
      or is_ever_early(after, row.job, row.leader, calendar))
    and is_earliness(row.before, before[row.job], before[row.leader], calendar, calendar.length)
    and is_earliness(row.after, after[row.job], after[row.leader], calendar, calendar.length)
}

// Returns them in the order of the jobs, and then of each one's leaders.
pub fn early_starts(before: [Job], after: [Job], calendar: Calendar) -> List<EarlyStart> {
  require before.size == after.size
  claim every row in result { is_real(row, before, after, calendar) }

  // None is left out.
  claim every job in 0..before.size {
    every leader in before[job].leaders {
      if is_ever_early(before, job, leader, calendar)
          or is_ever_early(after, job, leader, calendar) {
        any row in result { row.job == job and row.leader == leader }
      }
    }
  }

  var found = List<EarlyStart>()
  for job in 0..before.size {
    for leader in before[job].leaders {
      was = earliness(before[job], before[leader], calendar)
      now = earliness(after[job], after[leader], calendar)
      if was.times + now.times > 0 {
        found.push(EarlyStart { job, leader, before: was, after: now })
      }
    }
  }

  found
}
