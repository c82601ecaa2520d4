// Jobs that come after others. Each run of such a job *follows* the latest run of its *leader* that
// starts at or before it, and is *too early* by the minutes until that run and the gap are over.
import ./calendar { Calendar, minutes_per_day }
import ./jobs { Job }
import ./proposal { Shift }

// How long after a leader's run starts the job's may.
pub fn wait(job: Job, leader: Job) -> Size { leader.length + job.gap }

// Returns the start that a run at `minute` follows, of a leader's starts in order.
fn followed(starts: [Int], minute: Int) -> Int? {
  count = starts.partition_point(start => start <= minute)
  if count == 0 { none } else { starts[count - 1] }
}

pub data Move { before: read Job, after: read Job, shift: Shift }

// A leader's run that starts longer than this before the year is long over, however they both move.
const look_back = 400 * minutes_per_day

// Whether each run that starts in the year, before or after it moves, follows the same run as it
// did, and is no more too early.
pub fn keeps_order(job: Move, leader: Move, calendar: Calendar) -> Bool {
  (from, to) = (min(-job.shift, 0), calendar.length + max(-job.shift, 0))
  old_runs = leader.before.schedule.starts(calendar, -look_back, to)
  new_runs = leader.after.schedule.starts(calendar, leader.shift - look_back, to + job.shift)
  needed = wait(job.before, leader.before)
  for start in job.before.schedule.starts(calendar, from, to) {
    match (followed(old_runs, start), followed(new_runs, start + job.shift)) {
      (none, none) => {}
      (some(was), some(now)) if now == was + leader.shift => {
        if now + needed - (start + job.shift) > max(was + needed - start, 0) { return false }
      }
      else => return false
    }
  }

  true
}

// Of a job's runs in the year, the most that one is too early for a leader, and how many are.
pub data Earliness { most: Size = 0, times: Size = 0 }

fn earliness(job: Job, leader: Job, calendar: Calendar) -> Earliness {
  needed = wait(job, leader)
  leader_starts = leader.schedule.starts(calendar, -needed, calendar.length)
  var found = Earliness {}
  for start in job.schedule.starts(calendar, 0, calendar.length) {
    run = followed(leader_starts, start) else continue
    minutes = run + needed - start
    if minutes > 0 {
      found = Earliness { most: max(found.most, minutes), times: found.times + 1 }
    }
  }

  found
}

// A job that starts too early for a leader, as scheduled or as revised.
pub data EarlyStart { job: Size, leader: Size, before: Earliness, after: Earliness }

// Returns them in the order of the jobs, and then of each one's leaders.
pub fn early_starts(before: [Job], after: [Job], calendar: Calendar) -> List<EarlyStart> {
  require before.size == after.size

  var found = List<EarlyStart>()
  for job in 0..before.size {
    for leader in before[job].leaders {
      was = earliness(before[job], before[leader], calendar)
      now = earliness(after[job], after[leader], calendar)
      if was.times + now.times > 0 {
        found.push(EarlyStart { job, leader, before: was, after: now })
      }
    }
  }

  found
}
