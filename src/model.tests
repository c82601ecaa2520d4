// A slow and obvious model, which uses Stet's own calendar and cron and none of the program's code.
import time
import zone
import ./samples { SampleJob, capacities }

// Returns the starts from `from` up to `to`, in minutes since the year began.
pub fn starts(schedule: Str, year: Int, from: Int, to: Int) -> List<Int> {
  cron = zone.parse_cron(schedule) catch _ { panic("cron can't read {schedule}") }
  new_year = new_year_of(year)
  var found = List<Int>(), latest = new_year + 1m * (from - 1)
  while cron.next(zone.Zone.new_utc(), latest) is some(next) and next < new_year + 1m * to {
    found.push((next - new_year).seconds() / 60)
    latest = next
  }

  found
}

pub fn year_length(year: Int) -> Int { (337 + time.days_in_month(year, 2)) * 1440 }

// Returns the first whole number of minutes that is at least `percent` longer.
pub fn longer(length: Int, percent: Int) -> Int {
  var minutes = length
  while minutes * 100 < length * (100 + percent) and minutes < 366 * 1440 { minutes += 1 }
  minutes
}

// Returns the load at each minute of the year, with each job on the schedule that's given for it.
// A margin adds that many minutes on each side, and an overrun makes each run that much longer.
pub fn loads(
  jobs: [SampleJob],
  schedules: [Text],
  resource: Str,
  year: Int,
  margin: Int = 0,
  overrun: Int = 0,
) -> List<Int> {
  var totals = List.filled(year_length(year) + 2 * margin, 0)
  for at, job in jobs {
    (amount, length) = (job.amount(resource), longer(job.length.minutes, overrun))
    for start in starts(schedules[at], year, -1440 - margin, year_length(year) + margin) {
      for minute in margin + start..margin + start + length {
        if 0 <= minute < totals.size { totals[minute] += amount }
      }
    }
  }

  totals
}

// `runs` says how many runs of each job hold the resource at `first`.
pub data Pileup {
  resource: Text,
  capacity: Int,
  load: Int,
  first: Int,
  runs: List<Int>,
  times: Int = 0,
  minutes: Int = 0,
}

// Returns the pileups of every resource, with the worst first.
pub fn pileups(jobs: [SampleJob], schedules: [Text], year: Int) -> List<Pileup> {
  var all = List<Pileup>()
  for (resource, capacity) in capacities {
    totals = loads(jobs, schedules, resource, year)
    shares = List.filled_by(jobs.size, at => loads([jobs[at]], [schedules[at]], resource, year))
    var found = Map<(Int, List<Bool>), Pileup>()
    for (from, to) in stretches_over(capacity, totals) {
      load = totals[from..to].max() else panic("a stretch has minutes")
      first = from + (totals[from..to].find(load) else panic("the peak is in its stretch"))
      runs = List.filled_by(jobs.size, at => shares[at][first] / max(jobs[at].amount(resource), 1))
      key = (load, runs.map(count => count > 0))
      edit pileup = found.get_or_insert(key, Pileup { resource, capacity, load, first, runs })
      pileup.times += 1
      pileup.minutes += to - from
    }

    all.append(found.values())
  }

  all.sorted_by(pileup => (-F64(pileup.load) / F64(pileup.capacity), -pileup.minutes))
}

fn stretches_over(capacity: Int, totals: [Int]) -> List<(Int, Int)> {
  var stretches = List<(Int, Int)>(), from = 0
  for minute in 0..=totals.size {
    if minute < totals.size and totals[minute] > capacity { continue }
    if from < minute { stretches.push((from, minute)) }
    from = minute + 1
  }

  stretches
}

// Returns each run of the year that starts while the one before is going, and the gap between them.
pub fn self_overlaps(schedule: Str, length: Int, year: Int) -> List<(Int, Int)> {
  all = starts(schedule, year, -400 * 1440, year_length(year))
  var found = List<(Int, Int)>()
  for at in 1..all.size {
    (previous, start) = (all[at - 1], all[at])
    if start >= 0 and previous + length > start { found.push((start, start - previous)) }
  }

  found
}

// The start of the run that one follows, and how many minutes too early it is.
pub data Following { run: Int?, early: Int }

// Follows each of the `minutes`, which are in order, back to a run of the leader, however old. No
// sample has runs more than 45 years apart, unless it has none.
pub fn follow(minutes: [Int], leader: Str, length_and_gap: Int, year: Int) -> List<Following> {
  var runs = starts(leader, year, -40 * 1440, 380 * 1440)
  if not runs.any(run => run < -8 * 1440) {
    runs = starts(leader, year, -45 * 366 * 1440, 380 * 1440)
  }

  var next = 0
  minutes.map(minute => {
    while next < runs.size and runs[next] <= minute { next += 1 }
    run = runs.get(next - 1) else return Following { run: none, early: 0 }
    Following { run, early: max(run + length_and_gap - minute, 0) }
  })
}

pub fn format_time(year: Int, minute: Int) -> Text {
  zone.format("%a %Y-%m-%d %H:%M", new_year_of(year) + 1m * minute)
}

fn new_year_of(year: Int) -> Moment {
  (time.Date.of(year, 1, 1) else panic("no such year")).start_of_day()
}
