import tasks
import ./job_file
import ./jobs { Job, RunLength }
import ./model
import ./proposing { proposal_for, shifts_for }
import ./samples {
  Move, Sample, SampleJob, SampleJobs, SampleOrder, SampleYear, Units, capacities, file_of,
}

const midnight = "0 0 * * * takes=30m uses=db"

test "a job moves just far enough, and later if that's as good" {
  expect shifts_for(["{midnight} pinned", "{midnight} move=2h"]) == [0, 30]
  expect shifts_for(["{midnight} pinned", "{midnight} move=-2h"]) == [0, -30]
  expect shifts_for(["{midnight} pinned", "{midnight} move=10m"]) == [0, 10]
  expect shifts_for(["{midnight} pinned", "{midnight} move=9999d"]) == [0, 30]
}

test "nothing moves if nothing is overloaded, or if moving wouldn't help" {
  expect shifts_for(["0 0 * * * takes=1h uses=net:5 move=2h"; 2]) == [0, 0]
  expect shifts_for(["0 0 * * * takes=1h uses=db:2 move=2h"]) == [0]
  expect shifts_for(["* * * * * takes=1m uses=db move=1h", "{midnight} move=2h"]) == [0, 0]
}

test "the nearest places go to the jobs that can reach no others" {
  jobs = ["move=1h", "move=1h", "move=30m", "move=30m", "pinned"].map(move => "{midnight} {move}")
  expect shifts_for(jobs.map(job => job[..])) == [60, -60, 30, -30, 0]
}

test "a job comes back once another has made room" {
  expect shifts_for(["{midnight} move=+10m", "{midnight} move=+2h"]) == [0, 30]
}

test "a run from the year before can't be moved so as to raise a peak in January" {
  // A second unit of net on January 1 is no overload, but it would be a new peak.
  expect shifts_for([
    "0 23 31 12 * takes=1h uses=db pinned",
    "0 0 1 1 * takes=1h uses=net:2 pinned",
    "0 23 31 12 * takes=1h uses=db,net move=+30m",
  ]) == [0, 0, 0]
}

test "the year's last run can't be moved so as to raise a peak in the next January" {
  // December 31, 2027 is a Friday. After 45 minutes, its run would last into the New Year job's.
  expect shifts_for([
    "0 23 * * fri takes=45m uses=db pinned",
    "0 0 1 1 * takes=1h uses=net:9 pinned",
    "0 23 * * fri takes=30m uses=db,net:9 move=+1h",
  ]) == [0, 0, 30]
}

test "the year's first run can't be moved so as to raise a peak in the December before" {
  // December 31 is a Thursday in 2026, and not in 2027.
  expect shifts_for([
    "{midnight} pinned",
    "0 12 * * * takes=1h uses=net:10 pinned",
    "0 23 31 12 * takes=1h uses=net:5 pinned",
    "0 23 * * thu takes=1h uses=net:5 pinned",
    "0 0 * * * takes=30m uses=db,net:5 move=-1h",
  ]) == [0, 0, 0, 0, 0]
}

test "pushing an overload out of the year is no reason to move" {
  // The last run is on December 31, and is as overloaded on January 1.
  expect shifts_for(["0 23 * * fri takes=1h uses=db:2 move=+1h"]) == [0]

  // Ten minutes later is as good as it gets.
  expect shifts_for([
    "0 23 * * fri takes=10m uses=db pinned",
    "0 23 * * fri takes=1h uses=db:2 move=+1h",
  ]) == [0, 10]
}

test "rounding doesn't make an equally good shift look better" {
  // The last job adds a strain of 1/9 + 5/9 where it is, and of 3/9 + 3/9 a minute later.
  file = """
    resource db 3
    resource net 3
    job noon   0 12 * * * takes=1m uses=db:9,net:9 pinned
    job first  0 0 * * *  takes=1m uses=db:3,net:5 pinned
    job second 1 0 * * *  takes=1m uses=db:4,net:4 pinned
    job yearly 0 0 1 6 *  takes=1m uses=db,net move=+1m
    """
  expect proposal_for(file).shifts == [0, 0, 0, 0]
}

test "a huge overload on one resource doesn't hide the relief of another" {
  expect shifts_for(["{midnight} pinned", "{midnight},net:8000000000 move=1h"]) == [0, 30]
}

test "the largest load can overrun all year" {
  // Each run then meets the next, so the load is twice the largest that a file may have. The
  // link is what makes the search weigh a job that every shift leaves the same.
  largest = "* * * * * takes=1m uses=db:9007199254740992 move=1m after=a"
  expect shifts_for(["* * * * * takes=1m move=1m", largest], overrun: each(1, 100)) == [0, 0]
}

test "frequent jobs take turns" {
  expect shifts_for(["*/15 * * * * takes=5m uses=db move=1h"; 3]) == [5, -5, 0]
}

test "a weekly job can move to another day" {
  all_day = "0 0 * * mon takes=1d uses=db"
  expect shifts_for(["{all_day} pinned", "{all_day} move=2d"]) == [0, 1440]
}

test "relieving one resource doesn't raise another's peak, even below its capacity" {
  expect shifts_for([
    "{midnight} pinned",
    "0 0 * * * takes=30m uses=db,net:2 move=+1h",
    "40 0 * * * takes=2h uses=net:2 pinned",
  ]) == [0, 10, 0]
}

test "a job doesn't move to a date that some months lack" {
  late = "0 23 30 * * takes=1h uses=db"
  expect shifts_for(["{late} pinned", "{late} move=+2h"]) == [0, 59]
}

test "a job doesn't lose a run over the new year" {
  friday = "0 0 * * fri takes=30m uses=db"
  expect shifts_for(["{friday} pinned", "{friday} move=-2h"]) == [0, 0]
}

test "a job stops short of its leader's end, its leader's next run and the job after it" {
  billing = "0 1 * * * takes=1h uses=db pinned"
  job = "0 1 * * * takes=1h uses=db"
  expect shifts_for([billing, "{job} move=-1h after=c gap=5m", "0 0 * * * takes=35m pinned"])
    == [0, -20, 0]
  expect shifts_for([billing, "{job} move=+1h after=c", "20 * * * * takes=5m pinned"]) == [0, 19, 0]
  expect shifts_for([billing, "{job} move=+1h", "20 2 * * * takes=5m pinned after=b"]) == [0, 20, 0]
}

test "room is left after a run, whether it's pinned or it moves" {
  expect shifts_for(["{midnight} pinned", "{midnight} move=2h"], overrun: 10) == [0, 33]
  expect shifts_for(["{midnight} pinned", "{midnight} move=-2h"], overrun: 1) == [0, -31]
  expect shifts_for(["{midnight} pinned", "{midnight} move=40m"], overrun: 100) == [0, 40]
}

test "a job moves if an overrun alone would overload it, be it its own or another's" {
  next = "30 0 * * * takes=30m uses=db"
  expect shifts_for(["{midnight} pinned", "{next} move=1h"], overrun: 10) == [0, 3]
  expect shifts_for(["{midnight} move=1h", "{next} pinned"], overrun: 10) == [-3, 0]
  expect shifts_for(["{midnight} move=1h", "33 0 * * * takes=1m uses=db move=1h"], overrun: 10)
    == [0, 0]
}

test "no room is made by raising a real peak, even where overruns would reach a higher one" {
  // Past ten minutes later, two runs would really hold net at once.
  expect shifts_for(
    [
      "{midnight} pinned",
      "30 0 * * * takes=30m uses=db,net:2 move=+1h",
      "10 1 * * * takes=2h uses=net:2 pinned",
    ],
    overrun: 100,
  ) == [0, 10, 0]
}

test "a real overload is relieved, though overruns would then reach a higher peak" {
  // The last two would only hold net at once if a run overran.
  expect shifts_for(
    [
      "{midnight} pinned",
      "0 0 * * * takes=30m uses=db,net:2 move=+1h",
      "3 1 * * * takes=2h uses=net:2 pinned",
    ],
    overrun: 10,
  ) == [0, 33, 0]
}

test "a real overload outweighs any that needs an overrun" {
  // It takes five minutes of the first job's overrun over one real minute with the third.
  expect shifts_for(
    [
      "0 0 * * * takes=1h uses=db pinned",
      "0 1 * * * takes=5m uses=db move=+1h",
      "0 2 * * * takes=1m uses=db pinned",
      "0 9 1 1 * takes=1m uses=db:2 pinned",
    ],
    overrun: 100,
  ) == [0, 55, 0, 0]
}

test "the least real overload outweighs the largest that needs an overrun" {
  // A minute later, b would meet c, and pass the capacity of large by one part in 2^40.
  file = """
    resource small 1
    resource large {1 << 40}
    job peak 0 12 1 6 * takes=1m uses=large:{1 << 41} pinned
    job a 0 0 * * * takes=1m uses=small:{1 << 52} pinned
    job b 1 0 * * * takes=1m uses=small:{1 << 52},large move=+1m
    job c 2 0 1 6 * takes=1m uses=large:{1 << 40} pinned
    """
  expect proposal_for(file, 100).shifts == [0, 0, 0, 0]
}

test "no room is made by bringing an overload back into the year" {
  // Ten minutes later, the last run of 2027 ends in January. In 2029 it doesn't.
  file = """
    resource db 1
    job a 0 23 * * fri takes=10m uses=db   pinned
    job b 0 23 * * fri takes=1h  uses=db:2 move=70m
    job c 10 0 * * sat takes=2h  uses=db   pinned
    """
  expect proposal_for(file, each(0, 10)).shifts == [0, 10, 0]
  expect proposal_for(file, 10, year: 2029).shifts == [0, -66, 0]
}

test "an overrun makes no start too early" {
  (leader, job) = ("0 0 * * * takes=30m", "0 0 * * * takes=30m move=2h after=a gap=5m")
  expect shifts_for(["{leader} pinned", job], overrun: 100) == [0, 35]
  expect shifts_for(["{leader} uses=db pinned", "{job} uses=db"], overrun: 100) == [0, 60]
}

test "a job that would meet the same load at any time is left where it is" (
  sample: Sample,
  length: RunLength,
  move: Move,
  background: Units,
  year: SampleYear,
) {
  var text = "resource db 1\njob big {sample.text()} takes={length}m uses=db:2 {move.option}\n"
  if background > 0 {
    text.add("job steady * * * * * takes=1m uses=db:{background} pinned\n")
  }

  expect proposal_for(text, year: year.number).shifts[0] == 0
}

type Small = Int where 1 <= it <= 6

// A resource, what a job holds of it, and what others hold in each of the three minutes it can
// take.
data Choice { capacity: Small, amount: Small, is_huge: Bool, others: [Small; 3] }

test "a job takes the smallest of the shifts that add exactly the least strain" (
  resources: [Choice; 3],
) {
  var text = "", uses = List<Text>(), costs = [i128(0); 3]
  for at, resource in resources {
    amount = if resource.is_huge { resource.amount << 32 } else { resource.amount }
    uses.push("r{at}:{amount}")
    text.add("resource r{at} {resource.capacity}\n")
    text.add("job peak{at} 0 12 1 6 * takes=1m uses=r{at}:{amount + 6} pinned\n")
    for minute, others in resource.others {
      text.add("job other{at}{minute} {minute} 0 1 6 * takes=1m uses=r{at}:{others} pinned\n")

      // Every capacity divides 60, so these shares of it are whole numbers.
      (was, now) = (max(others - resource.capacity, 0), max(others + amount - resource.capacity, 0))
      (was_share, now_share) =
        (i128(was * 60 / resource.capacity), i128(now * 60 / resource.capacity))
      costs[minute] += now_share * now_share - was_share * was_share
    }
  }

  text.add("job mover 0 0 1 6 * takes=1m uses={uses.join(",")} move=+2m\n")
  expect proposal_for(text).shifts.last() == costs.find_min_by(cost => cost)
}

test "the shifts don't depend on how many usages are kept" (jobs: SampleJobs, year: SampleYear) {
  (workload, calendar) = (job_file.parse(file_of(jobs)), Calendar.of(year.number))
  with_all_kept = find_shifts(workload, calendar, 0, max_kept_days)
  for max_kept in [0, 20] {
    expect find_shifts(workload, calendar, 0, max_kept) == with_all_kept
  }
}

test "the shifts with an overrun don't depend on how many usages are kept" (
  jobs: SampleJobs,
  order: SampleOrder,
  overrun: Overrun,
) {
  set_time_limit(480s)

  // With so little room, loads are worked out again for each shift of a push. So allowances of a
  // day are left to the three small files below.
  nearer =
    jobs.map(job => SampleJob { ..job, move: if job.move is :day { :hour } else { job.move } })
  (workload, calendar) = (job_file.parse(file_of(nearer, order)), Calendar.of(2027))
  expect find_shifts(workload, calendar, overrun, 2)
    == find_shifts(workload, calendar, overrun, max_kept_days)
}

// Returns the shifts for 10% overruns, which have to be the same with room for almost no loads.
fn shifts_however_many_are_kept(jobs: Str) -> List<Int> {
  (workload, calendar) =
    (job_file.parse("resource db 1\nresource net 3\n{jobs}"), Calendar.of(2027))
  found = find_shifts(workload, calendar, 10, max_kept_days)
  expect find_shifts(workload, calendar, 10, 2) == found
  found.planned
}

test "however many usages are kept, jobs that may move a day leave room on other days" {
  expect shifts_however_many_are_kept("""
    job a 0 0 * * tue takes=20h uses=db,net:3 pinned
    job b 0 0 * * tue takes=20h uses=db       move=+1d
    job c 0 0 * * tue takes=20h uses=net      move=-1d
    """)
    == [0, 1320, -1320]
}

test "however many usages are kept, a job that may move a day pushes the next as far" {
  expect shifts_however_many_are_kept("""
    job a 0 6 * * tue takes=20h uses=db     pinned
    job b 0 6 * * tue takes=1h  uses=db,net move=+1d
    job c 0 7 * * tue takes=1h  uses=net:3  move=1d after=b
    """)
    == [0, 1320, 1326]
}

test "however many usages are kept, a cure that takes most of a day leaves what room it can" {
  // At 09:48, b's overrun ends just as a starts again. Going later would gain nothing.
  expect shifts_however_many_are_kept("""
    job a 0 12 * * * takes=21h uses=db       pinned
    job b 0 13 * * * takes=2h  uses=db,net:2 move=1d after=a
    job c 0 0 1 * *  takes=1d  uses=net:2    move=1d
    """)
    == [0, 1248, 0]
}

// A year of one resource's loads takes over 4 MB, if a run that lasts all year makes each day its
// own kind. So this is too little for a hundred of them.
const memory_limit = 350 << 20

test "a resource for each of many hosts doesn't fill the memory" {
  set_time_limit(120s)
  overrun = each(0, 20)
  var text = ""
  for host in 0..100 {
    text.add("resource host{host} 2\n")
    text.add("job lease{host} 0 0 1 1 * takes=365d uses=host{host} pinned\n")
    text.add("job backup{host} 0 0 * * * takes=30m uses=host{host} pinned\n")
    text.add("job logs{host} 0 0 * * * takes=5m uses=host{host} move=5m\n")
  }

  shifts = tasks.isolated(limits: tasks.Limits { memory: memory_limit }, () => {
    proposal_for(text, overrun).shifts
  })

  expect shifts.chunks(3).all(host => host == [0, 0, -5])
}

test "by the model, the printed schedules keep every promise and add no strain" (
  jobs: SampleJobs,
  year: SampleYear,
) {
  judge_by_model(jobs, SampleOrder {}, year.number)
}

test "by the model, jobs that come after others keep every promise, and move only to gain" (
  jobs: SampleJobs,
  order: SampleOrder,
  year: SampleYear,
) {
  set_time_limit(120s)
  judge_by_model(jobs, order, year.number)
}

test "by the model, planning for overruns keeps every promise, and moves jobs only to gain" (
  jobs: SampleJobs,
  order: SampleOrder,
  year: SampleYear,
  overrun: Overrun,
) {
  set_time_limit(120s)
  judge_by_model(jobs, order, year.number, overrun)
}

// Returns the year's minutes too early, and its strain in ninths, at the file's lengths.
fn typical_harm(jobs: [SampleJob], order: SampleOrder, year: Int, overrun: Overrun) -> (Int, Int) {
  proposal = proposal_for(file_of(jobs, order), overrun, year)
  schedules = proposal.after.jobs.map(job => "{job.schedule}")
  var early = 0
  for at, schedule in schedules {
    for leader in order.leaders(at, jobs.size) {
      wait = jobs[leader].length.minutes + order.gaps[at].minutes
      starts = model.starts(schedule, year, 0, model.year_length(year))
      early += model.follow(starts, schedules[leader], wait, year).sum(each => each.early)
    }
  }

  (early, ninths_of_strain(jobs, schedules, year))
}

// A capacity is 1 or 3, so this is exact.
fn ninths_of_strain(jobs: [SampleJob], schedules: [Text], year: Int, overrun: Overrun = 0) -> Int {
  capacities.sum(((name, capacity)) => {
    loads = model.loads(jobs, schedules, name, year, 0, overrun)
    loads.sum(load => (max(load - capacity, 0) * 3 / capacity).pow(2))
  })
}

test "by the model, planning for overruns leaves typical runs no worse off" (
  jobs: SampleJobs,
  order: SampleOrder,
  year: SampleYear,
  overrun: Overrun,
) {
  set_time_limit(120s)
  expect typical_harm(jobs, order, year.number, overrun)
    <= typical_harm(jobs, order, year.number, 0)
}

test "with no peak in the way, aiming at overruns alone gives the shifts that longer runs would" (
  jobs: SampleJobs,
  year: SampleYear,
  overrun: Overrun,
) {
  set_time_limit(120s)

  // This sets the peaks, far above the samples' loads, on a day when they are kept from running.
  tower = "job tower 0 12 20 6 * takes=1m uses=db:1000,net:1000 pinned\n"
  text = file_of(jobs.map(job => {
    months = if job.schedule.months is :monthly { samples.Months.long } else { job.schedule.months }
    SampleJob { ..job, schedule: Sample { ..job.schedule, months } }
  }))

  (workload, calendar) = (job_file.parse(text + tower), Calendar.of(year.number))
  longer = workload.jobs.map(job => Job { ..job, length: model.longer(job.length, overrun) })
  var (plan, turns) = prepare(workload, calendar, max_kept_days)
  plan.add_overrun(overrun)
  settle(edit plan, turns, :relieve_overruns)
  expect plan.shifts == propose(Workload { ..workload, jobs: longer }, calendar).shifts
}

fn judge_by_model(jobs: [SampleJob], order: SampleOrder, year: Int, overrun: Overrun = 0) {
  end = model.year_length(year)
  proposal = proposal_for(file_of(jobs, order), overrun, year)
  before = jobs.map(job => job.schedule.text())
  after = proposal.after.jobs.map(job => "{job.schedule}")
  for at, job in jobs {
    shift = proposal.shifts[at]
    expect -job.move.earlier <= shift <= job.move.later
    if shift == 0 { expect after[at] == before[at] }
    starts = model.starts(before[at], year, 0, end)
    expect model.starts(after[at], year, shift, end + shift) == starts.map(start => start + shift)
    expect model.starts(after[at], year, 0, end).size == starts.size
  }

  var cured = 0
  for at, shift in proposal.shifts {
    for leader in order.leaders(at, jobs.size) {
      wait = jobs[leader].length.minutes + order.gaps[at].minutes
      starts = model.starts(before[at], year, min(-shift, 0), end + max(-shift, 0))
      was = model.follow(starts, before[leader], wait, year)
      now = model.follow(starts.map(start => start + shift), after[leader], wait, year)
      for run, start in starts {
        expect now[run].run == was[run].run.map(followed => followed + proposal.shifts[leader])
        expect now[run].early <= was[run].early
        if 0 <= start < end { cured += was[run].early }
        if 0 <= start + shift < end { cured -= now[run].early }
      }
    }
  }

  for (name, _) in capacities {
    week = 7 * 1440
    wide_was = model.loads(jobs, before, name, year, week)
    wide_now = model.loads(jobs, after, name, year, week)
    expect (wide_now.max() else 0) <= (wide_was.max() else 0)
    (was, now) = (wide_was[week..week + end], wide_now[week..week + end])
    expect (now.max() else 0) <= (was.max() else 0)
  }

  relief = [0, overrun].map(percent => {
    ninths_of_strain(jobs, before, year, percent) - ninths_of_strain(jobs, after, year, percent)
  })

  expect (cured, relief[0], relief[1]) > (0, 0, 0) or after == before
}
