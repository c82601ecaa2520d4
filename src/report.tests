import tasks
import ./model
import ./proposing { proposal_for }
import ./samples { SampleJob, SampleJobs, SampleOrder, SampleYear, capacities, file_of }

// Returns the lines below a section's title and headings, with one space between their words.
fn rows_under(title: Str, report: Str) -> List<Text> {
  found = report.split_text("\n\n").first_where(each => each.starts_with("{title}:"))
    else return ["there is no such section"]
  lines = found.lines()
  lines[min(2, lines.size)..].map(line => line.words().list().join(" "))
}

fn expected_pileups(jobs: [SampleJob], schedules: [Text], year: Int, top: Int) -> List<Text> {
  all = model.pileups(jobs, schedules, year)
  var rows = List<Text>()
  for pileup in all.first_items(top) {
    var text = "{pileup.resource} {pileup.load} of {pileup.capacity} {pileup.times}"
    text.add(" {minutes.format(pileup.minutes)} {model.format_time(year, pileup.first)}")
    for at, runs in pileup.runs {
      if runs > 0 { text.add(" job{at}") }
      if runs > 1 { text.add("*{runs}") }
    }

    rows.push(text)
  }

  if all.size > top { rows.push("and {all.size - top} more") }
  rows
}

fn expected_self_overlaps(jobs: [SampleJob], schedules: [Text], year: Int) -> List<Text> {
  var rows = List<Text>()
  for at, job in jobs {
    overlaps = model.self_overlaps(schedules[at], job.length.minutes, year)
    (first, _) = overlaps.first() else continue
    gap = overlaps.map(((_, each)) => each).min() else continue
    lengths = "{minutes.format(job.length.minutes)} {minutes.format(gap)}"
    rows.push("job{at} {lengths} {overlaps.size} {model.format_time(year, first)}")
  }

  rows
}

fn expected_resources(jobs: [SampleJob], before: [Text], after: [Text], year: Int) -> List<Text> {
  capacities[..].map(((name, capacity)) => {
    both = [model.loads(jobs, before, name, year), model.loads(jobs, after, name, year)]
    peaks = both.map(loads => "{loads.max() else panic("a year has minutes")}")
    times = both.map(loads => minutes.format(loads.count(each => each > capacity)))
    "{name} {capacity} {peaks.join(" -> ")} {times.join(" -> ")}"
  })
}

fn expected_early_starts(
  jobs: [SampleJob],
  order: SampleOrder,
  before: [Text],
  after: [Text],
  year: Int,
) -> List<Text> {
  var rows = List<Text>(), has_leaders = false
  for at in 0..jobs.size {
    for leader in order.leaders(at, jobs.size) {
      has_leaders = true
      wait = jobs[leader].length.minutes + order.gaps[at].minutes
      both = [before, after].map(schedules => {
        starts = model.starts(schedules[at], year, 0, model.year_length(year))
        model.follow(starts, schedules[leader], wait, year)
          .map(run => run.early)
          .filter(early => early > 0)
      })

      if both.all(early => early.is_empty()) { continue }
      most = both.map(early => minutes.format(early.max() else 0)).join(" -> ")
      rows.push("job{at} job{leader} {most} {both[0].size} -> {both[1].size}")
    }
  }

  if has_leaders { rows } else { ["there is no such section"] }
}

// Only the revised schedules and their shifts come from the program. search.tests judges those.
fn compare_with_model(
  jobs: [SampleJob],
  year: Int,
  top: Int,
  order: SampleOrder = SampleOrder {},
  overrun: Overrun = 0,
) {
  proposal = proposal_for(file_of(jobs, order), overrun, year)
  report = write(proposal, top, overrun)
  before = jobs.map(job => job.schedule.text())
  after = proposal.after.jobs.map(job => "{job.schedule}")

  var runs = 0, revised = List<Text>()
  for at, shift in proposal.shifts {
    count = model.starts(before[at], year, 0, model.year_length(year)).size
    runs += count
    if after[at] == before[at] and shift == 0 { continue }
    change = "{minutes.format(shift.abs())} {if shift < 0 { "earlier" } else { "later" }}"
    revised.push("job{at} {before[at]} {after[at]} {change} {count}")
  }

  totals = "{jobs.size.with_noun("job", "jobs")}, {runs.with_noun("run", "runs")}"
  ending = if overrun == 0 { "\n" } else { ", planned for {overrun}% overruns\n" }
  expect report.starts_with("{year}, in UTC: {totals}{ending}")
  expect rows_under("Worst pileups as scheduled", report)
    == expected_pileups(jobs, before, year, top)
  expect rows_under("Revised schedules", report) == revised
  expect rows_under("Resources", report) == expected_resources(jobs, before, after, year)
  expect rows_under("Jobs that start too early", report)
    == expected_early_starts(jobs, order, before, after, year)
  expect rows_under("Jobs that overlap themselves", report)
    == expected_self_overlaps(jobs, after, year)
  expect rows_under("Worst remaining pileups", report) == expected_pileups(jobs, after, year, top)
}

type Top = Int where 1 <= it <= 12

test "the report is the model's" (jobs: SampleJobs, year: SampleYear, top: Top) {
  set_time_limit(120s)
  compare_with_model(jobs, year.number, top)
}

test "the report on jobs that come after others is the model's" (
  jobs: SampleJobs,
  order: SampleOrder,
  year: SampleYear,
  top: Top,
) {
  set_time_limit(120s)
  compare_with_model(jobs, year.number, top, order)
}

test "whatever the overrun, the report's figures are the model's for the file's lengths" (
  jobs: SampleJobs,
  order: SampleOrder,
  year: SampleYear,
  overrun: Overrun,
) {
  set_time_limit(120s)
  compare_with_model(jobs, year.number, 10, order, overrun)
}

// Generated jobs are often too few, or run on too few days, to meet.
test "the report on a crowded year is the model's" {
  set_time_limit(120s)
  daily = samples.Sample {
    minutes: :first,
    hours: :first,
    days: :daily,
    months: :monthly,
    weekdays: :daily,
  }

  job = SampleJob { schedule: daily, length: :hour, db: 1, net: 2, move: :pinned }
  jobs = [
    job,
    SampleJob { ..job, schedule: samples.Sample { ..daily, minutes: :thirds }, move: :hour },
    SampleJob { ..job, schedule: samples.Sample { ..daily, weekdays: :friday }, move: :advance },
    SampleJob {
      ..job,
      schedule: samples.Sample { ..daily, days: :last, hours: :last },
      length: :long,
    },
    SampleJob {
      ..job,
      schedule: samples.Sample { ..daily, days: :tenths },
      db: 0,
      move: :slightly,
    },
  ]
  compare_with_model(jobs, 2028, each(3, 100))
}

// How jobs may be spread over many resources.
type Shape = unused | a_job_each | all_share_one_more | one_job_holds_all

fn wide_file(shape: Shape, count: Int) -> Text {
  names = List.filled_by(count, at => "r{at}")
  job = "0 23 * * fri takes=1h move=5m"
  jobs: List<Text> = match shape {
    :unused => []
    :a_job_each => names.map(name => "job {name} {job} uses={name}:2\n")
    :all_share_one_more => names.map(name => "job {name} {job} uses={name}:2,net\n")
    :one_job_holds_all => ["job all {job} uses={names.map(name => "{name}:2").join(",")}\n"]
  }

  "resource net 1\n" + names.map(name => "resource {name} 1\n").join("") + jobs.join("")
}

test "no step from the file to the report keeps a year of loads for every resource" {
  set_time_limit(120s)
  text = wide_file(each(Shape.all), 100)
  report = tasks.isolated(limits: tasks.Limits { memory: 350 << 20 }, () => {
    write(proposal_for(text), 10)
  })

  expect rows_under("Resources", report).size == 101
}
