// What the command prints.
import unicode
import ./calendar { Calendar }
import ./jobs { Overrun, Resource, Workload }
import ./load
import ./minutes
import ./order
import ./pileups
import ./proposal { Proposal }

// `top` is the most pileups to list. The `overrun` that was planned for is named, and is in no
// figure.
pub fn write(proposal: Proposal, top: Int, overrun: Overrun = 0) -> Text {
  var sections: List<Text> = [
    summary(proposal, overrun),
    worst_pileups("Worst pileups as scheduled", proposal.before, proposal.calendar, top),
    revised_schedules(proposal),
    resources(proposal),
  ]

  if proposal.before.jobs.any(job => not job.leaders.is_empty()) {
    sections.push(early_starts(proposal))
  }

  sections.push(self_overlaps(proposal.after, proposal.calendar))
  sections.push(worst_pileups("Worst remaining pileups", proposal.after, proposal.calendar, top))
  sections.join("\n")
}

fn summary(proposal: Proposal, overrun: Overrun) -> Text {
  (jobs, year) = (proposal.before.jobs, proposal.calendar.year)
  var runs = 0, idle = List<List<Text>>()
  for job in jobs {
    count = job.schedule.run_count(proposal.calendar)
    runs += count
    if count == 0 { idle.push(row([job.name, "{job.schedule}"])) }
  }

  planned = if overrun > 0 { ", planned for {overrun}% overruns" } else { "" }
  line = "{year}, in UTC: {counted(jobs.size, "job")}, {counted(runs, "run")}{planned}\n"
  if idle.is_empty() { return line }
  "{line}\n" + section("Jobs whose dates don't exist in {year}", ["job", "schedule"], idle)
}

fn revised_schedules(proposal: Proposal) -> Text {
  var rows = List<List<Text>>()
  for at, shift in proposal.shifts {
    if shift == 0 { continue }
    (before, after) = (proposal.before.jobs[at], proposal.after.jobs[at])
    change = "{minutes.format(shift.abs())} {if shift > 0 { "later" } else { "earlier" }}"
    runs = after.schedule.run_count(proposal.calendar)
    rows.push(row([after.name, "{before.schedule}", "{after.schedule}", change, "{runs}"]))
  }

  section("Revised schedules", ["job", "was", "now", "shift", "runs"], rows)
}

fn resources(proposal: Proposal) -> Text {
  rows = proposal.before.resources.map(resource => {
    (old_peak, old_time) = peak_and_overload(resource, proposal.before, proposal.calendar)
    (new_peak, new_time) = peak_and_overload(resource, proposal.after, proposal.calendar)
    row([
      resource.name,
      "{resource.capacity}",
      "{old_peak} -> {new_peak}",
      "{old_time} -> {new_time}",
    ])
  })

  section("Resources", ["resource", "capacity", "peak", "overloaded for"], rows)
}

fn peak_and_overload(resource: Resource, workload: Workload, calendar: Calendar) -> (Int, Text) {
  loads = load.timeline(workload.jobs, resource.name, calendar)
  (load.peak(loads), minutes.format(loads.count(each => each > resource.capacity)))
}

fn early_starts(proposal: Proposal) -> Text {
  jobs = proposal.before.jobs
  rows = order.early_starts(jobs, proposal.after.jobs, proposal.calendar).map(early => {
    row([
      jobs[early.job].name,
      jobs[early.leader].name,
      "{minutes.format(early.before.most)} -> {minutes.format(early.after.most)}",
      "{early.before.times} -> {early.after.times}",
    ])
  })

  section("Jobs that start too early", ["job", "after", "by up to", "times"], rows)
}

fn self_overlaps(workload: Workload, calendar: Calendar) -> Text {
  rows = workload.jobs.filter_map(job => {
    overlap = try job.self_overlap(calendar)
    (length, gap) = (minutes.format(job.length), minutes.format(overlap.shortest_gap))
    row([job.name, length, gap, "{overlap.times}", calendar.format(overlap.first)])
  })

  section("Jobs that overlap themselves", ["job", "takes", "shortest gap", "times", "first"], rows)
}

fn worst_pileups(title: Str, workload: Workload, calendar: Calendar, top: Int) -> Text {
  found = pileups.worst(workload, calendar, top)
  rows = found.listed.map(pileup => {
    row([
      pileup.resource.name,
      "{pileup.load} of {pileup.resource.capacity}",
      "{pileup.times}",
      minutes.format(pileup.minutes),
      calendar.format(pileup.first),
      pileup.job_names(workload.jobs, calendar).join(" "),
    ])
  })

  listed = section(title, ["resource", "load", "times", "in all", "first", "jobs"], rows)
  if found.more > 0 { "{listed}  and {found.more} more\n" } else { listed }
}

fn section(title: Str, headings: [Str], rows: [List<Text>]) -> Text {
  if rows.is_empty() { return "{title}: none\n" }
  table = unicode.format_table([row(headings)] + rows, [])
  "{title}:\n" + table.lines().map(line => "  {line}\n").join("")
}

fn row(cells: [Str]) -> List<Text> { cells.map(cell => "{cell}") }

fn counted(count: Int, noun: Str) -> Text { count.with_noun(noun, "{noun}s") }
