// What the command prints.
import unicode
import ./calendar { Calendar }
import ./jobs { Workload }
import ./load
import ./minutes
import ./pileups

// `top` is the most pileups to list.
pub fn write(workload: Workload, calendar: Calendar, top: Size) -> Text {
  runs = workload.jobs.sum(job => job.schedule.run_count(calendar))
  sections = [
    "{calendar.year}, in UTC: {counted(workload.jobs.size, "job")}, {counted(runs, "run")}\n",
    resources(workload, calendar),
    self_overlaps(workload, calendar),
    worst_pileups("Worst pileups", workload, calendar, top),
  ]

  sections.join("\n")
}

fn resources(workload: Workload, calendar: Calendar) -> Text {
  rows = workload.resources.map(resource => {
    loads = load.timeline(workload.jobs, resource.name, calendar)
    overloaded = minutes.format(loads.count(each => each > resource.capacity))
    row([resource.name, "{resource.capacity}", "{load.peak(loads)}", overloaded])
  })

  section("Resources", ["resource", "capacity", "peak", "overloaded for"], rows)
}

fn self_overlaps(workload: Workload, calendar: Calendar) -> Text {
  rows = workload.jobs.filter_map(job => {
    overlap = try job.self_overlap(calendar)
    (length, gap) = (minutes.format(job.length), minutes.format(overlap.shortest_gap))
    row([job.name, length, gap, "{overlap.times}", calendar.format(overlap.first)])
  })

  section("Jobs that overlap themselves", ["job", "takes", "shortest gap", "times", "first"], rows)
}

fn worst_pileups(title: Str, workload: Workload, calendar: Calendar, top: Size) -> Text {
  found = pileups.find(workload, calendar)
  rows = found.first_items(top).map(pileup => {
    row([
      pileup.resource.name,
      "{pileup.load} of {pileup.resource.capacity}",
      "{pileup.times}",
      minutes.format(pileup.minutes),
      calendar.format(pileup.first),
      pileup.job_names(workload.jobs, calendar).join(" "),
    ])
  })

  listed = section(title, ["resource", "load", "times", "in all", "first", "jobs"], rows)
  if found.size > top { "{listed}  and {found.size - top} more\n" } else { listed }
}

fn section(title: Str, headings: [Str], rows: [List<Text>]) -> Text {
  if rows.is_empty() { return "{title}: none\n" }
  table = unicode.format_table([row(headings)] + rows, [])
  "{title}:\n" + table.lines().map(line => "  {line}\n").join("")
}

fn row(cells: [Str]) -> List<Text> { cells.map(cell => "{cell}") }

fn counted(count: Int, noun: Str) -> Text { count.with_noun(noun, "{noun}s") }
