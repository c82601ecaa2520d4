// What the command prints.
import unicode
import ./calendar { Calendar }
import ./jobs { Workload }
import ./load
import ./minutes

pub fn write(workload: Workload, calendar: Calendar) -> Text {
  runs = workload.jobs.sum(job => job.schedule.run_count(calendar))
  sections = [
    "{calendar.year}, in UTC: {counted(workload.jobs.size, "job")}, {counted(runs, "run")}\n",
    resources(workload, calendar),
  ]

  sections.join("\n")
}

fn resources(workload: Workload, calendar: Calendar) -> Text {
  rows = workload.resources.map(resource => {
    loads = load.timeline(workload.jobs, resource.name, calendar)
    overloaded = minutes.format(loads.count(each => each > resource.capacity))
    row([resource.name, "{resource.capacity}", "{load.peak(loads)}", overloaded])
  })

  section("Resources", ["resource", "capacity", "peak", "overloaded for"], rows)
}

fn section(title: Str, headings: [Str], rows: [List<Text>]) -> Text {
  if rows.is_empty() { return "{title}: none\n" }
  table = unicode.format_table([row(headings)] + rows, [])
  "{title}:\n" + table.lines().map(line => "  {line}\n").join("")
}

fn row(cells: [Str]) -> List<Text> { cells.map(cell => "{cell}") }

fn counted(count: Int, noun: Str) -> Text { count.with_noun(noun, "{noun}s") }
