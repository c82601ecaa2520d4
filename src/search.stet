// Looks for small shifts that relieve the pileups. Each job in turn goes to the shift that adds the
// least strain, with the others where they are, until none wants to move.
import ./calendar { Calendar }
import ./jobs { Job, Workload }
import ./layout { Layout }
import ./links { Link }
import ./proposal { Proposal, Shift, farthest_shift }

// By this many rounds there's little left to gain.
const max_rounds = 20

// This many take under 300 MB. More resources make the search slower, and no larger.
const max_kept_usages = 64

// A job that has somewhere to go. `choices` are its shifts, in order, and include 0.
data Mover { index: Size, choices: List<Shift> }

pub fn propose(workload: Workload, calendar: Calendar) -> Proposal {
  claim identical(result.before, workload) and result.calendar == calendar

  Proposal.checked(workload, find_shifts(workload, calendar, max_kept_usages), calendar)
    else panic("the search broke a promise")
}

fn find_shifts(workload: Workload, calendar: Calendar, max_kept: Size) -> List<Int> {
  var movers = List<Mover>()
  for index, job in workload.jobs {
    choices = choices_for(job, calendar)
    if choices.size > 1 { movers.push(Mover { index, choices }) }
  }

  // The jobs with the least freedom go first, or others would take the only places they can reach.
  movers.sort_by(mover => (mover.choices.size, -workload.jobs[mover.index].length))

  var layout = Layout(workload, movers.map(mover => mover.index), calendar, max_kept)
  all_links = links.links_by_job(workload.jobs, workload.jobs.map(reach_of), calendar)
  var shifts = List.filled(workload.jobs.size, 0)
  for _ in 0..max_rounds {
    previous = copy shifts
    for mover in movers {
      job = workload.jobs[mover.index]
      held = held_by_links(mover, all_links[mover.index], shifts)
      shifts[mover.index] = move_to_best(edit layout, held, job, shifts[mover.index])
    }

    if shifts == previous { break }
  }

  shifts
}

// Returns the shifts that are allowed, can be written as a schedule and keep the number of runs. Of
// those that give the same schedule, only the smallest is kept.
fn choices_for(job: Job, calendar: Calendar) -> List<Shift> {
  :movable(earlier, later) = job.allowance else return [0]
  reach = reach_of(job)
  starts = job.schedule.starts(calendar, -reach, calendar.length + reach)
  var choices: List<Shift> = [0], seen = Set.of(["{job.schedule}"])
  for distance in 1..=reach {
    for shift in [distance, -distance] {
      if shift < -earlier or shift > later { continue }
      if runs_in_year(starts, shift, calendar) != runs_in_year(starts, 0, calendar) { continue }
      schedule = job.schedule.shifted(shift) else continue
      if seen.add("{schedule}") { choices.push(shift) }
    }
  }

  choices.sorted()
}

fn reach_of(job: Job) -> Size {
  :movable(earlier, later) = job.allowance else return 0
  min(max(earlier, later), farthest_shift)
}

// Keeps the choices that a job can take alone, and that add no minutes too early.
fn held_by_links(mover: Mover, own_links: [Frozen<Link>], shifts: [Int]) -> Mover {
  present = links.minutes_early(own_links, mover.index, shifts[mover.index], shifts)
    else panic("the present shifts keep every link")
  choices = mover.choices.filter(shift => {
    links.minutes_early(own_links, mover.index, shift, shifts) is some(early) and early <= present
  })

  Mover { ..mover, choices }
}

fn runs_in_year(starts: [Int], shift: Int, calendar: Calendar) -> Int {
  starts.partition_point(start => start + shift < calendar.length)
    - starts.partition_point(start => start + shift < 0)
}

// Moves a job's load from its present shift to its best one, and returns that.
fn move_to_best(edit layout: Layout, mover: Mover, job: Job, present: Int) -> Int {
  choices = mover.choices
  spans = layout.spans(job, choices)
  is_content = present == 0 and not job.uses.any((name, _) => {
    layout.with_usage(name, usage => usage.is_overloaded_during(spans, 0))
  })

  if is_content { return 0 }

  denominator = layout.denominator([mover.index])
  layout.lift(mover.index, spans, present)
  costs = layout.costs(job, spans, choices, denominator)

  // A tie goes to the smaller shift, which also brings a job back once the others have made room,
  // and then to the later one.
  best = costs.cheapest().map(at => choices[at]).min_by(shift => (shift.abs(), -shift))
    else panic("the present shift is under every ceiling")
  layout.place(mover.index, job, spans, best)
  best
}
