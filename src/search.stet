// Looks for small shifts that cure early starts, and then for ones that relieve the pileups. Each
// job in turn goes to the shift that adds the least strain, with the others where they are, and
// then each group of linked jobs does, until none wants to move. Last, each job tries every shift
// with the pushes that it needs.
//
// Those three kinds of move are made here, in chains.stet and in pushes.stet. They all work on a
// Plan, which keeps a Layout for each length of run, and that keeps a Usage for each resource. None
// of them is trusted: proposal.stet and harm.stet check the answer.
import ./calendar { Calendar }
import ./chains
import ./choices { Choices }
import ./goals { Goal }
import ./groups
import ./harm { is_as_good, is_no_worse }
import ./jobs { Overrun, Workload }
import ./layout { Layout }
import ./links
import ./plans { Plan }
import ./proposal { Proposal, all_moved }
import ./pushes
import ./scores { Distance }
import ./shifts { Leeway }
import ./trials { Trial }

// By this many rounds there's little left to gain.
const max_rounds = 20

// This many days' loads take under 300 MB. More make the search slower, and no larger.
const max_kept_days = 24_000

// Groups are slower to move than single jobs, so they wait until those have settled, or this long.
const rounds_per_group_move = 5

// The groups share this effort, so a small file is searched more closely than a large one. It's
// enough for about 600 tries with five daily jobs that may move two hours.
const effort_per_round = 2_000_000

// The jobs that can move, in the order that they're tried: alone, in groups and in families.
data Turns { movers: List<Size>, groups: List<List<Size>>, families: List<List<Size>> }

// Where the search without overruns ended, and its shifts from before it relieved any overload.
data PlainSearch { plan: Plan, turns: Turns, cured: List<Int> }

// The shifts without an overrun, and with it.
data Found { plain: List<Int>, planned: List<Int> }

// It leaves what room it can for every run to have this `overrun`, but never at a cost to runs of
// the file's lengths, which the proposal keeps.
pub fn propose(workload: Workload, calendar: Calendar, overrun: Overrun = 0) -> Proposal {
  claim identical(result.before, workload) and result.calendar == calendar

  found = find_shifts(workload, calendar, overrun, max_kept_days)
  planned =
    Proposal.checked(workload, found.planned, calendar) else panic("the search broke a promise")
  if found.planned == found.plain { return planned }

  plain = all_moved(workload.jobs, found.plain, calendar) else panic("the search broke a promise")
  if not is_as_good(planned.after.jobs, plain, workload.resources, calendar) {
    panic("leaving room made typical runs worse off")
  }

  planned
}

// Nobody who asks for a safety margin gets schedules that are worse on an ordinary night than those
// that they'd get by not asking.
pub proof fn typical_runs_come_first(workload: Workload, calendar: Calendar, overrun: Overrun) {
  claim if propose(workload, calendar, overrun) returns planned {
    if propose(workload, calendar) returns plain {
      is_no_worse(planned.after.jobs, plain.after.jobs, workload.resources, calendar)
    }
  }
}

fn find_shifts(workload: Workload, calendar: Calendar, overrun: Overrun, max_kept: Size) -> Found {
  claim result.plain == search_plainly(workload, calendar, max_kept).plan.shifts
  claim if overrun == 0 { result.planned == result.plain }

  var search = search_plainly(workload, calendar, max_kept)
  plain = copy search.plan.shifts
  if overrun > 0 {
    leave_room(edit search.plan, search.turns, search.cured, overrun)
  }

  Found { plain, planned: search.plan.shifts }
}

// It isn't told of any overrun, so that every percentage starts from the very same proposal.
fn search_plainly(workload: Workload, calendar: Calendar, max_kept: Size) -> PlainSearch {
  var (plan, turns) = prepare(workload, calendar, max_kept)
  improve(edit plan, turns, :cure)
  cured = copy plan.shifts
  improve(edit plan, turns, :relieve)
  PlainSearch { plan, turns, cured }
}

fn prepare(workload: Workload, calendar: Calendar, max_kept: Size) -> (Plan, Turns) {
  jobs = workload.jobs
  all_links = links.links_by_job(jobs, jobs.map(job => Leeway(job.allowance).reach()), calendar)
  choices =
    List.filled_by(jobs.size, at => Choices(jobs[at], not all_links[at].is_empty(), calendar))
  can_move = choices.map(each => each.all.size > 1)
  var movers = List.filled_by(jobs.size, at => Size(at)).filter(at => can_move[at])

  // The jobs with the least freedom go first, or others would take the only places they can reach.
  movers.sort_by(at => (choices[at].distinct.size, -jobs[at].length))

  turns = Turns {
    movers,
    groups: groups.find(all_links, can_move),
    families: groups.families(all_links, can_move),
  }

  plan = Plan {
    jobs,
    choices,
    links: all_links,
    shifts: List.filled(jobs.size, 0),
    layouts: [Layout(workload, movers, calendar, max_kept)],
  }

  (plan, turns)
}

fn improve(edit plan: Plan, turns: Turns, goal: Goal) {
  settle(edit plan, turns, goal)
  if not turns.groups.is_empty() { push_all(edit plan, turns, goal) }
}

// The plan comes with the shifts that are proposed without overruns. They only change by moves
// that serve `:leave_room`, and those never leave typical runs worse off.
fn leave_room(edit plan: Plan, turns: Turns, cured: [Int], overrun: Overrun) {
  plan.add_overrun(overrun)

  // Jobs that are back to back can seldom make room one at a time, so it also starts afresh.
  roomy = settled_from(edit plan, turns, cured, :relieve_overruns)
  for start in [copy plan.shifts, roomy] {
    found = settled_from(edit plan, turns, start, :leave_room)
    _ = Trial(plan, found).make_if_it_serves(edit plan, :leave_room)
  }

  push_all(edit plan, turns, :leave_room)
}

// Returns where the goal would take the jobs from `start`, and leaves them as they were.
fn settled_from(edit plan: Plan, turns: Turns, start: [Int], goal: Goal) -> List<Int> {
  present = copy plan.shifts
  Trial(plan, start).make(edit plan)
  settle(edit plan, turns, goal)
  found = copy plan.shifts
  Trial(plan, present).make(edit plan)
  found
}

fn settle(edit plan: Plan, turns: Turns, goal: Goal) {
  for round in 1..=max_rounds {
    previous = copy plan.shifts
    if goal is not :cure {
      for mover in turns.movers { move_to_best(edit plan, mover, goal) }
    }

    if plan.shifts != previous and round % rounds_per_group_move != 0 { continue }
    move_groups(edit plan, turns.groups, goal)
    if plan.shifts == previous { break }
  }
}

// Goes round the families until each has had a turn since the last move.
fn push_all(edit plan: Plan, turns: Turns, goal: Goal) {
  var idle = 0
  for _ in 1..=max_rounds {
    for family in turns.families {
      idle = if pushes.push_each(edit plan, family, goal) is :moved { 0 } else { idle + 1 }
      if idle == turns.families.size { return }
    }
  }
}

fn move_groups(edit plan: Plan, all_groups: [List<Size>], goal: Goal) {
  // For each job, a group of its own that can't be placed better. Nor can any part of that.
  var perfect = Map<Size, Size>()
  for at, group in all_groups {
    if perfect.get(group[0]) is some(whole) and group.all(job => perfect.get(job) == whole) {
      continue
    }

    effort = effort_per_round.ceil_div(all_groups.size)
    if chains.move_together(edit plan, group, goal, effort) is :perfect {
      for job in group { perfect[job] = at }
    }
  }
}

// Moves one job from its present shift to its best one that adds no minutes too early.
fn move_to_best(edit plan: Plan, mover: Size, goal: Goal) {
  present_early = plan.present_early(mover)
  choices = plan.choices[mover].all.filter(shift => {
    links.minutes_early(plan.links[mover], mover, shift, plan.shifts) is some(early)
      and early <= present_early
  })

  spans = plan.spans(mover)
  if plan.is_content(mover, spans, goal) { return }

  plan.lift(mover, spans)
  cheapest = plan.cheapest(mover, spans, choices, goal)

  // A tie goes by distance, which also brings a job back once the others have made room.
  best =
    cheapest.min_by(shift => Distance(shift)) else panic("the present shift is under every ceiling")
  plan.place(mover, spans, best)
}
