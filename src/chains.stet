// Moves a group of linked jobs together, with all other jobs where they are.
//
// It lifts the whole group, and works back from the last job to the first, to estimate the best
// that can follow from each shift of each. Then it places the jobs in order, each at the shift with
// the best outlook. The estimates are never too high, and are exact for a plain chain. But they
// take no account of the group's jobs meeting each other, so a job's true score is found as it's
// placed.
import ./calendar { minutes_per_day }
import ./goals { Goal }
import ./links { Link, minutes_early }
import ./plans { Plan, Spans }
import ./scores { Distance, Place, Score, best_replies }
import ./strains { Scale }

data Member {
  job: Size,
  choices: List<Int>,
  outside: List<Frozen<Link>>,  // Its links to jobs that aren't in the group.
  settled: List<Frozen<Link>>,  // Those, and its links to the members that are placed before it.
  last_pusher: Size?,           // The position of the last of those members.
}

data Group {
  members: List<Member>,
  positions: Map<Size, Size>,
  spans: Map<Size, Spans>,
  scale: Scale,
}

// For a member's shift, the least that the later members add, and that with its own least score.
data Outlook { shift: Int, later: Score, bound: Score }

// Moves the jobs to better shifts if it finds any, and returns whether there can be none better.
// It tries one shift of the first job, and more while the `effort` lasts.
pub fn move_together(edit plan: Plan, jobs: [Size], goal: Goal, effort: Int) -> Bool {
  if goal is :cure and jobs.all(job => plan.present_early(job) == 0) { return true }

  // If all of them run every day, a step of more than a day would mostly repeat a shorter one.
  is_daily = jobs.all(job => plan.jobs[job].schedule.runs_every_day())
  group = Group(plan, jobs, goal, if is_daily { minutes_per_day } else { none })
  var best_shifts = jobs.map(job => plan.shifts[job]), best = lift_group(edit plan, group)
  outlooks = find_outlooks(plan, group, best)
  var leads = copy outlooks[0]
  leads.sort_with((a, b) => a.bound.beats(b.bound))
  per_try = group.members.sum(
    each => group.spans[each.job][0].size + each.choices.size + plan.jobs[each.job].length
  )
  for lead in leads.first_items(1 + effort / per_try) {
    if not lead.bound.beats(best) { break }
    best = try_lead(edit plan, group, lead, outlooks, best) else continue
    best_shifts = jobs.map(job => plan.shifts[job])
  }

  for at, member in group.members {
    plan.place(member.job, group.spans[member.job], best_shifts[at])
  }

  not leads.any(lead => lead.bound.beats(best))
}

// Some jobs' score, and each one's shifts that might be part of bettering it, in order.
pub data Prospects { present: Score, open: Map<Size, List<Int>> }

// Returns none if the jobs can't be placed better. Each but the first has to be linked to one
// before it.
pub fn prospects(edit plan: Plan, jobs: [Size], goal: Goal) -> Prospects? {
  if goal is :cure and jobs.all(job => plan.present_early(job) == 0) { return none }

  group = Group(plan, jobs, goal, none)
  present = lift_group(edit plan, group)
  outlooks = find_outlooks(plan, group, present)
  for member in group.members {
    plan.place(member.job, group.spans[member.job], plan.shifts[member.job])
  }

  if outlooks[0].is_empty() { return none }
  open = Map.of(jobs, job => (job, outlooks[group.positions[job]].map(each => each.shift)))
  Prospects { present, open }
}

fn Group.new(plan: Plan, jobs: [Size], goal: Goal, longest_step: Int?) -> Group {
  positions = Map.of_pairs(List.filled_by(jobs.size, at => (jobs[at], Size(at))))
  var members = List<Member>()
  for at, job in jobs {
    outside = plan.links[job].filter(link => not positions.has(link.other(job)))
    inward =
      plan.links[job].filter(link => positions.get(link.other(job)) is some(other) and other < at)
    last_pusher = inward.map(link => positions[link.other(job)]).max()
    choices = plan.choices[job].all.filter(
      shift => not (longest_step is some(step) and (shift - plan.shifts[job]).abs() > step)
    )
    members.push(Member { job, choices, outside, settled: outside + inward, last_pusher })
  }

  spans = Map.of(jobs, job => (job, plan.spans(job)))
  Group { members, positions, spans, scale: plan.scale(jobs, goal) }
}

// Returns the score that the group had.
fn lift_group(edit plan: Plan, group: Group) -> Score {
  jobs = group.members.map(member => member.job)
  var total = Score { strain: plan.lift_all(jobs, group.scale, group.spans) }
  for member in group.members {
    own = score_without_strain(plan, member.job, member.settled, plan.shifts[member.job])
      else panic("the present shifts keep every link")
    total = total.plus(own)
  }

  total
}

// Scores a job's shift by these links, or returns none if it would break one.
fn score_without_strain(plan: Plan, job: Size, links: [Frozen<Link>], shift: Int) -> Score? {
  Score { early: try minutes_early(links, job, shift, plan.shifts), moved: Distance(shift) }
}

// Scores a lifted member at those of the shifts that keep these links and raise no peak. It leaves
// out any that can't beat `to_beat`, whatever their strain.
fn places_for(
  plan: Plan,
  group: Group,
  member: Member,
  links: [Frozen<Link>],
  shifts: [Int],
  to_beat: Score?,
) -> List<Place> {
  allowed = shifts.filter_map(shift => {
    score = try score_without_strain(plan, member.job, links, shift)
    if to_beat is some(limit) and not score.beats(limit) { none } else { Place { shift, score } }
  })

  if allowed.is_empty() { return [] }
  costs =
    plan.costs(member.job, group.spans[member.job], allowed.map(place => place.shift), group.scale)
  var places = List<Place>()
  for at, place in allowed {
    strain = costs.strains[at] else continue
    places.push(Place { shift: place.shift, score: Score { ..place.score, strain } })
  }

  places
}

// Returns each member's shifts that might be part of beating `to_beat`, in order.
fn find_outlooks(plan: Plan, group: Group, to_beat: Score) -> List<List<Outlook>> {
  var all = List.filled_by(group.members.size, _ => List<Outlook>())
  for at, member in reverse group.members {
    var outlooks = places_for(plan, group, member, member.outside, member.choices, to_beat)
      .map(place => {
        Outlook { shift: place.shift, later: Score {}, bound: place.score }
      })

    for link in plan.links[member.job] {
      next = group.positions.get(link.other(member.job)) else continue
      if next < at { continue }

      // Where several members push one, only the last counts its score, so that it's counted once.
      is_last = group.members[next].last_pusher == at
      places = all[next].map(each => Place {
        shift: each.shift,
        score: if is_last { each.bound } else { Score {} },
      })

      outlooks = with_replies(outlooks, link, member.job, places)
    }

    outlooks.retain(each => each.bound.beats(to_beat))
    all[at] = outlooks
  }

  all
}

// Adds the best reply over a link to each outlook, and drops those that have none.
fn with_replies(outlooks: [Outlook], link: Link, job: Size, places: [Place]) -> List<Outlook> {
  var kept = List<Outlook>()
  for at, best in best_replies(link, job, outlooks.map(each => each.shift), places) {
    reply = best else continue
    Outlook { shift, later, bound } = outlooks[at]
    kept.push(Outlook { shift, later: later.plus(reply), bound: bound.plus(reply) })
  }

  kept
}

// Finds shifts for the others, given the first member's, and returns their score if it beats
// `to_beat`. It leaves the group lifted.
fn try_lead(
  edit plan: Plan,
  group: Group,
  lead: Outlook,
  outlooks: [List<Outlook>],
  to_beat: Score,
) -> Score? {
  var total = Score {}, placed = 0
  for at, member in group.members {
    place =
      best_place(plan, group, member, if at == 0 { [copy lead] } else { outlooks[at] }) else break
    total = total.plus(place.score)
    if not total.beats(to_beat) { break }
    plan.place(member.job, group.spans[member.job], place.shift)
    placed += 1
  }

  for member in group.members[..placed] { plan.lift(member.job, group.spans[member.job]) }
  if placed == group.members.size { total } else { none }
}

// Returns the place whose true score is best, together with what may follow from it.
fn best_place(plan: Plan, group: Group, member: Member, outlooks: [Outlook]) -> Place? {
  var best: (Place, Score)? = none
  for place in places_for(
    plan,
    group,
    member,
    member.settled,
    outlooks.map(each => each.shift),
    none,
  ) {
    outlook = outlooks[outlooks.partition_point(each => each.shift < place.shift)]
    total = place.score.plus(outlook.later)
    if best is none or best is some((_, least)) and total.beats(least) { best = (place, total) }
  }

  best.map(((place, _)) => place)
}
