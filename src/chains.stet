// Moves a group of linked jobs together, with all other jobs where they are.
//
// It lifts the whole group as a lineup, and places the jobs in order, each at the shift with the
// best outlook. An outlook is only an estimate, so a job's true score is found as it's placed.
import ./calendar { minutes_per_day }
import ./goals { Goal }
import ./lineups { Lineup, Member, Outlook }
import ./plans { Plan }
import ./scores { Place, Score }

// How a group is left, whether or not it moved: `perfect` if no shifts could place it better.
pub type Standing = perfect | maybe_improvable

// Moves the jobs to better shifts if it finds any. It tries one shift of the first job, and more
// while the `effort` lasts.
pub fn move_together(edit plan: Plan, jobs: [Size], goal: Goal, effort: Int) -> Standing {
  if goal is :cure and plan.are_cured(jobs) { return :perfect }

  // If all of them run every day, a step of more than a day would mostly repeat a shorter one.
  is_daily = jobs.all(job => plan.jobs[job].schedule.runs_every_day())
  lineup = Lineup(plan, jobs, goal, if is_daily { minutes_per_day } else { none })
  var best_shifts = jobs.map(job => plan.shifts[job]), best = lineup.lift(edit plan)
  outlooks = lineup.outlooks(plan, best)
  var leads = copy outlooks[0]
  leads.sort_with((a, b) => a.bound.beats(b.bound))
  per_try = lineup.members.sum(
    each => lineup.spans[each.job][0].size + each.choices.size + plan.jobs[each.job].length
  )
  for lead in leads.first_items(1 + effort / per_try) {
    if not lead.bound.beats(best) { break }
    best = try_lead(edit plan, lineup, lead, outlooks, best) else continue
    best_shifts = jobs.map(job => plan.shifts[job])
  }

  lineup.place(edit plan, best_shifts)
  if leads.any(lead => lead.bound.beats(best)) { :maybe_improvable } else { :perfect }
}

// Finds shifts for the others, given the first member's, and returns their score if it beats
// `to_beat`. It leaves the lineup lifted.
fn try_lead(
  edit plan: Plan,
  lineup: Lineup,
  lead: Outlook,
  outlooks: [List<Outlook>],
  to_beat: Score,
) -> Score? {
  var total = Score {}, placed = 0
  for at, member in lineup.members {
    place =
      best_place(plan, lineup, member, if at == 0 { [copy lead] } else { outlooks[at] }) else break
    total = total.plus(place.score)
    if not total.beats(to_beat) { break }
    plan.place(member.job, lineup.spans[member.job], place.shift)
    placed += 1
  }

  for member in lineup.members[..placed] { plan.lift(member.job, lineup.spans[member.job]) }
  if placed == lineup.members.size { total } else { none }
}

// Returns the place whose true score is best, together with what may follow from it.
fn best_place(plan: Plan, lineup: Lineup, member: Member, outlooks: [Outlook]) -> Place? {
  shifts = outlooks.map(each => each.shift)
  var best: (Place, Score)? = none
  for place in lineup.places_for(plan, member.job, member.settled, shifts) {
    outlook = outlooks[outlooks.partition_point(each => each.shift < place.shift)]
    total = place.score.plus(outlook.later)
    if best is none or best is some((_, least)) and total.beats(least) { best = (place, total) }
  }

  best.map(((place, _)) => place)
}
