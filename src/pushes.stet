// Tries each shift of each job in a family, together with the pushes that it needs.
//
// Moving a group can find what no one push would, but it goes by estimates, and a group may leave
// out some of the jobs that have to be pushed. This does neither, so it has the last word.
import ./goals { Goal }
import ./lineups { Lineup }
import ./plans { Plan, Spans }
import ./scores { Score }
import ./slides { Tally }
import ./strains { Scale }
import ./trials { Trial }

data Family {
  present: Score,              // Before any of them moves.
  open: Map<Size, List<Int>>,  // Each job's shifts that might be part of a gain, in order.
  spans: Map<Size, Spans>,
  scale: Scale,
}

// A job is pushed until no run is more too early than it is now, or than it was in the file.
type Standard = as_now | as_scheduled

data Push { mover: Size, shift: Int, standard: Standard }

// A push that lowers the score, by the strain within the year. It's still refused if it only pushes
// an overload out of the year.
data Gain { push: Push, added: Score }

// Whether any of a family's jobs moved in its turn.
pub type Outcome = moved | idle

// Each job in turn makes its best move, if any is a gain.
pub fn push_each(edit plan: Plan, jobs: [Size], goal: Goal) -> Outcome {
  family = survey(edit plan, jobs, goal) else return :idle
  var trial = Trial(plan, plan.shifts), outcome = Outcome.idle
  for mover in jobs {
    if make_best(edit plan, edit trial, family, mover) { outcome = :moved }
  }

  outcome
}

// Finds which shifts are worth trying, and leaves the jobs where they were. Returns none if they
// can't be placed better.
fn survey(edit plan: Plan, jobs: [Size], goal: Goal) -> Family? {
  if goal is :cure and plan.are_cured(jobs) { return none }

  lineup = Lineup(plan, jobs, goal)
  shifts = jobs.map(job => plan.shifts[job])
  present = lineup.lift(edit plan)
  outlooks = lineup.outlooks(plan, present)
  lineup.place(edit plan, shifts)
  if outlooks[0].is_empty() { return none }

  open = Map.of(jobs, job => (job, outlooks[lineup.positions[job]].map(each => each.shift)))
  Family { present, open, spans: lineup.spans, scale: lineup.scale }
}

// Makes the best of the mover's gains that isn't refused, and returns whether there was one.
fn make_best(edit plan: Plan, edit trial: Trial, family: Family, mover: Size) -> Bool {
  // Thousands of a frequent job's shifts may give the same loads, and only the best can be a gain.
  var tried = Set<List<(Size, Int)>>()
  for gain in find_gains(edit plan, edit trial, family, mover) {
    if set_up(edit trial, plan, family, gain.push)
        and tried.add(trial.loads_moved(plan).sorted())
        and trial.make_if_it_serves(edit plan, family.scale.goal) {
      return true
    }
  }

  false
}

// Returns the mover's gains, with the best first.
fn find_gains(edit plan: Plan, edit trial: Trial, family: Family, mover: Size) -> List<Gain> {
  later = family.open[mover].filter(shift => shift > plan.shifts[mover])
  earlier = family.open[mover].filter(shift => shift < plan.shifts[mover]).reversed()
  var gains = List<Gain>()
  for standard in Standard.all {
    // Undoing one cure can only pay if there's another to make.
    if standard is :as_scheduled and family.present.early == 0 { continue }
    for shifts in [later[..], earlier[..]] {
      pushes = shifts.map(shift => Push { mover, shift, standard })
      gains.append(try_in_turn(edit plan, edit trial, family, pushes))
    }
  }

  gains.sort_with((a, b) => a.added.beats(b.added))
  gains
}

// Each push has to go further than the last. That's mostly by a minute, so it's quick to slide the
// loads along from one to the next.
fn try_in_turn(edit plan: Plan, edit trial: Trial, family: Family, pushes: [Push]) -> List<Gain> {
  var gains = List<Gain>(), slid = List<Size>(), tally = Tally {}
  for push in pushes {
    if not set_up(edit trial, plan, family, push) { break }
    var added = trial.added_without_strain(plan) else continue
    if added.early > 0 or family.present.strain.is_zero() and not added.beats(Score {}) { continue }

    slid.retain(job => trial.shifts[job] == plan.shifts[job])
    slid.extend(trial.moved)
    for job in slid {
      plan.slide(job, family.spans[job], trial.shifts[job], edit tally)
    }

    if tally.breaches > 0 { continue }
    added.strain = plan.weigh(tally, family.scale)
    if added.beats(Score {}) { gains.push(Gain { push, added }) }
  }

  for job in slid {
    plan.slide(job, family.spans[job], plan.shifts[job], edit tally)
  }

  gains
}

// Has the trial move the mover, and each job that must go the same way, no further than it must.
// Returns false if one can't go far enough.
fn set_up(edit trial: Trial, plan: Plan, family: Family, push: Push) -> Bool {
  direction = (push.shift - plan.shifts[push.mover]).sign()
  trial.reset(plan)
  trial.move(plan, push.mover, push.shift)

  // The job that has gone furthest pushes first, so that few have to push twice.
  var waiting = Heap<(Int, Size)>()
  waiting.push(((push.shift - plan.shifts[push.mover]).abs(), push.mover), (a, b) => a.0 > b.0)
  while waiting.pop((a, b) => a.0 > b.0) is some((distance, job)) {
    shift = trial.shifts[job]
    if distance < (shift - plan.shifts[job]).abs() { continue }
    for link in plan.links[job] {
      other = link.other(job)
      from = trial.shifts[other]
      lag = if push.standard is :as_now {
        plan.shifts[link.job] - plan.shifts[link.leader]
      } else {
        0
      }

      if link.push_on_other(job, shift, from, lag) != direction { continue }
      open = family.open.get(other) else return false  // It can't move at all.
      at = if direction > 0 {
        open.partition_point(each => each <= from or link.push_on_other(job, shift, each, lag) > 0)
      } else {
        open.partition_point(each => each < from and link.push_on_other(job, shift, each, lag) >= 0)
          - 1
      }

      to = open.get(at) else return false
      trial.move(plan, other, to)
      waiting.push(((to - plan.shifts[other]).abs(), other), (a, b) => a.0 > b.0)
    }
  }

  true
}
