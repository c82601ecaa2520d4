// Linked jobs that are lifted together, to estimate which shifts could better their score. Both
// chains.stet and pushes.stet start from that.
//
// It works back from the last job to the first, to find the best that can follow from each shift of
// each. The estimates are never too high, and are exact for a plain chain. But they take no account
// of the jobs meeting each other.
import ./goals { Goal }
import ./links { Link, minutes_early }
import ./plans { Plan, Spans }
import ./scores { Distance, Place, Score, best_replies }
import ./strains { Scale }

pub data Member {
  job: Size,
  choices: List<Int>,
  outside: List<Frozen<Link>>,  // Its links to jobs that aren't in the lineup.
  settled: List<Frozen<Link>>,  // Those, and its links to the members that are placed before it.
  last_pusher: Size?,           // The position of the last of those members.
}

pub data Lineup {
  members: List<Member>,
  positions: Map<Size, Size>,  // By job.
  spans: Map<Size, Spans>,     // By job.
  scale: Scale,
}

// For a member's shift, the least that the later members add, and that with its own least score.
pub data Outlook { shift: Int, later: Score, bound: Score }

// Each job but the first has to be linked to one before it. No shift is considered that is more
// than `longest_step` from the present one.
pub fn Lineup.new(plan: Plan, jobs: [Size], goal: Goal, longest_step: Int? = none) -> Lineup {
  positions = Map.of_pairs(List.filled_by(jobs.size, at => (jobs[at], Size(at))))
  var members = List<Member>()
  for at, job in jobs {
    outside = plan.links[job].filter(link => not positions.has(link.other(job)))
    inward =
      plan.links[job].filter(link => positions.get(link.other(job)) is some(other) and other < at)
    last_pusher = inward.map(link => positions[link.other(job)]).max()
    choices = plan.choices[job].all.filter(
      shift => not (longest_step is some(step) and (shift - plan.shifts[job]).abs() > step)
    )
    members.push(Member { job, choices, outside, settled: outside + inward, last_pusher })
  }

  spans = Map.of(jobs, job => (job, plan.spans(job)))
  Lineup { members, positions, spans, scale: plan.scale(jobs, goal) }
}

// Lifts the members, and returns the score that they had.
pub fn Lineup.lift(self, edit plan: Plan) -> Score {
  var total = Score { strain: plan.lift_all(@members.map(member => member.job), @scale, @spans) }
  for member in @members {
    own = score_without_strain(plan, member.job, member.settled, plan.shifts[member.job])
      else panic("the present shifts keep every link")
    total = total.plus(own)
  }

  total
}

// Puts the lifted members back, each at its own one of the shifts.
pub fn Lineup.place(self, edit plan: Plan, shifts: [Int]) {
  for at, member in @members { plan.place(member.job, @spans[member.job], shifts[at]) }
}

// Scores a job's shift by these links, or returns none if it would break one.
fn score_without_strain(plan: Plan, job: Size, links: [Frozen<Link>], shift: Int) -> Score? {
  Score { early: try minutes_early(links, job, shift, plan.shifts), moved: Distance(shift) }
}

// Scores a lifted member at those of the shifts that keep these links and raise no peak. It leaves
// out any that can't beat `to_beat`, whatever their strain.
pub fn Lineup.places_for(
  self,
  plan: Plan,
  job: Size,
  links: [Frozen<Link>],
  shifts: [Int],
  to_beat: Score? = none,
) -> List<Place> {
  allowed = shifts.filter_map(shift => {
    score = try score_without_strain(plan, job, links, shift)
    if to_beat is some(limit) and not score.beats(limit) { none } else { Place { shift, score } }
  })

  if allowed.is_empty() { return [] }
  costs = plan.costs(job, @spans[job], allowed.map(place => place.shift), @scale)
  var places = List<Place>()
  for at, place in allowed {
    strain = costs.strains[at] else continue
    places.push(Place { shift: place.shift, score: Score { ..place.score, strain } })
  }

  places
}

// Returns each lifted member's shifts that might be part of beating `to_beat`, in order.
pub fn Lineup.outlooks(self, plan: Plan, to_beat: Score) -> List<List<Outlook>> {
  var all = List.filled_by(@members.size, _ => List<Outlook>())
  for at, member in reverse @members {
    var outlooks = @places_for(plan, member.job, member.outside, member.choices, to_beat)
      .map(place => Outlook { shift: place.shift, later: Score {}, bound: place.score })
    for link in plan.links[member.job] {
      next = @positions.get(link.other(member.job)) else continue
      if next < at { continue }

      // Where several members push one, only the last counts its score, so that it's counted once.
      is_last = @members[next].last_pusher == at
      places = all[next].map(each => Place {
        shift: each.shift,
        score: if is_last { each.bound } else { Score {} },
      })

      outlooks = with_replies(outlooks, link, member.job, places)
    }

    outlooks.retain(each => each.bound.beats(to_beat))
    all[at] = outlooks
  }

  all
}

// Adds the best reply over a link to each outlook, and drops those that have none.
fn with_replies(outlooks: [Outlook], link: Link, job: Size, places: [Place]) -> List<Outlook> {
  var kept = List<Outlook>()
  for at, best in best_replies(link, job, outlooks.map(each => each.shift), places) {
    reply = best else continue
    Outlook { shift, later, bound } = outlooks[at]
    kept.push(Outlook { shift, later: later.plus(reply), bound: bound.plus(reply) })
  }

  kept
}
