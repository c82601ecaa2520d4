// A move of several jobs at once, which is tried out before it's made.
import ./chains { Goal }
import ./plans { Plan }
import ./scores { Score }

pub type Trial {
  pub readonly shifts: List<Int>,  // For all jobs.
  pub readonly moved: List<Size>,  // Those whose shifts aren't the plan's.
}

pub fn Trial.new(plan: Plan) -> Trial { Trial { shifts: plan.shifts, moved: [] } }

pub fn Trial.move(edit self, plan: Plan, job: Size, shift: Int) {
  require shift != plan.shifts[job]

  if @shifts[job] == plan.shifts[job] { @moved.push(job) }
  @shifts[job] = shift
}

pub fn Trial.reset(edit self, plan: Plan) {
  for job in @moved { @shifts[job] = plan.shifts[job] }
  @moved.clear()
}

// Returns what it would add to the plan's score, apart from strain, or none if it breaks a link.
pub fn Trial.change_without_strain(self, plan: Plan) -> Score? {
  var change = Score {}
  for job in @moved {
    (was, shift) = (plan.shifts[job], @shifts[job])
    change.moved += shift.abs() - was.abs()
    change.moved_earlier += max(-shift, 0) - max(-was, 0)
    for link in plan.links[job] {
      other = link.other(job)
      is_counted = other < job and @shifts[other] != plan.shifts[other]
      if is_counted { continue }
      change.early += try link.early_with(job, shift, @shifts[other])
      change.early -= try link.early_with(job, was, plan.shifts[other])
    }
  }

  change
}

// Makes the move if that betters the plan's score, and returns whether it did. The move has to keep
// every promise.
pub fn Trial.make_if_better(self, edit plan: Plan, goal: Goal) -> Bool {
  previous = copy plan.shifts
  before = chains.score_of(edit plan, @moved, goal)
  move_to(edit plan, @moved, @shifts)
  if chains.score_of(edit plan, @moved, goal).beats(before) { return true }
  move_to(edit plan, @moved, previous)
  false
}

fn move_to(edit plan: Plan, jobs: [Size], shifts: [Int]) {
  for job in jobs {
    spans = plan.spans(job)
    plan.lift(job, spans)
    plan.place(job, spans, shifts[job])
  }
}
