// A move of several jobs at once, which is tried out before it's made.
import ./goals { Goal }
import ./plans { Plan }
import ./scores { Distance, Score }
import ./slides { Tally }

pub type Trial {
  pub readonly shifts: List<Int>,  // For all jobs.
  pub readonly moved: List<Size>,  // Those whose shifts aren't the plan's.
}

pub fn Trial.new(plan: Plan, take shifts: List<Int>) -> Trial {
  moved =
    List.filled_by(shifts.size, job => Size(job)).filter(job => shifts[job] != plan.shifts[job])
  Trial { shifts, moved }
}

pub fn Trial.move(edit self, plan: Plan, job: Size, shift: Int) {
  require shift != plan.shifts[job]

  if @shifts[job] == plan.shifts[job] { @moved.push(job) }
  @shifts[job] = shift
}

pub fn Trial.reset(edit self, plan: Plan) {
  for job in @moved { @shifts[job] = plan.shifts[job] }
  @moved.clear()
}

// Returns what it would add to the plan's score, apart from strain, or none if it breaks a link.
pub fn Trial.added_without_strain(self, plan: Plan) -> Score? {
  var added = Score {}
  for job in @moved {
    (was, shift) = (plan.shifts[job], @shifts[job])
    added.moved = added.moved.plus(Distance(shift).minus(Distance(was)))
    for link in plan.links[job] {
      other = link.other(job)
      is_counted = other < job and @shifts[other] != plan.shifts[other]
      if is_counted { continue }
      added.early += try link.early_with(job, shift, @shifts[other])
      added.early -= try link.early_with(job, was, plan.shifts[other])
    }
  }

  added
}

// Returns the jobs whose loads it would move, and where to. A frequent job's may stay as they are.
pub fn Trial.loads_moved(self, plan: Plan) -> List<(Size, Int)> {
  @moved.filter_map(job => {
    (from, to) =
      (plan.choices[job].for_loads(plan.shifts[job]), plan.choices[job].for_loads(@shifts[job]))
    if from == to or plan.jobs[job].uses.is_empty() { none } else { (job, to) }
  })
}

// Makes the move, which has to keep every promise.
pub fn Trial.make(self, edit plan: Plan) {
  for job in @moved { plan.lift(job, plan.spans(job)) }
  place_all(edit plan, @moved, @shifts)
}

// Makes the move if it betters the plan's score, unless the goal spares typical runs and the move
// would harm them. Returns whether it was made.
pub fn Trial.make_if_it_serves(self, edit plan: Plan, goal: Goal) -> Bool {
  if goal.spares_typical_runs and @harms_typical_runs(edit plan) { return false }
  @make_if_better(edit plan, goal)
}

// Makes the move if it betters the plan's score, and returns whether it did.
fn Trial.make_if_better(self, edit plan: Plan, goal: Goal) -> Bool {
  var added = @added_without_strain(plan) else panic("the move keeps every link")
  previous = copy plan.shifts
  loaded = @loads_moved(plan).map(((job, _)) => job)
  scale = plan.scale(loaded, goal)
  before = plan.lift_all(loaded, scale)
  place_all(edit plan, loaded, @shifts)
  after = plan.lift_all(loaded, scale)
  added.strain = after.minus(before)

  is_better = added.beats(Score {})
  place_all(edit plan, loaded, if is_better { @shifts } else { previous })
  if is_better { plan.shifts = @shifts }
  is_better
}

// Whether the year itself would have more minutes too early, or as many and more strain, at the
// file's lengths. A score can't tell, since it also charges for what a shift carries out of the
// year.
fn Trial.harms_typical_runs(self, edit plan: Plan) -> Bool {
  early = early_in_year(plan, @shifts) - early_in_year(plan, plan.shifts)
  if early != 0 { return early > 0 }

  var tally = Tally {}
  for job in @moved { plan.slide(job, plan.spans(job), @shifts[job], edit tally) }
  strain = plan.weigh(tally, plan.scale(@moved, :relieve))
  for job in @moved {
    plan.slide(job, plan.spans(job), plan.shifts[job], edit tally)
  }

  strain.sign() > 0
}

fn early_in_year(plan: Plan, shifts: [Int]) -> Int {
  var total = 0
  for job, links in plan.links {
    for link in links {
      if link.job != job { continue }
      total += link.early_in_year(shifts[job], shifts[link.leader])
        else panic("the shifts keep every link")
    }
  }

  total
}

fn place_all(edit plan: Plan, jobs: [Size], shifts: [Int]) {
  for job in jobs { plan.place(job, plan.spans(job), shifts[job]) }
}
