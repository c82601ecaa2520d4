// Wide pipelines of daily jobs, judged by a model of one morning that uses none of the search's
// code.
import ./jobs { Overrun }
import ./model
import ./proposing { proposal_for }

type Few = Int where 0 <= it <= 3
type Layer = Int where 0 <= it <= 2

table Freedom | option: Str | earlier: Int | later: Int {
  wide        | "move=12m"  | 12           | 12
  narrow      | "move=4m"   | 4            | 4
  delay       | "move=+9m"  | 0            | 9
  advance     | "move=-9m"  | 9            | 0
  pinned      | "pinned"    | 0            | 0
}

// `delay` is how late in its layer it starts. A long run may last into the next layer.
data Step { delay: Few, length: Few, db: Few, net: Few, freedom: Freedom }

// A hub comes before all of the middle layer, or after all of it.
data Hub { step: Step, is_output: Bool }

data Pipeline {
  hubs: [Hub; 3],
  middles: [Step; 2],  // The middle layer has seven jobs like each of these, which leave db alone.
  others: [(Step, Layer); 4],  // These aren't linked.
}

data Task { start: Int, length: Int, amounts: [Int; 2], freedom: Freedom, leaders: List<Int> }

const resources: [(Str, Int); 2] = [("db", 1), ("net", 3)]

fn Step.task(self, layer: Int, take leaders: List<Int>) -> Task {
  Task {
    start: 12 + 4 * layer + @delay,
    length: 5 - @length,
    amounts: [@db, @net],
    freedom: @freedom,
    leaders,
  }
}

fn Pipeline.tasks(self) -> List<Task> {
  inputs = @hubs.filter(hub => not hub.is_output).map(hub => hub.step.task(0, []))
  middles = List.filled_by(14, at => {
    Step { ..@middles[at % 2], db: 0 }.task(1, List.filled_by(inputs.size, input => input))
  })

  outputs = @hubs
    .filter(hub => hub.is_output)
    .map(hub => hub.step.task(2, List.filled_by(14, at => inputs.size + at)))
  inputs + middles + outputs + @others.map(((step, layer)) => step.task(layer, []))
}

fn proposed_shifts(tasks: [Task], overrun: Overrun = 0) -> List<Int> {
  var text = resources.map(((name, capacity)) => "resource {name} {capacity}\n").join("")
  for at, task in tasks {
    text.add("job j{at} {task.start} 9 * * * takes={task.length}m {task.freedom.option}")
    uses = [0, 1]
      .filter(each => task.amounts[each] > 0)
      .map(each => "{resources[each].0}:{task.amounts[each]}")
    leaders = task.leaders.map(leader => "j{leader}")
    if not uses.is_empty() { text.add(" uses={uses.join(",")}") }
    if not leaders.is_empty() { text.add(" after={leaders.join(",")}") }
    text.add("\n")
  }

  proposal_for(text, overrun).shifts
}

fn too_early(tasks: [Task], shifts: [Int], job: Int, leader: Int) -> Int {
  max(
    tasks[leader].start + shifts[leader] + tasks[leader].length - tasks[job].start - shifts[job],
    0,
  )
}

fn loads(tasks: [Task], shifts: [Int], resource: Int, overrun: Overrun = 0) -> List<Int> {
  var totals = List.filled(48, 0)
  for at, task in tasks {
    for minute in 0..model.longer(task.length, overrun) {
      totals[task.start + shifts[at] + minute] += task.amounts[resource]
    }
  }

  totals
}

// In ninths, since a capacity is 1 or 3.
fn strain(tasks: [Task], shifts: [Int], overrun: Overrun = 0) -> Int {
  var total = 0
  for at, (_, capacity) in resources {
    total += loads(tasks, shifts, at, overrun)
      .sum(load => (max(load - capacity, 0) * 3 / capacity).pow(2))
  }

  total
}

// Less is better, and each part only settles ties in those before it.
data Verdict { early: Int, strain: Int, overrun_strain: Int, moved: Int, moved_earlier: Int }

Verdict is Ordered

// Returns none if the shifts break a promise.
fn judge(tasks: [Task], shifts: [Int], overrun: Overrun) -> Verdict? {
  unmoved = List.filled(tasks.size, 0)
  var early = 0
  for at, task in tasks {
    if not (-task.freedom.earlier <= shifts[at] <= task.freedom.later) { return none }
    for leader in task.leaders {
      minutes = too_early(tasks, shifts, at, leader)
      if minutes > too_early(tasks, unmoved, at, leader) { return none }
      early += minutes
    }
  }

  for at in 0..resources.size {
    if (loads(tasks, shifts, at).max() else 0) > (loads(tasks, unmoved, at).max() else 0) {
      return none
    }
  }

  Verdict {
    early,
    strain: strain(tasks, shifts),
    overrun_strain: strain(tasks, shifts, overrun),
    moved: shifts.sum(shift => shift.abs()),
    moved_earlier: shifts.sum(shift => max(-shift, 0)),
  }
}

// Moves one job, and pushes others until none is more too early than it is with the `standard`
// shifts. A job's leaders are all above it, so one pass is enough.
fn pushed(tasks: [Task], present: [Int], mover: Int, shift: Int, standard: [Int]) -> List<Int> {
  var shifts = copy present
  shifts[mover] = shift
  is_later = shift > present[mover]
  for step in 0..tasks.size {
    job = if is_later { step } else { tasks.size - 1 - step }
    for leader in tasks[job].leaders {
      excess =
        max(too_early(tasks, shifts, job, leader) - too_early(tasks, standard, job, leader), 0)
      if is_later { shifts[job] += excess } else { shifts[leader] -= excess }
    }
  }

  shifts
}

fn expect_no_gain(tasks: [Task], shifts: [Int], overrun: Overrun = 0) {
  proposed = judge(tasks, shifts, overrun) else panic("the proposal breaks a promise")
  for standard in [shifts, List.filled(tasks.size, 0)[..]] {
    for mover, task in tasks {
      for shift in -task.freedom.earlier..=task.freedom.later {
        other = judge(tasks, pushed(tasks, shifts, mover, shift, standard), overrun) else continue
        expect proposed <= other
      }
    }
  }
}

test "no one move and its pushes would better a proposal" (pipeline: Pipeline) {
  set_time_limit(120s)
  tasks = pipeline.tasks()
  expect_no_gain(tasks, proposed_shifts(tasks))
}

test "with an overrun, neither one move nor the proposal without it would be better" (
  pipeline: Pipeline,
  overrun: Overrun,
) {
  set_time_limit(120s)
  tasks = pipeline.tasks()
  shifts = proposed_shifts(tasks, overrun)
  expect judge(tasks, shifts, overrun) is some(planned)
    and judge(tasks, proposed_shifts(tasks), overrun) is some(plain)
    and planned <= plain
  expect_no_gain(tasks, shifts, overrun)
}
