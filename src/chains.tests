import ./jobs { Overrun }
import ./model
import ./proposing { proposal_for, shifts_for }

// Together, these make a job that can only get clear an hour later.
const first = "0 1 * * * takes=30m uses=db move=+2h"
const in_its_way = "0 1 * * * takes=1h uses=db pinned"

test "an early start is cured by the least moving, and by moving later if that's as good" {
  (leader, job) = ("0 1 * * * takes=30m", "0 1 * * * takes=30m after=a")
  expect shifts_for(["{leader} move=1h", "{job} move=1h"]) == [0, 30]
  expect shifts_for(["{leader} move=1h", "{job} move=10m"]) == [-20, 10]
  expect shifts_for(["{leader} move=5m", "{job} move=10m"]) == [-5, 10]
  expect shifts_for(["{leader} move=1h", "{job} move=1h", "30 1 * * * takes=5m move=1h after=b"])
    == [-30, 0, 0]
}

test "a cure pushes a chain that is all at midnight apart" {
  job = "0 0 * * * takes=30m uses=db move=+3h"
  expect shifts_for([job, "{job} after=a", "{job} after=b gap=5m", "{job} after=c"])
    == [0, 30, 65, 95]
}

test "a cure may take more than a day" {
  job = "0 0 * * * takes=20h move=+7d"
  expect shifts_for([job, "{job} after=a", "{job} after=b", "{job} after=c"])
    == [0, 1200, 2400, 3600]
}

test "a cure raises no peak, and passes a busy time if it can" {
  leader = "0 0 * * * takes=1h pinned"
  job = "0 0 * * * takes=30m uses=db after=a"
  expect shifts_for([leader, "{job} move=+1h", in_its_way]) == [0, 30, 0]
  expect shifts_for([leader, "{job} move=+3h", in_its_way]) == [0, 120, 0]
}

test "a job that is cured doesn't lose its place to one that only wants relief" {
  expect shifts_for([
    "0 1 * * * takes=1h uses=db pinned",
    "0 1 * * * takes=1h uses=disk move=+1h after=a",
    "0 3 * * * takes=1h uses=db pinned",
    "0 3 * * * takes=30m uses=db,disk move=-30m",
  ]) == [0, 60, 0, 0]
}

test "a push stops at an allowance or a pinned job" {
  next = "30 1 * * * takes=10m after=a"
  expect shifts_for([first, "{next} move=40m", in_its_way]) == [40, 40, 0]
  expect shifts_for([first, "{next} move=2h", "30 2 * * * takes=5m pinned after=b", in_its_way])
    == [50, 50, 0, 0]
}

test "a job that is pushed goes on past a peak that it would raise" {
  expect shifts_for([
    "0 1 * * * takes=30m uses=db move=+1h",
    "30 1 * * * takes=30m uses=disk move=2h after=a",
    "0 2 * * * takes=1h uses=disk pinned",
    in_its_way,
  ]) == [60, 90, 0, 0]
}

test "a push goes through both sides of a diamond, as far as the tighter allows" {
  sides = ["30 1 * * * takes=10m move=2h after=a", "30 1 * * * takes=30m move=2h after=a"]
  last = "10 2 * * * takes=5m after=b,c,a"
  expect shifts_for([first, sides[0], sides[1], "{last} move=2h", in_its_way])
    == [60, 60, 60, 50, 0]
  expect shifts_for([first, sides[1], sides[0], "{last} move=25m", in_its_way])
    == [35, 35, 35, 25, 0]
}

test "jobs that are pushed together keep out of each other's way" {
  expect shifts_for([
    first,
    "0 2 * * * takes=30m uses=disk move=+1h after=a",
    "30 1 * * * takes=30m uses=disk move=+1h after=a",
    in_its_way,
  ]) == [60, 60, 60, 0]
}

test "a job pushes all of its leaders earlier" {
  expect shifts_for([
    "0 0 * * * takes=1h move=1h",
    "0 0 * * * takes=45m move=1h",
    "0 1 * * * takes=30m uses=db move=-1h after=a,b",
    in_its_way,
  ]) == [-30, -15, -30, 0]
}

test "a weekly job is pushed by a daily one, and pushes one to another day" {
  expect shifts_for([first, "45 1 * * sun takes=5m move=1h after=a", in_its_way]) == [60, 45, 0]
  expect shifts_for([
    "0 0 * * mon takes=1d uses=db move=+2d",
    "0 12 * * tue takes=5m move=2d after=a",
    "0 0 * * mon takes=1d uses=db pinned",
  ]) == [1440, 720, 0]
}

test "a frequent job takes the shift that keeps its order, though a smaller one reads the same" {
  expect shifts_for(["0 * * * * takes=40m pinned", "0 * * * * takes=5m move=1h after=a"]) == [0, 40]
  expect shifts_for([first, "30 * * * * takes=5m move=2h after=a", in_its_way]) == [60, 60, 0]
}

test "a chain isn't moved just to push an early start out of the year" {
  // These can only move in step. Ten minutes later, an early run of December 31 would be in
  // January.
  expect shifts_for([
    "0,11 23 * * fri takes=1h move=+20m",
    "10,50 * * * * takes=5m move=+20m after=a",
  ]) == [0, 0]
}

test "a cure doesn't change a number of runs" {
  // 2027 has 53 Fridays, and 52 Saturdays.
  expect shifts_for(["0 23 * * fri takes=2h pinned", "0 23 * * fri takes=5m move=+2h after=a"])
    == [0, 59]
}

test "a long chain moves as one" {
  var text = "resource db 1\njob billing {in_its_way}\njob j0 {first}\n"
  for at in 1..30 {
    text.add("job j{at} {29 + at} 1 * * * takes=1m move=1h after=j{at - 1}\n")
  }

  expect proposal_for(text).shifts[1..] == [60; 30]
}

type Few = Int where 0 <= it <= 3

// A daily job of a plain chain, which starts `delay` minutes after its leader.
data Step { delay: Few, length: Few, earlier: Few, later: Few, is_loaded: Bool }

// Returns one day's minutes too early, strain, strain with the overrun, minutes moved and minutes
// moved earlier, or none if the shifts break a promise. Each job has a resource of its own, with
// `busy` as its other load.
fn judge(
  steps: [Step],
  busy: [[Few; 12]],
  shifts: [Int],
  overrun: Overrun,
) -> (Int, Int, Int, Int, Int)? {
  var early = 0, strain = 0, overrun_strain = 0, start = 3
  for at, step in steps {
    if at > 0 {
      start += step.delay
      shortfall = steps[at - 1].length + 1 - step.delay
      now = max(shortfall - shifts[at] + shifts[at - 1], 0)
      if now > max(shortfall, 0) { return none }
      early += now
    }

    if not step.is_loaded { continue }
    loads = [0, shifts[at]].map(shift => List.filled_by(24, minute => {
      busy[at][minute % 12] + Int(0 <= minute - start - shift <= step.length)
    }))

    if (loads[1].max() else 0) > (loads[0].max() else 0) { return none }
    var planned = List.filled(40, 0)
    for minute in 0..model.longer(step.length + 1, overrun) {
      planned[start + shifts[at] + minute] += 1
    }

    for other in 0..24 {
      for minute in 0..model.longer(1, overrun) { planned[other + minute] += busy[at][other % 12] }
    }

    strain += loads[1].sum(load => max(load - 1, 0).pow(2))
    overrun_strain += planned.sum(load => max(load - 1, 0).pow(2))
  }

  (
    early,
    strain,
    overrun_strain,
    shifts.sum(shift => shift.abs()),
    shifts.sum(shift => max(-shift, 0)),
  )
}

fn range_of(step: Step) -> List<Int> {
  earlier = if step.earlier > 0 and step.later > 0 { step.later } else { step.earlier }
  List.filled_by(earlier + step.later + 1, at => at - earlier)
}

test "a plain chain takes the best of all its arrangements" (
  steps: [Step; 4],
  busy: [[Few; 12]; 4],
) {
  set_time_limit(120s)
  compare_with_all_arrangements(steps, busy, 0)
}

test "a plain chain takes the best of all its arrangements for an overrun" (
  steps: [Step; 4],
  busy: [[Few; 12]; 4],
  overrun: Overrun,
) {
  set_time_limit(120s)
  compare_with_all_arrangements(steps, busy, overrun)
}

fn compare_with_all_arrangements(steps: [Step], busy: [[Few; 12]], overrun: Overrun) {
  var text = "", others = "", start = 3, arrangements: List<List<Int>> = [[]]
  for at, step in steps {
    if at > 0 { start += step.delay }
    range = range_of(step)
    move = if step.later == 0 {
      "-{step.earlier}"
    } else if step.earlier == 0 {
      "+{step.later}"
    } else {
      "{step.later}"
    }

    text.add("resource r{at} 1\njob j{at} {start} 9 * * * takes={step.length + 1}m move={move}m")
    if step.is_loaded { text.add(" uses=r{at}") }
    text.add(if at > 0 { " after=j{at - 1}\n" } else { "\n" })
    for minute, load in busy[at] {
      if load == 0 { continue }
      others.add(
        "job x{at}_{minute} {minute},{minute + 12} 9 * * * takes=1m pinned uses=r{at}:{load}\n"
      )
    }

    arrangements = arrangements.flat_map(some_shifts => range.map(shift => some_shifts + [shift]))
  }

  shifts = proposal_for(text + others, overrun).shifts
  expect judge(steps, busy, shifts[..4], overrun)
    == arrangements.filter_map(each => judge(steps, busy, each, overrun)).min()
}
