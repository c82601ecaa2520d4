// What the search has to work with, and where it has put each job so far.
import big { Integer }
import ./costs { Costs }
import ./jobs { Job }
import ./layout { Layout }
import ./links { Link, minutes_early }
import ./proposal { Reach }
import ./usage { Span }

// A job's shifts. Several may give the same schedule, and then only links can tell them apart. So
// loads are always worked out at the smallest of them, of which a frequent job has few.
pub data Choices {
  all: List<Int>,       // In order, and with 0 among them.
  distinct: List<Int>,  // The smallest for each schedule, in order.
  // For each shift from `-reach` to `reach`, the one of those with its schedule.
  smallest: List<i16>,
  reach: Reach,
}

fn Choices.for_loads(self, shift: Int) -> Int { @smallest[@reach + shift] }

pub data Plan {
  jobs: List<Job>,  // As they were first scheduled.
  choices: List<Choices>,
  links: List<List<Frozen<Link>>>,
  shifts: List<Int>,
  layout: Layout,
}

// Returns the minutes too early on a job's links.
pub fn Plan.present_early(self, job: Size) -> Int {
  minutes_early(@links[job], job, @shifts[job], @shifts)
    else panic("the present shifts keep every link")
}

pub fn Plan.spans(self, job: Size) -> List<Span> {
  distinct = @choices[job].distinct
  @layout.spans(@jobs[job], distinct[0], distinct[distinct.size - 1])
}

pub fn Plan.lift(edit self, job: Size, spans: [Span]) {
  @layout.lift(job, spans, @choices[job].for_loads(@shifts[job]))
}

pub fn Plan.place(edit self, job: Size, spans: [Span], shift: Int) {
  @layout.place(job, @jobs[job], spans, @choices[job].for_loads(shift))
  @shifts[job] = shift
}

// Returns what it would cost to put back a job that was lifted, at each of the shifts, in order.
pub fn Plan.costs(self, job: Size, spans: [Span], shifts: [Int], denominator: Integer) -> Costs {
  choices = @choices[job]
  if choices.all.size == choices.distinct.size {
    return @layout.costs(@jobs[job], spans, shifts, denominator)
  }

  for_loads = shifts.map(shift => choices.for_loads(shift))
  var distinct = for_loads.sorted()
  distinct.dedup()
  positions = for_loads.map(shift => distinct.partition_point(each => each < shift))
  @layout.costs(@jobs[job], spans, distinct, denominator).picked(positions)
}
