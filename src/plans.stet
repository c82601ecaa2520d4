// What the search has to work with, and where it has put each job so far.
import big { Integer }
import ./choices { Choices }
import ./costs { Costs, outranking }
import ./jobs { Job }
import ./layout { Layout, Slides }
import ./links { Link, minutes_early }
import ./spans { Span }

pub data Plan {
  jobs: List<Job>,  // As they were first scheduled.
  choices: List<Choices>,
  links: List<List<Frozen<Link>>>,
  shifts: List<Int>,
  layout: Layout,                  // With the file's lengths, by which no peak may rise.
  overrun_layout: Layout? = none,  // With the longer runs, once room is being left for them.
  aim: Aim = :typical,
}

// Whose strain counts. With `both`, that of the longer runs only settles ties.
pub type Aim = typical | overruns | both

// Returns the layout of the longer runs, if their strain counts.
fn Plan.counted_overruns(self, aim: Aim) -> read Layout? {
  if aim is :typical { none } else { @overrun_layout }
}

// When a job's runs are going, in each of the layouts.
pub data Spans { typical: List<Span>, overrun: List<Span> }

// Returns the minutes too early on a job's links.
pub fn Plan.present_early(self, job: Size) -> Int {
  minutes_early(@links[job], job, @shifts[job], @shifts)
    else panic("the present shifts keep every link")
}

pub fn Plan.spans(self, job: Size) -> Spans {
  distinct = @choices[job].distinct
  (earliest, latest) = (distinct[0], distinct[distinct.size - 1])
  Spans {
    typical: @layout.spans(@jobs[job], earliest, latest),
    overrun: @overrun_layout?.spans(@jobs[job], earliest, latest) else [],
  }
}

// Whether a job is at its first schedule, and meets no overload there that counts.
pub fn Plan.is_content(self, job: Size, spans: Spans) -> Bool {
  @shifts[job] == 0 and not match @counted_overruns(@aim) {
    some(layout) => layout.is_overloaded_during(@jobs[job], spans.overrun)
    none => @layout.is_overloaded_during(@jobs[job], spans.typical)
  }
}

pub fn Plan.lift(edit self, job: Size, spans: Spans) {
  @layout.lift(job, spans.typical)
  if edit @overrun_layout is some(layout) { layout.lift(job, spans.overrun) }
}

pub fn Plan.place(edit self, job: Size, spans: Spans, shift: Int) {
  for_loads = @choices[job].for_loads(shift)
  @layout.place(job, spans.typical, for_loads)
  if edit @overrun_layout is some(layout) { layout.place(job, spans.overrun, for_loads) }
  @shifts[job] = shift
}

// What some slides have done in each of the layouts.
pub data Change { typical: Slides = Slides {}, overrun: Slides = Slides {} }

// Moves a job's loads to a shift, to see what that changes. It leaves `shifts` alone.
pub fn Plan.slide(edit self, job: Size, spans: Spans, shift: Int, edit change: Change) {
  for_loads = @choices[job].for_loads(shift)
  @layout.slide(job, @jobs[job], spans.typical, for_loads, edit change.typical)
  if edit @overrun_layout is some(layout) {
    layout.slide(job, @jobs[job], spans.overrun, for_loads, edit change.overrun)
  }
}

// Returns the strain that the change adds within the year.
pub fn Plan.weigh(self, change: Change, denominator: Integer) -> Integer {
  typical = @layout.weigh(change.typical, typical_denominator(@aim, denominator))
  layout = @counted_overruns(@aim) else return typical
  typical.add(layout.weigh(change.overrun, denominator))
}

// Strain is multiplied by its denominator, so this sets how much that of typical runs counts.
fn typical_denominator(aim: Aim, denominator: Integer) -> Integer {
  match aim {
    :typical => denominator
    :overruns => Integer.from_int(0)
    :both => outranking(denominator)
  }
}

// Returns a denominator with which these jobs' costs can be added to each other.
pub fn Plan.denominator(self, jobs: [Size]) -> Integer {
  @layout.denominator(jobs.map(job => @jobs[job]))
}

// Returns what it would cost to put back a job that was lifted, at each of the shifts, in order.
pub fn Plan.costs(self, job: Size, spans: Spans, shifts: [Int], denominator: Integer) -> Costs {
  @costs_for(@aim, job, spans, shifts, denominator)
}

// Returns those of the shifts at which it costs the least.
pub fn Plan.cheapest(self, job: Size, spans: Spans, take shifts: List<Int>) -> List<Int> {
  // Typical runs rule out most shifts, so it's quicker to ask about them alone first.
  aims: List<Aim> = if @aim is :both { [:typical, :overruns] } else { [@aim] }
  var left = shifts
  for aim in aims {
    left = @costs_for(aim, job, spans, left, @denominator([job])).cheapest().map(at => left[at])
  }

  left
}

fn Plan.costs_for(
  self,
  aim: Aim,
  job: Size,
  spans: Spans,
  shifts: [Int],
  denominator: Integer,
) -> Costs {
  @choices[job].once_per_schedule(shifts, distinct => {
    var total =
      @layout.costs(@jobs[job], spans.typical, distinct, typical_denominator(aim, denominator))
    if @counted_overruns(aim) is some(layout) {
      total.add_all(layout.costs(@jobs[job], spans.overrun, distinct, denominator))
    }

    total
  })
}
