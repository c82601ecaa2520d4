// What the search has to work with, and where it has put each job so far.
import ./choices { Choices }
import ./costs { Costs }
import ./goals { Goal }
import ./jobs { Job }
import ./layout { Layout, Slides }
import ./links { Link, minutes_early }
import ./spans { Span }
import ./strains { Scale, Strain }

pub data Plan {
  jobs: List<Job>,  // As they were first scheduled.
  choices: List<Choices>,
  links: List<List<Frozen<Link>>>,
  shifts: List<Int>,
  layout: Layout,                  // With the file's lengths, by which no peak may rise.
  overrun_layout: Layout? = none,  // With the longer runs, once room is being left for them.
}

// Returns the layout of the longer runs, if their strain counts.
fn Plan.counted_overruns(self, goal: Goal) -> read Layout? {
  if goal.counts(:overrun) { @overrun_layout } else { none }
}

// When a job's runs are going, in each of the layouts.
pub data Spans { typical: List<Span>, overrun: List<Span> }

// Returns the minutes too early on a job's links.
pub fn Plan.present_early(self, job: Size) -> Int {
  minutes_early(@links[job], job, @shifts[job], @shifts)
    else panic("the present shifts keep every link")
}

pub fn Plan.spans(self, job: Size) -> Spans {
  distinct = @choices[job].distinct
  (earliest, latest) = (distinct[0], distinct[distinct.size - 1])
  Spans {
    typical: @layout.spans(@jobs[job], earliest, latest),
    overrun: @overrun_layout?.spans(@jobs[job], earliest, latest) else [],
  }
}

// Whether a job is at its first schedule, and meets no overload there that counts.
pub fn Plan.is_content(self, job: Size, spans: Spans, goal: Goal) -> Bool {
  @shifts[job] == 0 and not match @counted_overruns(goal) {
    some(layout) => layout.is_overloaded_during(@jobs[job], spans.overrun)
    none => @layout.is_overloaded_during(@jobs[job], spans.typical)
  }
}

pub fn Plan.lift(edit self, job: Size, spans: Spans) {
  @layout.lift(job, spans.typical)
  if edit @overrun_layout is some(layout) { layout.lift(job, spans.overrun) }
}

pub fn Plan.place(edit self, job: Size, spans: Spans, shift: Int) {
  for_loads = @choices[job].for_loads(shift)
  @layout.place(job, spans.typical, for_loads)
  if edit @overrun_layout is some(layout) { layout.place(job, spans.overrun, for_loads) }
  @shifts[job] = shift
}

// What some slides have done in each of the layouts.
pub data Change { typical: Slides = Slides {}, overrun: Slides = Slides {} }

// Moves a job's loads to a shift, to see what that changes. It leaves `shifts` alone.
pub fn Plan.slide(edit self, job: Size, spans: Spans, shift: Int, edit change: Change) {
  for_loads = @choices[job].for_loads(shift)
  @layout.slide(job, @jobs[job], spans.typical, for_loads, edit change.typical)
  if edit @overrun_layout is some(layout) {
    layout.slide(job, @jobs[job], spans.overrun, for_loads, edit change.overrun)
  }
}

// Returns the strain that the change adds within the year.
pub fn Plan.weigh(self, change: Change, scale: Scale) -> Strain {
  var total = Strain {}
  @layout.add_strain(edit total, change.typical, scale)
  if @overrun_layout is some(layout) { layout.add_strain(edit total, change.overrun, scale) }
  total
}

// Returns a scale on which these jobs' costs can be added to each other.
pub fn Plan.scale(self, jobs: [Size], goal: Goal) -> Scale {
  @layout.scale(jobs.map(job => @jobs[job]), goal)
}

// Returns what it would cost to put back a job that was lifted, at each of the shifts, in order.
pub fn Plan.costs(self, job: Size, spans: Spans, shifts: [Int], scale: Scale) -> Costs {
  @choices[job].once_per_schedule(shifts, distinct => {
    var total = Costs(distinct.size)
    @layout.add_costs(edit total, @jobs[job], spans.typical, distinct, scale)
    if @counted_overruns(scale.goal) is some(layout) {
      layout.add_costs(edit total, @jobs[job], spans.overrun, distinct, scale)
    }

    total
  })
}

// Returns those of the shifts at which a job that was lifted would cost the least.
pub fn Plan.cheapest(
  self,
  job: Size,
  spans: Spans,
  take shifts: List<Int>,
  goal: Goal,
) -> List<Int> {
  // Typical runs rule out most shifts, so it's quicker to ask about them alone first.
  parts: List<Goal> = if goal is :leave_room { [:relieve, :relieve_overruns] } else { [goal] }
  var left = shifts
  for part in parts {
    left = @costs(job, spans, left, @scale([job], part)).cheapest().map(at => left[at])
  }

  left
}
