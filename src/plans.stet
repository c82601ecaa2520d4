// What the search has to work with, and where it has put each job so far.
import ./choices { Choices }
import ./costs { Costs }
import ./goals { Goal }
import ./jobs { Job, Overrun }
import ./layout { Layout }
import ./links { Link, minutes_early }
import ./slides { Tally }
import ./spans { Span }
import ./strains { Scale, Strain }

pub data Plan {
  jobs: List<Job>,  // As they were first scheduled.
  choices: List<Choices>,
  links: List<List<Frozen<Link>>>,
  shifts: List<Int>,
  // The first has the file's lengths, by which no peak may rise. `add_overrun` adds another. All of
  // them follow every move, and a goal says whose strain counts.
  layouts: List<Layout>,
}

// When a job's runs are going, in each of the layouts.
pub type Spans = List<List<Span>>

// From now on it also follows the loads of longer runs, which a goal that counts them needs.
pub fn Plan.add_overrun(edit self, overrun: Overrun) {
  longer = @layouts[0].split_off(overrun)
  @layouts.push(longer)
}

// Returns the minutes too early on a job's links.
pub fn Plan.present_early(self, job: Size) -> Int {
  minutes_early(@links[job], job, @shifts[job], @shifts)
    else panic("the present shifts keep every link")
}

// Whether no run is too early on any of these jobs' links.
pub fn Plan.are_cured(self, jobs: [Size]) -> Bool { jobs.all(job => @present_early(job) == 0) }

pub fn Plan.spans(self, job: Size) -> Spans {
  distinct = @choices[job].distinct
  @layouts.map(layout => layout.spans(@jobs[job], distinct[0], distinct[distinct.size - 1]))
}

// Whether a job is at its first schedule, and meets no overload there that counts.
pub fn Plan.is_content(self, job: Size, spans: Spans, goal: Goal) -> Bool {
  // Longer runs meet every overload that shorter ones do, so only the longest are asked.
  at = @layouts.find_last_where(layout => goal.counts(layout.lengths))
    else panic("the goal counts some strain")
  @shifts[job] == 0 and not @layouts[at].is_overloaded_during(@jobs[job], spans[at])
}

pub fn Plan.lift(edit self, job: Size, spans: Spans) {
  for at in 0..@layouts.size { @layouts[at].lift(job, spans[at]) }
}

// Lifts the jobs, from the last to the first, and returns the strain that they had added. It works
// out the spans of any that aren't in `known`, one job at a time, since they can be large.
pub fn Plan.lift_all(
  edit self,
  jobs: [Size],
  scale: Scale,
  known: Map<Size, Spans> = Map(),
) -> Strain {
  var total = Strain {}
  for _, job in reverse jobs {
    spans = known.get(job) else @spans(job)
    @lift(job, spans)
    [some(strain)] = @costs(job, spans, [@shifts[job]], scale).strains
      else panic("the present shifts raise no peak")
    total = total.plus(strain)
  }

  total
}

pub fn Plan.place(edit self, job: Size, spans: Spans, shift: Int) {
  for_loads = @choices[job].for_loads(shift)
  for at in 0..@layouts.size { @layouts[at].place(job, spans[at], for_loads) }
  @shifts[job] = shift
}

// Moves a job's loads to a shift, and counts what that does in `tally`. It leaves `shifts` alone.
pub fn Plan.slide(edit self, job: Size, spans: Spans, shift: Int, edit tally: Tally) {
  for_loads = @choices[job].for_loads(shift)
  for at in 0..@layouts.size {
    @layouts[at].slide(job, @jobs[job], spans[at], for_loads, edit tally)
  }
}

// Returns a scale on which these jobs' strains can be added to each other.
pub fn Plan.scale(self, jobs: [Size], goal: Goal) -> Scale {
  @layouts[0].scale(jobs.map(job => @jobs[job]), goal)
}

// Returns the strain that some slides have added within the year.
pub fn Plan.weigh(self, tally: Tally, scale: Scale) -> Strain {
  var total = Strain {}
  for layout in @layouts { total = total.plus(layout.weigh(tally, scale)) }
  total
}

// Returns what it would cost to put back a job that was lifted, at each of the shifts, in order.
pub fn Plan.costs(self, job: Size, spans: Spans, shifts: [Int], scale: Scale) -> Costs {
  @choices[job].once_per_schedule(shifts, distinct => {
    var total = Costs(distinct.size)
    for at, layout in @layouts {
      layout.add_costs(edit total, @jobs[job], spans[at], distinct, scale)
    }

    total
  })
}

// Returns those of the shifts at which a job that was lifted would cost the least.
pub fn Plan.cheapest(
  self,
  job: Size,
  spans: Spans,
  take shifts: List<Int>,
  goal: Goal,
) -> List<Int> {
  // Typical runs rule out most shifts, so it's quicker to ask about them alone first.
  parts: List<Goal> = if goal is :leave_room { [:relieve, :relieve_overruns] } else { [goal] }
  var left = shifts
  for part in parts {
    left = @costs(job, spans, left, @scale([job], part)).cheapest().map(at => left[at])
  }

  left
}
