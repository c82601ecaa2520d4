// Where the search has put each job so far, and the usage of each resource that follows from that.
//
// A Usage takes over 4 MB if no two of its days are alike, so there may not be room for all. Those
// of a job that is lifted are kept, since it's about to be weighed. Any other is worked out again.
import big { Integer }
import random
import ./calendar { Calendar }
import ./costs { Costs }
import ./folded { Folded, kinds_of_days }
import ./goals { Goal, Lengths }
import ./jobs { Job, Overrun, Workload, with_overrun }
import ./load
import ./prices { price_shifts }
import ./shifts { Shift, farthest_shift }
import ./slides { Tally, slide }
import ./spans { Span, spans_of }
import ./strains { Scale, Strain, weight_of }
import ./usage { Limits, Usage }

pub type Layout {
  pub readonly calendar: Calendar,
  pub readonly lengths: Lengths,
  overrun: Overrun,
  jobs: List<Job>,     // As they were first scheduled, with the overrun in their lengths.
  shifts: List<Int?>,  // There's none for a job that is lifted.
  limits: Map<Text, Limits> = Map(),
  kinds: Map<Text, List<Size>> = Map(),  // The kind of each day, for each resource.
  kept: Map<Text, Usage> = Map(),
  kept_days: Int = 0,
  max_kept_days: Size,  // How many days' loads there's room to keep.
  rng: random.Rng = random.new(0),
}

// Only the resources of the jobs in `moving` can be asked about.
pub fn Layout.new(
  workload: Workload,
  moving: [Size],
  calendar: Calendar,
  max_kept_days: Size,
) -> Layout {
  needed = Set.of(moving.flat_map(index => workload.jobs[index].uses.keys()))
  var layout = Layout {
    calendar,
    lengths: :typical,
    overrun: 0,
    jobs: workload.jobs,
    shifts: List.filled(workload.jobs.size, some(0)),
    max_kept_days,
  }

  for resource in workload.resources {
    if not needed.has(resource.name) { continue }
    loads = layout.loads(resource.name)
    layout.add(resource.name, Limits(resource.capacity, loads, farthest_shift), loads)
  }

  layout
}

// Returns the same layout with longer runs, and gives it half of the room. Its loads have no
// ceilings, since the promise about peaks is for the file's lengths.
pub fn Layout.split_off(edit self, overrun: Overrun) -> Layout {
  require @lengths is :typical

  @max_kept_days /= 2
  @make_room()
  var longer = Layout {
    calendar: @calendar,
    lengths: :overrun,
    overrun,
    jobs: @jobs.map(job => Job { ..job, length: with_overrun(job.length, overrun) }),
    shifts: @shifts,
    max_kept_days: @max_kept_days,
  }

  for name, limits in @limits {
    longer.add(name, Limits.without_ceilings(limits.capacity), longer.loads(name))
  }

  longer
}

fn Layout.add(edit self, resource: Str, limits: Limits, loads: [Int]) {
  @limits[resource] = limits
  @kinds[resource] = kinds_of_days(@jobs, resource, @calendar)
  @keep(resource, @usage_of(resource, loads))
}

fn Layout.loads(self, resource: Str) -> List<Int> {
  var users = List<Job>()
  for at, job in @jobs {
    if job.uses.has(resource) and @shifts[at] is some(shift) {
      schedule = job.schedule.shifted(shift) else panic("every choice can be written as a schedule")
      users.push(Job { ..job, schedule })
    }
  }

  load.timeline_with_margin(users, resource, @calendar, farthest_shift)
}

fn Layout.usage_of(self, resource: Str, loads: [Int]) -> Usage {
  Usage(@limits[resource], Folded(loads, @kinds[resource]), farthest_shift)
}

fn Layout.work_out(self, resource: Str) -> Usage { @usage_of(resource, @loads(resource)) }

fn Layout.keep(edit self, resource: Str, take usage: Usage) {
  @kept_days += usage.days_held()
  @make_room()
  @kept[resource] = usage
}

// It drops usages at random. The search goes round the jobs, so the oldest would be the next that's
// needed.
fn Layout.make_room(edit self) {
  while @kept_days > @max_kept_days and @rng.choice(@kept.keys()) is some(other) {
    @kept_days -= @kept[other].days_held()
    @kept.swap_remove(other)
  }
}

fn Layout.with_usage<R: Owned>(self, resource: Str, look: fn(Usage) -> R) -> R {
  if @kept.get(resource) is some(usage) { look(usage) } else { look(@work_out(resource)) }
}

// Returns the runs that some shift from `earliest` to `latest` would put in the year or its
// margins.
pub fn Layout.spans(self, job: Job, earliest: Shift, latest: Shift) -> List<Span> {
  length = with_overrun(job.length, @overrun)
  (from, to) = (1 - length - farthest_shift, @calendar.length + farthest_shift)
  spans_of(job.schedule.starts(@calendar, from - latest, to - earliest), length)
}

// Whether a job that is at its first schedule meets an overload within the year.
pub fn Layout.is_overloaded_during(self, job: Job, spans: [Span]) -> Bool {
  job.uses.any((name, _) => @with_usage(name, usage => usage.is_overloaded_during(spans)))
}

// Returns a scale on which these jobs' costs can be added to each other.
pub fn Layout.scale(self, jobs: [Job], goal: Goal) -> Scale {
  Scale(goal, jobs.flat_map(job => job.uses.map((name, _) => @limits[name].capacity)))
}

// Adds what it would cost to put back a job that was lifted, at each of the shifts.
pub fn Layout.add_costs(
  self,
  edit costs: Costs,
  job: Job,
  spans: [Span],
  shifts: [Int],
  scale: Scale,
) {
  // Typical runs can rule out a shift by its peak, even if their strain doesn't count.
  if @lengths is :overrun and not scale.goal.counts(@lengths) { return }
  for name, amount in job.uses {
    prices = @with_usage(name, usage => price_shifts(usage, spans, shifts, amount))
    costs.add(prices, @limits[name].capacity, @lengths, scale)
  }
}

// Takes away a job. `spans` are its runs as it was first scheduled.
pub fn Layout.lift(edit self, index: Size, spans: [Span]) {
  shift = @shifts[index].take() else panic("a job is only lifted once")
  for name, amount in copy @jobs[index].uses {
    if edit @kept.get(name) is some(usage) {
      usage.add(spans, shift, -amount)
    } else {
      @keep(name, @work_out(name))
    }
  }
}

// Puts back a job that was lifted.
pub fn Layout.place(edit self, index: Size, spans: [Span], shift: Int) {
  @shifts[index] = shift
  for name, amount in @jobs[index].uses {
    if edit @kept.get(name) is some(usage) { usage.add(spans, shift, amount) }
  }
}

// Moves a job that isn't lifted, and counts that in `tally`.
pub fn Layout.slide(edit self, index: Size, job: Job, spans: [Span], to: Int, edit tally: Tally) {
  from = @shifts[index] else panic("the job isn't lifted")
  if from == to { return }
  for name, amount in job.uses {
    if not @kept.has(name) { @keep(name, @work_out(name)) }
    tally.add(@lengths, name, slide(edit @kept[name], spans, from, to, amount))
  }

  @shifts[index] = to
}

// Returns its own part of the tally's strain, which is 0 if the scale doesn't count it.
pub fn Layout.weigh(self, tally: Tally, scale: Scale) -> Strain {
  var total = Strain {}
  if not scale.goal.counts(@lengths) { return total }
  for name, strain in tally.strains[Int(@lengths)] {
    weight = weight_of(@limits[name].capacity, scale.denominator)
    total = total.plus(Strain(@lengths, Integer.from_i128(strain).mul(weight)))
  }

  total
}
