// Schedules and jobs for the tests. Those that are generated lean toward the ends of hours, days,
// months and years.
import ./job_file
import ./jobs { Job }
import ./schedule { Schedule }

pub fn schedule_of(text: Str) -> Schedule { Schedule.parse(text.words().list()) }

// Returns two pinned jobs, of which the second takes a minute and comes after the first.
pub fn leader_and_job(leader: Str, job: Str) -> List<Job> {
  job_file.parse("job a {leader} pinned\njob b {job} takes=1m pinned after=a").jobs
}

pub table Minutes | text: Str {
  first           | "0"
  last            | "59"
  halves          | "0,30"
  thirds          | "*/20"
  uneven          | "5-7,50"
}

pub table Hours | text: Str {
  first         | "0"
  last          | "23"
  early         | "0-2"
  twice         | "*/12"
  hourly        | "*"
}

pub table Days | text: Str {
  daily        | "*"
  first        | "1"
  middle       | "14,15"
  short        | "28"
  leap         | "29"
  thirty       | "30"
  last         | "31"
  tenths       | "*/10"
  listed       | "1-31"
}

pub table Months | text: Str {
  monthly        | "*"
  february       | "feb"
  long           | "1,12"
  april          | "4"
}

pub table Weekdays | text: Str {
  daily            | "*"
  friday           | "fri"
  working          | "1-5"
  sunday           | "7"
  even             | "*/2"
  listed           | "0-6"
}

pub data Sample { minutes: Minutes, hours: Hours, days: Days, months: Months, weekdays: Weekdays }

pub fn Sample.text(self) -> Text {
  "{@minutes.text} {@hours.text} {@days.text} {@months.text} {@weekdays.text}"
}

// These include a leap year, a century that isn't one, and years that begin on different weekdays.
pub table SampleYear | number: Int {
  common             | 2027
  leap               | 2028
  next               | 2029
  century            | 2100
}

pub table Length | minutes: Int {
  instant        | 1
  short          | 25
  hour           | 60
  long           | 130
}

pub table Move | option: Str | earlier: Int | later: Int {
  hour         | "move=1h"   | 60           | 60
  pinned       | "pinned"    | 0            | 0
  slightly     | "move=7m"   | 7            | 7
  delay        | "move=+90m" | 0            | 90
  advance      | "move=-45m" | 45           | 0
  day          | "move=1d"   | 1440         | 1440
}

pub type Units = Int where 0 <= it <= 3

pub data SampleJob { schedule: Sample, length: Length, db: Units, net: Units, move: Move }

pub type SampleJobs = List<SampleJob> where it.size <= 5

pub fn SampleJob.amount(self, resource: Str) -> Int {
  if resource == "db" { @db } else { @net }
}

pub const capacities: [(Str, Int); 2] = [("db", 1), ("net", 3)]

pub table SampleGap | minutes: Int {
  absent            | 0
  short             | 15
  day               | 1440
}

// Which jobs come after which. So that there's no circle, they all name jobs above them in the
// file, or all below.
pub data SampleOrder {
  comes_after: [[Bool; 5]; 5] = [[false; 5]; 5],
  gaps: [SampleGap; 5] = [SampleGap.absent; 5],
  names_those_below: Bool = false,
}

pub fn SampleOrder.leaders(self, job: Int, job_count: Int) -> List<Int> {
  all = List.filled_by(job_count, at => at)
  others = if @names_those_below { all[job + 1..].reversed() } else { copy all[..job] }
  others.filter(other => @comes_after[job][other])
}

// Writes a job file, in which the jobs are named job0, job1 and so on.
pub fn file_of(jobs: [SampleJob], order: SampleOrder = SampleOrder {}) -> Text {
  var text = ""
  for (name, capacity) in capacities { text.add("resource {name} {capacity}\n") }
  for at, job in jobs {
    used = ["db", "net"].filter(name => job.amount(name) > 0)
    amounts = used.map(name => "{name}:{job.amount(name)}").join(",")
    text.add("job job{at} {job.schedule.text()} takes={job.length.minutes}m {job.move.option}")
    leaders = order.leaders(at, jobs.size).map(leader => "job{leader}")
    if not leaders.is_empty() {
      text.add(" after={leaders.join(",")} gap={order.gaps[at].minutes}m")
    }

    text.add(if used.is_empty() { "\n" } else { " uses={amounts}\n" })
  }

  text
}

// The samples above are few, so that jobs meet. These can be any field that cron takes. A number is
// brought into its field's range as it's written.
type Number = Int where 0 <= it <= 59
type Step = Int where 1 <= it <= 31

type Item =
  | star
  | single(Number)
  | range(Number, Number)
  | stepped_star(Step)
  | stepped_from(Number, Step)
  | stepped_range(Number, Number, Step)

type MoreItems = List<Item> where it.size <= 2

pub data AnyField { first: Item, more: MoreItems }

pub data AnySchedule {
  minutes: AnyField,
  hours: AnyField,
  days: AnyField,
  months: AnyField,
  weekdays: AnyField,
}

fn within(low: Int, high: Int, number: Number) -> Int { low + number % (high - low + 1) }

fn range_text(low: Int, high: Int, a: Number, b: Number) -> Text {
  (one, other) = (within(low, high, a), within(low, high, b))
  "{min(one, other)}-{max(one, other)}"
}

fn AnyField.text(self, low: Int, high: Int) -> Text {
  items = ([@first] + @more).map(item => match item {
    :star => "*"
    :single(a) => "{within(low, high, a)}"
    :range(a, b) => range_text(low, high, a, b)
    :stepped_star(step) => "*/{step}"
    :stepped_from(a, step) => "{within(low, high, a)}/{step}"
    :stepped_range(a, b, step) => "{range_text(low, high, a, b)}/{step}"
  })

  items.join(",")
}

pub fn AnySchedule.time_text(self) -> Text { "{@minutes.text(0, 59)} {@hours.text(0, 23)}" }

pub fn AnySchedule.date_text(self) -> Text {
  "{@days.text(1, 31)} {@months.text(1, 12)} {@weekdays.text(0, 7)}"
}
