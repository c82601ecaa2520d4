// Reads a file of lines like these:
//
//     resource db 2
//     job backup  0 0 * * *  takes=45m uses=db,net:60 move=2h  # a comment
//     job verify  0 1 * * *  takes=10m pinned after=backup gap=5m
import graph { Graph }
import ./field { InvalidField, parse_number }
import ./jobs { Allowance, Amount, Gap, Job, Resource, RunLength, Workload, max_load }
import ./minutes
import ./schedule { Schedule }

pub data InvalidLine { number: Int, reason: Text }

data Mistake { reason: Text }

// A job may name others that are further down, so its leaders are looked up at the end.
data JobLine { number: Int, leader_names: List<Text> }

data Reader {
  workload: Workload = Workload { resources: [], jobs: [] },
  job_lines: List<JobLine> = [],
  job_positions: Map<Text, Size> = Map(),
  // For each resource, a load that its jobs couldn't pass even if they all started every minute.
  load_bounds: Map<Text, Int> = Map(),
}

pub fn parse(text: Str) -> Workload {
  var reader = Reader {}
  for index, line in lines_of(text) {
    reader.read_line(index + 1, line) catch e {
      reason = match e {
        Mistake(mistake) => mistake.reason
        InvalidField(invalid) => invalid.text()
      }

      fail InvalidLine { number: index + 1, reason }
    }
  }

  reader.find_leaders()
  reader.refuse_circles()
  reader.workload
}

// A line ends with LF, CR LF or a lone CR.
fn lines_of(text: Str) -> List<Str> {
  text.trim_prefix("\u{feff}").lines().flat_map(line => line.split('\r').list())
}

fn without_comment(line: Str) -> Str {
  (before, some(_)) = line.cut('#') else return line
  if before.is_empty() or before.ends_with(" ") or before.ends_with("\t") { return before }
  fail Mistake {
    reason: "a # can only begin a comment, at the start of a line or after a space or tab",
  }
}

fn Reader.read_line(edit self, number: Int, line: Str) {
  words = without_comment(line).words().list()
  match words {
    [] => {}
    ["resource", name, capacity] => @add_resource(name, capacity)
    ["resource", ..] => fail Mistake { reason: "expected `resource NAME CAPACITY`" }
    ["job", name, _, _, _, _, _, ..] => {
      (job, leader_names) = parse_job(name, words[2..7], words[7..])
      @add_job(job, JobLine { number, leader_names })
    }
    ["job", ..] => fail Mistake { reason: "expected `job NAME`, five fields and the job's options" }
    else => fail Mistake { reason: "a line has to begin with `resource` or `job`" }
  }
}

fn Reader.add_resource(edit self, name: Str, capacity: Str) {
  if name.has(',') or name.has(':') {
    fail Mistake { reason: "a resource's name can't have a comma or a colon" }
  }

  if @load_bounds.has(name) {
    fail Mistake { reason: "there's already a resource named {name}" }
  }

  @workload.resources.push(Resource { name, capacity: parse_amount(capacity) })
  @load_bounds[name] = 0
}

fn Reader.add_job(edit self, take job: Job, take line: JobLine) {
  if @job_positions.has(job.name) {
    fail Mistake { reason: "there's already a job named {job.name}" }
  }

  for name, amount in job.uses {
    edit bound = @load_bounds.get(name)
      else fail Mistake { reason: "no resource named \"{name}\" is declared above this line" }

    if amount > (max_load - bound) / job.length {
      fail Mistake {
        reason: "the load on {name} could be too large to count, so use a larger unit",
      }
    }

    bound += amount * job.length
  }

  @job_positions[job.name] = @workload.jobs.size
  @job_lines.push(line)
  @workload.jobs.push(job)
}

fn Reader.find_leaders(edit self) {
  for at, line in @job_lines {
    for name in line.leader_names {
      leader = @job_positions.get(name)
        else fail InvalidLine { number: line.number, reason: "there's no job named \"{name}\"" }
      @workload.jobs[at].leaders.push(leader)
    }
  }
}

fn Reader.refuse_circles(self) {
  order = Graph.of_lists(@workload.jobs.map(job => job.leaders.map(leader => Int(leader))))
  circles = order.strongly_connected_components()
  for at, job in @workload.jobs {
    if order.is_on_cycle(circles, at) {
      reason = "{job.name} comes after itself, directly or through other jobs"
      fail InvalidLine { number: @job_lines[at].number, reason }
    }
  }
}

// Returns a job that has no leaders yet, and their names.
fn parse_job(name: Str, fields: [Str], options: [Str]) -> (Job, List<Text>) {
  require fields.size == 5

  schedule = Schedule.parse(fields)
  var length: RunLength? = none, uses: Map<Text, Amount>? = none, allowance: Allowance? = none
  var leader_names: List<Text>? = none, gap: Gap? = none
  for option in options {
    match option.cut('=') {
      ("takes", some(value)) => set_once(edit length, parse_length(value), "takes=")
      ("uses", some(value)) => set_once(edit uses, parse_uses(value), "uses=")
      ("move", some(value)) => set_once(edit allowance, parse_move(value), "move= or pinned")
      ("pinned", none) => set_once(edit allowance, :pinned, "move= or pinned")
      ("after", some(value)) => set_once(edit leader_names, parse_after(value), "after=")
      ("gap", some(value)) => set_once(edit gap, parse_gap(value), "gap=")
      else => fail Mistake {
        reason: "expected takes=, uses=, move=, pinned, after= or gap=, and not {option}",
      }
    }
  }

  if gap is not none and leader_names is none { fail Mistake { reason: "gap= needs after=" } }
  job = Job {
    name,
    schedule,
    length: length else fail Mistake { reason: "say how long a run is, as in takes=45m" },
    uses: uses else Map(),
    allowance: allowance else fail Mistake { reason: "say pinned, or how far it may move=" },
    leaders: [],
    gap: gap else 0,
  }

  (job, leader_names else [])
}

fn set_once<T>(edit slot: T?, take value: T, label: Str) {
  if slot is not none { fail Mistake { reason: "a job can have only one {label}" } }
  slot = value
}

fn parse_length(text: Str) -> RunLength {
  RunLength.of(parse_minutes(text)) else fail Mistake { reason: "a run takes from 1m to 366d" }
}

// Reads `db,net:60`. A resource with no amount is held once.
fn parse_uses(text: Str) -> Map<Text, Amount> {
  var uses = Map<Text, Amount>()
  for item in text.split(',') {
    (name, amount) = item.cut(':')
    if uses.has(name) { fail Mistake { reason: "uses= names {name} twice" } }
    uses[name] = if amount is some(digits) { parse_amount(digits) } else { 1 }
  }

  uses
}

// Reads `2h` for either direction, `+2h` for later only, or `-2h` for earlier only.
fn parse_move(text: Str) -> Allowance {
  if text.strip_prefix("+") is some(rest) { return :movable(0, parse_minutes(rest)) }
  if text.strip_prefix("-") is some(rest) { return :movable(parse_minutes(rest), 0) }
  either_way = parse_minutes(text)
  :movable(either_way, either_way)
}

// Reads `extract,fetch`.
fn parse_after(text: Str) -> List<Text> {
  var names = Set<Text>()
  for name in text.split(',') {
    if not names.add(name) { fail Mistake { reason: "after= names {name} twice" } }
  }

  names.keys()
}

fn parse_gap(text: Str) -> Gap {
  Gap.of(parse_minutes(text)) else fail Mistake { reason: "a gap is from 0m to 1d" }
}

fn parse_minutes(text: Str) -> Size {
  minutes.parse(text) else fail Mistake { reason: "\"{text}\" isn't a time like 45m, 1h30m or 2d" }
}

fn parse_amount(text: Str) -> Amount {
  if parse_number(text) is some(number) and Amount.of(number) is some(amount) { return amount }
  fail Mistake { reason: "\"{text}\" isn't a whole number from 1 to {max_load}" }
}
