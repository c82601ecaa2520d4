// Reads a file of lines like these:
//
//     resource db 2
//     job backup  0 0 * * *  takes=45m uses=db,net:60 move=2h  # a comment
import ./field { InvalidField, parse_number }
import ./jobs { Allowance, Amount, Job, Resource, RunLength, Workload, max_load }
import ./minutes
import ./schedule { Schedule }

pub data InvalidLine { number: Int, reason: Text }

data Mistake { reason: Text }

data Reader {
  workload: Workload = Workload { resources: [], jobs: [] },
  job_names: Set<Text> = Set(),
  // For each resource, a load that its jobs couldn't pass even if they all started every minute.
  load_bounds: Map<Text, Int> = Map(),
}

pub fn parse(text: Str) -> Workload {
  var reader = Reader {}
  for index, line in text.trim_prefix("\u{feff}").lines() {
    reader.read_line(line.cut('#').0.words().list()) catch e {
      reason = match e {
        Mistake(mistake) => mistake.reason
        InvalidField(invalid) => invalid.text()
      }

      fail InvalidLine { number: index + 1, reason }
    }
  }

  reader.workload
}

fn Reader.read_line(edit self, words: [Str]) {
  match words {
    [] => {}
    ["resource", name, capacity] => @add_resource(name, capacity)
    ["resource", ..] => fail Mistake { reason: "expected `resource NAME CAPACITY`" }
    ["job", name, _, _, _, _, _, ..] => @add_job(parse_job(name, words[2..7], words[7..]))
    ["job", ..] => fail Mistake { reason: "expected `job NAME`, five fields and the job's options" }
    else => fail Mistake { reason: "a line has to begin with `resource` or `job`" }
  }
}

fn Reader.add_resource(edit self, name: Str, capacity: Str) {
  if name.has(',') or name.has(':') {
    fail Mistake { reason: "a resource's name can't have a comma or a colon" }
  }

  if @load_bounds.has(name) {
    fail Mistake { reason: "there's already a resource named {name}" }
  }

  @workload.resources.push(Resource { name, capacity: parse_amount(capacity) })
  @load_bounds[name] = 0
}

fn Reader.add_job(edit self, take job: Job) {
  if @job_names.has(job.name) {
    fail Mistake { reason: "there's already a job named {job.name}" }
  }

  for name, amount in job.uses {
    edit bound = @load_bounds.get(name)
      else fail Mistake { reason: "no resource named \"{name}\" is declared above this line" }

    if amount > (max_load - bound) / job.length {
      fail Mistake {
        reason: "the load on {name} could be too large to count, so use a larger unit",
      }
    }

    bound += amount * job.length
  }

  @job_names.add(job.name)
  @workload.jobs.push(job)
}

fn parse_job(name: Str, fields: [Str], options: [Str]) -> Job {
  require fields.size == 5

  schedule = Schedule.parse(fields)
  var length: RunLength? = none, uses: Map<Text, Amount>? = none, allowance: Allowance? = none
  for option in options {
    match option.cut('=') {
      ("takes", some(value)) => set_once(edit length, parse_length(value), "takes=")
      ("uses", some(value)) => set_once(edit uses, parse_uses(value), "uses=")
      ("move", some(value)) => set_once(edit allowance, parse_move(value), "move= or pinned")
      ("pinned", none) => set_once(edit allowance, :pinned, "move= or pinned")
      else => fail Mistake { reason: "expected takes=, uses=, move= or pinned, and not {option}" }
    }
  }

  Job {
    name,
    schedule,
    length: length else fail Mistake { reason: "say how long a run is, as in takes=45m" },
    uses: uses else Map(),
    allowance: allowance else fail Mistake { reason: "say pinned, or how far it may move=" },
  }
}

fn set_once<T>(edit slot: T?, take value: T, label: Str) {
  if slot is not none { fail Mistake { reason: "a job can have only one {label}" } }
  slot = value
}

fn parse_length(text: Str) -> RunLength {
  RunLength.of(parse_minutes(text)) else fail Mistake { reason: "a run takes from 1m to 366d" }
}

// Reads `db,net:60`. A resource with no amount is held once.
fn parse_uses(text: Str) -> Map<Text, Amount> {
  var uses = Map<Text, Amount>()
  for item in text.split(',') {
    (name, amount) = item.cut(':')
    if uses.has(name) { fail Mistake { reason: "uses= names {name} twice" } }
    uses[name] = if amount is some(digits) { parse_amount(digits) } else { 1 }
  }

  uses
}

// Reads `2h` for either direction, `+2h` for later only, or `-2h` for earlier only.
fn parse_move(text: Str) -> Allowance {
  if text.strip_prefix("+") is some(rest) { return :movable(0, parse_minutes(rest)) }
  if text.strip_prefix("-") is some(rest) { return :movable(parse_minutes(rest), 0) }
  either_way = parse_minutes(text)
  :movable(either_way, either_way)
}

fn parse_minutes(text: Str) -> Size {
  minutes.parse(text) else fail Mistake { reason: "\"{text}\" isn't a time like 45m, 1h30m or 2d" }
}

fn parse_amount(text: Str) -> Amount {
  if parse_number(text) is some(number) and Amount.of(number) is some(amount) { return amount }
  fail Mistake { reason: "\"{text}\" isn't a whole number from 1 to {max_load}" }
}
