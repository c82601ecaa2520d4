const example = """
  # Nightly work
  resource db 2
  resource net 100

  job backup 0 0 * * *   takes=1h30m uses=db,net:60 move=2h  # the big one
  job bills  0 0 1 * mon pinned takes=5m
  """

test "resources and jobs are read, and comments are skipped" {
  workload = parse(each(example, "\u{feff}" + example.replace("\n", "\r\n")))
  expect workload.resources
    == [Resource { name: "db", capacity: 2 }, Resource { name: "net", capacity: 100 }]
  [backup, bills] = workload.jobs else panic("there should be two jobs")
  expect backup.name == "backup" and backup.length == 90
  expect backup.uses.get("db") == 1 and backup.uses.get("net") == 60
  expect backup.allowance == :movable(120, 120)
  expect "{bills.schedule}" == "0 0 1 * mon" and bills.uses.is_empty()
  expect bills.allowance == :pinned
}

expect parse_move("+5m") == :movable(0, 5)
expect parse_move("-1h") == :movable(60, 0)
expect parse("").jobs.is_empty()

test "a mistake is reported with its line" {
  (line, words) = each(
    ("task a", "has to begin with"),
    ("resource disk", "resource NAME CAPACITY"),
    ("resource disk 0", "whole number"),
    ("resource a:b 1", "comma or a colon"),
    ("resource a,b 1", "comma or a colon"),
    ("resource db 3", "already a resource"),
    ("job a 0 0 * *", "five fields"),
    ("job a 0 0 * * takes=5m pinned", "valid weekday"),
    ("job a 0 0 0 * * * takes=5m pinned", "valid day of the month"),
    ("job backup 0 0 * * * takes=5m pinned", "already a job"),
    ("job a 0 0 * * * pinned", "how long"),
    ("job a 0 0 * * * takes=5m", "say pinned"),
    ("job a 0 0 * * * takes=5m pinned move=1h", "only one move= or pinned"),
    ("job a 0 0 * * * takes=5m takes=6m pinned", "only one takes="),
    ("job a 0 0 * * * takes=5m pinned uses=db uses=net", "only one uses="),
    ("job a 0 0 * * * takes=5m pinned=no", "and not pinned=no"),
    ("job a 0 0 * * * takes=0m pinned", "from 1m to 366d"),
    ("job a 0 0 * * * takes=366d1m pinned", "from 1m to 366d"),
    ("job a 0 0 * * * takes=5m move=soon", "isn't a time"),
    ("job a 0 0 * * * takes=5m pinned uses=disk", "no resource named \"disk\""),
    ("job a 0 0 * * * takes=5m pinned uses=db,db", "names db twice"),
    ("job a 0 0 * * * takes=5m pinned uses=db:-1", "whole number"),
    ("job a 0 0 * * * takes=1m pinned uses=db:9007199254740992", "too large to count"),
    ("job a 0 0 * * * takes=5m pinned after=nobody", "no job named \"nobody\""),
    ("job a 0 0 * * * takes=5m pinned after=db", "no job named \"db\""),
    ("job a 0 0 * * * takes=5m pinned after=", "no job named \"\""),
    ("job a 0 0 * * * takes=5m pinned after=bills,", "no job named \"\""),
    ("job a 0 0 * * * takes=5m pinned after=x,y\njob x,y 0 0 * * * takes=5m pinned", "named \"x\""),
    ("job a 0 0 * * * takes=5m pinned after=bills,backup,bills", "names bills twice"),
    ("job a 0 0 * * * takes=5m pinned after=bills after=backup", "only one after="),
    ("job a 0 0 * * * takes=5m pinned after=bills gap=1m gap=1m", "only one gap="),
    ("job a 0 0 * * * takes=5m pinned after=bills gap=1d1m", "from 0m to 1d"),
    ("job a 0 0 * * * takes=5m pinned after=bills gap=-1m", "isn't a time"),
    ("job a 0 0 * * * takes=5m pinned gap=0m", "gap= needs after="),
    ("job a 0 0 * * * takes=5m pinned after=bills,a", "a comes after itself"),
  )

  _ = parse("{example}\n{line}") catch e {
    expect e.number == 7 and e.reason.contains(words)
    return
  }

  panic("the line was accepted")
}

test "a job may come after jobs anywhere in the file" {
  workload = parse("""
    job fetch   0 0 * * * takes=5m pinned
    job load    0 1 * * * takes=5m gap=1d after=extract,fetch pinned
    job extract 0 0 * * * takes=5m pinned after=fetch
    """)
  expect workload.jobs.map(job => job.leaders) == [[], [2, 0], [0]]
  expect workload.jobs.map(job => job.gap) == [0, 1440, 0]
}

test "a circle is reported at the file's first job that is in one" {
  // The first job leads to a circle, and the second lies between two.
  text = """
    job a 0 0 * * * takes=5m pinned after=e
    job b 0 0 * * * takes=5m pinned after=e

    job c 0 0 * * * takes=5m pinned after=b,d
    job d 0 0 * * * takes=5m pinned after=c
    job e 0 0 * * * takes=5m pinned after=f
    job f 0 0 * * * takes=5m pinned after=e
    """
  expect parse(text) fails InvalidLine { number: 4, .. }
}

test "the limit on a resource's load counts every job, and every minute of a run" {
  // Each of the first two takes a quarter of the limit.
  quarter = "0 0 * * * takes=4m pinned uses=db:{max_load / 16}"
  text = "resource db 1\njob a {quarter}\njob b {quarter}\njob c 0 0 * * * takes=2m pinned uses=db"
  expect parse("{text}:{max_load / 4}").jobs.size == 3
  expect parse("{text}:{max_load / 4 + 1}") fails InvalidLine { number: 4, .. }
}

test "a damaged file is read or refused, with no panic" (position: u16, new_byte: u8?) {
  var bytes = copy example.bytes
  index = Int(position) % bytes.size
  if new_byte is some(byte) { bytes[index] = byte } else { bytes.truncate(index) }
  _ = parse(bytes.utf8_lossy()) catch e { expect 1 <= e.number <= 7 }
}

test "a # hides the rest of its line only at its start or after a blank, and is otherwise refused" {
  // Many of this line's beginnings are good lines too, so a loss would pass unnoticed.
  line = "job a 0 0 * * 5\ttakes=1h30m pinned\u{c}uses=db:12,net after=bills gap=1h5m"
  at = each(0..=line.size)
  (before, after) = (line[..at], line[at..])
  found = outcome("{example}\n{before}#{after}{each("", " # and a#comment")}")
  if at == 0 or before.ends_with(" ") or before.ends_with("\t") {
    expect found == outcome("{example}\n{before}")
  } else {
    expect found is :refused(mistake) and mistake.number == 7 and mistake.reason.contains("a # ")
  }
}

type Outcome = accepted(Workload) | refused(InvalidLine)

fn outcome(text: Str) -> Outcome {
  workload = parse(text) catch e { return :refused(e) }
  :accepted(workload)
}

table LineEnd | text: Str {
  lf          | "\n"
  cr          | "\r"
  cr_lf       | "\r\n"
}

type Line = job | commented_job | comment | blank

test "every line is read and counted, however each one ends" (lines: List<(Line, LineEnd)>) {
  var text = "", names = List<Text>()
  for at, (line, end) in lines {
    text.add(match line {
      :job => "job j{at} 0 0 * * * takes=5m pinned"
      :commented_job => "job j{at} 0 0 * * * takes=5m pinned # note"
      :comment => "# note"
      :blank => " "  // With nothing between them, CR and LF would be one line end.
    })

    text.add(end.text)
    if line is :job | :commented_job { names.push("j{at}") }
  }

  expect parse(text).jobs.map(job => job.name) == names
  expect outcome(text + "oops") is :refused(mistake) and mistake.number == lines.size + 1
}
