// Lengths of time, written as `45m`, `1h30m` or `2d`.
import ./calendar { minutes_per_day }
import ./field { parse_number }

table Unit | letter: Str | minutes: Int {
  day      | "d"         | minutes_per_day
  hour     | "h"         | 60
  minute   | "m"         | 1
}

pub fn parse(text: Str) -> Size? {
  if text.is_empty() { return none }
  var rest = text, total = 0
  for unit in Unit.all {
    (digits, some(after)) = rest.cut_text(unit.letter) else continue
    count = try parse_number(digits)
    total = try total.checked_add(try count.checked_mul(unit.minutes))
    rest = after
  }

  if rest.is_empty() { Size.of(total) } else { none }
}

pub fn format(minutes: Size) -> Text {
  if minutes == 0 { return "0m" }
  var text = "", rest = minutes
  for unit in Unit.all {
    if rest >= unit.minutes { text.add("{rest / unit.minutes}{unit.letter}") }
    rest %= unit.minutes
  }

  text
}

expect parse("1d2h3m") == 1563
expect parse("90m") == 90
expect format(1500) == "1d1h"

test "a length that is written reads back the same" (minutes: Size) {
  expect parse(format(minutes)) == minutes
}

test "a length needs its units, from large to small" {
  expect parse(each("", "5", "m", "30m1h", "1h30", "-5m", "1.5h", "9s", "9999999999999999d"))
    is none
}
