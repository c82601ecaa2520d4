// One of a schedule's five fields, such as `1-5` or `*/15`, read as Vixie cron reads it.

// A weekday may be written as 7, which is Sunday, like 0.
pub table Unit | label: Str         | low: Int | high: Int | names: Str {
  minute       | "minute"           | 0        | 59        | ""
  hour         | "hour"             | 0        | 23        | ""
  day          | "day of the month" | 1        | 31        | ""
  month        | "month"            | 1        | 12        | "jan feb mar apr may jun jul aug sep oct nov dec"
  weekday      | "weekday"          | 0        | 7         | "sun mon tue wed thu fri sat"
}

pub type Value = Int where 0 <= it <= 59

// A Field only comes from reading its text, so what is printed is what was counted.
pub type Field {
  pub readonly unit: Unit,
  pub readonly text: Text,
  pub readonly values: List<Value>,  // Never empty.
}
  claim is_rising(@values)
  claim every value in @values { @unit.low <= value <= @unit.high }

spec fn is_rising(values: [Value]) -> Bool {
  every later in 0..values.size {
    every earlier in 0..later { values[earlier] < values[later] }
  }
}

spec fn has_no_repeats(values: [Value]) -> Bool {
  every later in 0..values.size {
    every earlier in 0..later { values[earlier] != values[later] }
  }
}

pub spec fn Field.lists(self, number: Int) -> Bool {
  any value in @values { value == number }
}

pub data InvalidField { unit: Unit, text: Text }

pub InvalidField is Shown {
  fn text(self) -> Text {
    "\"{@text}\" isn't a valid {@unit.label}, which goes from {@unit.low} to {@unit.high}"
  }
}

pub fn Field.parse(unit: Unit, text: Str) -> Field {
  claim if succeeds { result.unit == unit and result.text == text }

  var values = List<Value>()
  for item in text.split(',') {
    invariant has_no_repeats(values)

    (first, last, step) = parse_item(unit, item) else fail InvalidField { unit, text }
    for value in first..=last {
      if (value - first) % step != 0 { continue }
      values.push_unique(if unit is :weekday { value % 7 } else { value })
    }
  }

  values.sort()
  Field { unit, text, values }
}

// Reads `*`, `a` or `a-b`, with or without a `/step`, and returns its first, last and step.
fn parse_item(unit: Unit, item: Str) -> (Value, Value, Int)? {
  (range, step_text) = item.cut('/')
  step = if step_text is some(digits) { try parse_number(digits) } else { 1 }
  if step < 1 { return none }
  if range == "*" { return (unit.low, unit.high, step) }

  (first_text, last_text) = range.cut('-')
  first = try parse_value(unit, first_text)
  last = match last_text {
    some(text) => try parse_value(unit, text)
    none => if step_text is none { first } else { unit.high }
  }

  if first <= last { (first, last, step) } else { none }
}

fn parse_value(unit: Unit, text: Str) -> Value? {
  position = unit.names.words().list().find_where(name => name.equals_no_case_ascii(text))
  value = if position is some(at) { unit.low + at } else { try parse_number(text) }
  if unit.low <= value <= unit.high { value } else { none }
}

// Reads a whole number that has no sign.
pub fn parse_number(digits: Str) -> Size? { Size.of(try digits.parse_digits(10)) }

pub fn Field.has(self, value: Int) -> Bool { @values.any(each => each == value) }

// Cron goes by this, and not by the values, when it combines the day and the weekday.
pub fn Field.is_starred(self) -> Bool { @text.starts_with("*") }

// How many different values there are.
fn Unit.count(self) -> Int {
  if self is :weekday { 7 } else { @high - @low + 1 }
}

pub fn Field.is_full(self) -> Bool { @values.size == @unit.count() }

// Adds to each value, going round from the unit's last value to its first.
pub fn Field.rotated(self, amount: Int) -> Field {
  values =
    @values.map(value => @unit.low + (value - @unit.low + amount).floor_mod(@unit.count())).sorted()
  if values == @values.map(value => Int(value)) { return self }
  Field.parse(@unit, write_values(values)) catch e { panic("a rotated field is valid: {e}") }
}

// Writes rising values briefly, and never with a star.
fn write_values(values: [Int]) -> Text {
  if values.size > 3 {
    step = values[1] - values[0]
    is_even = every at in 1..values.size { values[at] - values[at - 1] == step }
    if is_even and step > 1 { return "{values[0]}-{values[values.size - 1]}/{step}" }
  }

  var items = List<Text>(), first = 0
  for at, value in values {
    if values.get(at + 1) == value + 1 { continue }
    items.push(if at == first { "{value}" } else { "{values[first]}-{value}" })
    first = at + 1
  }

  items.join(",")
}
