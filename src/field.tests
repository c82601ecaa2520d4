expect Field.parse(:minute, "*/20").values == [0, 20, 40]
expect Field.parse(:minute, "50,5-7,6").values == [5, 6, 7, 50]
expect Field.parse(:minute, "45/5").values == [45, 50, 55]
expect Field.parse(:hour, "9-17/4").values == [9, 13, 17]
expect Field.parse(:day, "*/10").values == [1, 11, 21, 31]
expect Field.parse(:month, "JAN,oct-Dec").values == [1, 10, 11, 12]
expect Field.parse(:weekday, "fri-7").values == [0, 5, 6]
expect Field.parse(:weekday, "*").values == [0, 1, 2, 3, 4, 5, 6]

test "a field that cron wouldn't take is refused" {
  text = each("", "24", "-1", "+1", "5-3", "1,", "*/0", "*/", "1-", "*-3", "1-2-3", "mon", "1/2/3")
  expect Field.parse(:hour, text) fails InvalidField { unit: :hour, .. }
}

expect Field.parse(:day, "0") fails InvalidField { .. }
expect Field.parse(:minute, "*/99999999999999999999") fails InvalidField { .. }

expect Field.parse(:minute, "*/15").rotated(7).text == "7-52/15"
expect Field.parse(:hour, "0-2,12").rotated(-1).text == "0-1,11,23"
expect Field.parse(:weekday, "mon-fri").rotated(2).text == "0,3-6"

test "a field that comes round to the same values keeps its text" {
  expect Field.parse(:minute, "*/15").rotated(30).text == "*/15"
  expect Field.parse(:weekday, "Mon").rotated(0).text == "Mon"
}

test "a field's values that are written read back the same" (values: List<Value>, one_more: Value) {
  rising = Set.of(values + [one_more]).keys().sorted()
  expect Field.parse(:minute, write_values(rising.map(value => Int(value)))).values == rising
}

test "each month's and weekday's name is read as its number" {
  months = "jan feb mar apr may jun jul aug sep oct nov dec".words().list()
  for at, name in months { expect Field.parse(:month, name).values == [at + 1] }
  for at, name in "sun mon tue wed thu fri sat".words().list() {
    expect Field.parse(:weekday, name).values == [at]
  }
}

test "each field ends where cron's does" {
  (unit, low, high) =
    each((Unit.minute, 0, 59), (:hour, 0, 23), (:day, 1, 31), (:month, 1, 12), (:weekday, 0, 7))
  expect Field.parse(unit, "{low}-{high}").is_full()
  expect Field.parse(unit, "{each(low - 1, high + 1)}") fails InvalidField { .. }
}
