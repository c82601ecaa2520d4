// These tests call the real C code.

test "timegm rolls April 31 forward to May 1" {
  midnights = Timegm.midnights([Date { year: 2027, month: 4, day: 31 }])
  may_day = Date { year: 2027, month: 5, day: 1 }
  expect midnights == [Midnight { date: may_day, weekday: 6, unix_seconds: 1_809_129_600 }]
}

test "a year that timegm can't hold is refused" {
  date = Date { year: -2_147_483_648, month: 1, day: 1 }
  expect Timegm.midnights([date]) fails glue.LibraryError { .. }
}
