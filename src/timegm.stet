// Calls the C library's timegm. timegm.c answers the port.
import glue

pub type Month = Int where 1 <= it <= 12
pub type DayOfMonth = Int where 1 <= it <= 31
pub type Weekday = Int where 0 <= it <= 6  // Sunday is 0.

// A date as a schedule can name it. It may not exist, as April 31 doesn't.
pub data Date { year: i32, month: Month, day: DayOfMonth }

// What timegm made of a date. If that didn't exist, `date` is the one that it rolled forward to.
pub data Midnight { date: Date, weekday: Weekday, unix_seconds: Int }

pub port Timegm {
  // Returns the midnight that begins each date, in universal time.
  midnights(dates: [Date]) readonly -> List<Midnight> fails glue.LibraryError
}
