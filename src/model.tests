// A slow and obvious model, which uses Stet's own calendar and cron and none of the program's code.
import time
import zone

// Returns the starts from `from` up to `to`, in minutes since the year began.
pub fn starts(schedule: Str, year: Int, from: Int, to: Int) -> List<Int> {
  cron = zone.parse_cron(schedule) catch _ { panic("cron can't read {schedule}") }
  new_year = (time.Date.of(year, 1, 1) else panic("no such year")).start_of_day()
  var found = List<Int>(), latest = new_year + 1m * (from - 1)
  while cron.next(zone.Zone.new_utc(), latest) is some(next) and next < new_year + 1m * to {
    found.push((next - new_year).seconds() / 60)
    latest = next
  }

  found
}
