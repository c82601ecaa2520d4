// A slow and obvious model, which uses Stet's own calendar and cron and none of the program's code.
import time
import zone
import ./samples { SampleJob }

// Returns the starts from `from` up to `to`, in minutes since the year began.
pub fn starts(schedule: Str, year: Int, from: Int, to: Int) -> List<Int> {
  cron = zone.parse_cron(schedule) catch _ { panic("cron can't read {schedule}") }
  new_year = (time.Date.of(year, 1, 1) else panic("no such year")).start_of_day()
  var found = List<Int>(), latest = new_year + 1m * (from - 1)
  while cron.next(zone.Zone.new_utc(), latest) is some(next) and next < new_year + 1m * to {
    found.push((next - new_year).seconds() / 60)
    latest = next
  }

  found
}

pub fn year_length(year: Int) -> Int { (337 + time.days_in_month(year, 2)) * 1440 }

// Returns the load at each minute of the year, with each job on the schedule that's given for it.
pub fn loads(jobs: [SampleJob], schedules: [Text], resource: Str, year: Int) -> List<Int> {
  var totals = List.filled(year_length(year), 0)
  for at, job in jobs {
    amount = job.amount(resource)
    for start in starts(schedules[at], year, -1440, totals.size) {
      for minute in start..start + job.length.minutes {
        if 0 <= minute < totals.size { totals[minute] += amount }
      }
    }
  }

  totals
}
