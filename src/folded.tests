import ./job_file
import ./model
import ./samples { SampleJobs, SampleYear, file_of }

type Position = earliest | unmoved | latest

test "days of a kind have the same loads, however far the jobs move" (
  jobs: SampleJobs,
  positions: [Position; 5],
  year: SampleYear,
) {
  calendar = Calendar.of(year.number)
  var loads = List.filled(calendar.length + 2 * farthest_shift, 0)
  for at, job in jobs {
    shift = match positions[at] {
      :earliest => -job.move.earlier
      :unmoved => 0
      :latest => job.move.later
    }

    own = model.loads([job], [job.schedule.text()], "db", year.number, farthest_shift + 1440)
    for minute in 0..loads.size { loads[minute] += own[minute + 1440 - shift] }
  }

  folded = Folded(loads, kinds_of_days(job_file.parse(file_of(jobs)).jobs, "db", calendar))
  expect every minute, load in loads { folded.get(minute) == load }
}

fn kind_count(job: Str) -> Int {
  jobs = job_file.parse("resource db 1\njob a {job} uses=db").jobs
  Set.of(kinds_of_days(jobs, "db", Calendar.of(2027))).size
}

test "only the days that a run could reach are told apart" {
  expect kind_count("* * * * * takes=9d move=7d") == 1
  expect kind_count("0 0 * * sun takes=1d pinned") == 2
  expect kind_count("0 0 * * sun takes=1d1m pinned") == 3
  expect kind_count("0 1 * * sun takes=22h move=1h") == 2
  expect kind_count("0 1 * * sun takes=22h move=61m") == 4
  expect kind_count("0 0 1 1 * takes=365d pinned") == 365
}
