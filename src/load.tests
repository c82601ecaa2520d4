import ./job_file
import ./model
import ./samples { Sample, SampleJobs, SampleYear, file_of }

fn timeline_of(lines: Str) -> List<Int> {
  timeline(job_file.parse("resource db 1\n{lines}").jobs, "db", Calendar.of(2027))
}

test "a run may start in the minute that another ends" {
  loads = timeline_of(
    "job a 0 0 * * * takes=2m uses=db pinned\njob b 2 0 * * * takes=1m uses=db:5 pinned"
  )
  expect loads[..4] == [1, 1, 5, 0]
}

test "a run from the year before still counts" {
  expect timeline_of("job a 59 23 31 12 * takes=3m uses=db pinned")[..3] == [1, 1, 0]
  expect timeline_of("job a 0 0 * * * takes=366d uses=db pinned").all(load => load == 366)
}

test "the longest run can last into the year from two years before" {
  // The runs that began at the end of 2025 and of 2026 are both going on January 1.
  loads = timeline_of("job a 59 23 31 12 * takes=366d uses=db pinned")
  expect loads[0] == 2 and loads[1438..1440] == [2, 1]
}

test "the loads are the model's" (jobs: SampleJobs, year: SampleYear) {
  workload = job_file.parse(file_of(jobs))
  expect timeline(workload.jobs, "db", Calendar.of(year.number))
    == model.loads(jobs, jobs.map(job => job.schedule.text()), "db", year.number)
}

test "a run of any length is counted at both ends of the year" (
  sample: Sample,
  length: jobs.RunLength,
) {
  loads = timeline_of("job a {sample.text()} takes={length}m uses=db pinned")
  starts = model.starts(sample.text(), 2027, -length, loads.size)
  for minute in [0, 1, 1439, 1440, loads.size - 1] {
    expect loads[minute] == starts.count(start => start <= minute < start + length)
  }
}
