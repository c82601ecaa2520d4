import ./job_file
import ./model
import ./samples { Sample, SampleYear }

test "an overrun is rounded up to a whole minute, and stops at 366 days" {
  expect with_overrun(45, 10) == 50
  expect with_overrun(50, 10) == 55
  expect with_overrun(1, each(1, 100)) == 2
  expect with_overrun(each(184, 366) * 1440, 100) == 366 * 1440
}

fn overlap_of(job: Str) -> SelfOverlap? {
  job_file.parse("job a {job} pinned").jobs[0].self_overlap(Calendar.of(2027))
}

test "a job overlaps itself only if a run outlasts the gap to the next" {
  expect overlap_of("0 * * * * takes=60m") is none
  expect overlap_of("0 * * * * takes=61m")
    == SelfOverlap { first: 0, times: 8760, shortest_gap: 60 }
  expect overlap_of("0 0 31 4 * takes=366d") is none
}

test "an uneven step leaves a short gap at the end of the hour" {
  expect overlap_of("*/25 0,1 * * * takes=15m")
    == SelfOverlap { first: 60, times: 365, shortest_gap: 10 }
}

test "February makes a monthly job's shortest gap" {
  expect overlap_of("0 0 1 * * takes=29d")
    == SelfOverlap { first: 59 * 1440, times: 1, shortest_gap: 28 * 1440 }
}

test "a job of any length overlaps itself when the model's does" (
  sample: Sample,
  length: RunLength,
  year: SampleYear,
) {
  job = job_file.parse("job a {sample.text()} takes={length}m pinned").jobs[0]
  overlaps = model.self_overlaps(sample.text(), length, year.number)
  expected = overlaps.first().map(((first, _)) => {
    shortest_gap = overlaps.map(((_, gap)) => gap).min() else panic("there is a first")
    SelfOverlap { first, times: overlaps.size, shortest_gap }
  })

  expect job.self_overlap(Calendar.of(year.number)) == expected
}
