import ./job_file
import ./jobs { Gap, RunLength }
import ./model
import ./samples { Sample, SampleYear, leader_and_job }

fn earliness_of(leader: Str, job: Str, year: Int = 2027) -> Earliness {
  jobs = leader_and_job(leader, job)
  earliness(jobs[1], jobs[0], Calendar.of(year))
}

test "a run may start in the minute that its leader's run and the gap are over" {
  expect earliness_of("0 0 * * * takes=30m", "30 0 * * *") == Earliness {}
  expect earliness_of("0 0 * * * takes=30m", "30 0 * * * gap=1m")
    == Earliness { most: 1, times: 365, in_all: 365 }
}

test "a run follows one that starts in the same minute, and not one that starts a minute later" {
  expect earliness_of("1 0 * * * takes=1h", "1 0 * * sun")
    == Earliness { most: 60, times: 52, in_all: 52 * 60 }
  expect earliness_of("1 0 * * * takes=1h", "0 0 * * sun") == Earliness {}
}

test "only the latest run counts, though earlier ones are still going" {
  expect earliness_of("0 * * * * takes=3h", "10 5 1 * *")
    == Earliness { most: 170, times: 12, in_all: 12 * 170 }
}

test "a run may follow one from an earlier year" {
  expect earliness_of("0 23 31 12 * takes=2h", "0 0 * * *")
    == Earliness { most: 60, times: 1, in_all: 60 }

  // The run of February 29, 2028 and the gap are over as March 2, 2029 begins.
  expect earliness_of("0 0 29 2 * takes=366d", "0 0 1 * * gap=1d", 2029)
    == Earliness { most: 60 * 1440, times: 3, in_all: (60 + 29 + 1) * 1440 }
}

test "a run with nothing to follow is never too early" {
  expect earliness_of("0 0 31 4 * takes=366d", "* * * * * gap=1d") == Earliness {}
}

test "minutes too early are added up over every job and each of its leaders" {
  workload = job_file.parse("""
    job a 0 0 * * *   takes=30m pinned
    job b 10 0 * * *  takes=30m pinned after=a
    job c 25 0 1 * *  takes=1m  pinned after=a,b
    """)
  expect minutes_too_early(workload.jobs, Calendar.of(2027)) == 365 * 20 + 12 * (5 + 15)
}

test "with a leader of any length, a job is as early as the model's" (
  leader: Sample,
  job: Sample,
  length: RunLength,
  gap: Gap,
  year: SampleYear,
) {
  starts = model.starts(job.text(), year.number, 0, model.year_length(year.number))
  early = model.follow(starts, leader.text(), length + gap, year.number).map(run => run.early)
  expect earliness_of("{leader.text()} takes={length}m", "{job.text()} gap={gap}m", year.number)
    == Earliness {
      most: early.max() else 0,
      times: early.count(minutes => minutes > 0),
      in_all: early.sum(),
    }
}
