import ./model
import ./samples { Length, Sample, SampleGap, SampleYear, leader_and_job }

fn link_of(leader: Str, job: Str, year: Int = 2027) -> Link {
  Link(leader_and_job(leader, job), 1, 0, farthest_shift, Calendar.of(year))
}

test "a job may use its slack, and may not reach its leader's next run" {
  expect link_of("0 * * * * takes=10m", "25 9 * * * gap=5m").lags == Lags { least: -10, most: 34 }
  expect link_of("0 * * * * takes=40m", "25 9 * * *").lags == Lags { least: 0, most: 34 }
}

test "a run that is pushed out of the year is still too early, and one that comes in counts" {
  // December 31 is a Thursday in 2026, and a Friday in 2027.
  expect link_of("0 23 * * fri takes=1h", "0 23 * * *").minutes_early(60, 60) == 53 * 60
  expect link_of("0 23 * * thu takes=1h", "0 23 * * *").minutes_early(60, 60) == 53 * 60
  expect link_of("0 23 * * thu takes=1h", "0 23 * * *").minutes_early(59, 59) == 52 * 60
}

test "a run that comes into the year may need a push that the year's runs don't" {
  // They only run on the same day on December 31, 2026, which is a Thursday.
  link = link_of("0 23 31 12 * takes=30m", "30 23 * * thu")
  expect link.push_on_other(0, 60, 29, 0) == 0
  expect link.push_on_other(0, 60, 30, 0) == 1
  expect link.push_on_other(0, 60, 60, 0) == 0
}

type AnyShift = Int where -farthest_shift / 2 <= it <= farthest_shift / 2
type SmallLag = Int where -70 <= it <= 70

test "a link allows the shifts that the model does, and counts the same minutes" (
  leader: Sample,
  job: Sample,
  length: Length,
  gap: SampleGap,
  shift: AnyShift,
  lag: SmallLag,
  year: SampleYear,
) {
  (end, wait) = (model.year_length(year.number), length.minutes + gap.minutes)
  starts = model.starts(job.text(), year.number, min(-shift, 0), end + max(-shift, 0))

  // As the leader sees it, the job has only moved by the lag.
  before = model.follow(starts, leader.text(), wait, year.number)
  after = model.follow(starts.map(start => start + lag), leader.text(), wait, year.number)
  var is_kept = true, of_old_runs = 0, of_new_runs = 0
  for at, start in starts {
    if after[at].run != before[at].run or after[at].early > before[at].early { is_kept = false }
    if 0 <= start < end { of_old_runs += after[at].early }
    if 0 <= start + shift < end { of_new_runs += after[at].early }
  }

  link = link_of(
    "{leader.text()} takes={length.minutes}m",
    "{job.text()} gap={gap.minutes}m",
    year.number,
  )
  expect link.minutes_early(shift, shift - lag)
    == if is_kept { max(of_old_runs, of_new_runs) } else { none }
  expect link.early_in_year(shift, shift - lag) == if is_kept { of_new_runs } else { none }

  // A lag of 0 is always allowed, so either job is pushed toward it.
  expect link.push_on_other(1, shift, shift - lag, 0) == if is_kept { 0 } else { lag.sign() }
  expect link.push_on_other(0, shift - lag, shift, 0) == if is_kept { 0 } else { -lag.sign() }
}
