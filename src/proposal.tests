import ./job_file

const text = """
  resource db 1
  job pinned 0 0 * * *   takes=30m uses=db pinned
  job later  0 1 * * *   takes=30m uses=db move=+1h
  job either 0 3 * * *   takes=30m uses=db move=2h
  job friday 0 0 * * fri takes=5m move=1h
  job first  0 0 1 * *   takes=5m move=1h
  """

fn check(shifts: [Int]) -> Proposal? {
  Proposal.checked(job_file.parse(text), shifts, Calendar.of(2027))
}

test "shifts that keep every promise are applied" {
  proposal = check([0, 60, -30, 5, 60]) else panic("they were refused")
  expect proposal.after.jobs.map(job => "{job.schedule}")
    == ["0 0 * * *", "0 2 * * *", "30 2 * * *", "5 0 * * fri", "0 1 1 * *"]
}

test "a pinned job can't move" { expect check([each(-1, 1), 0, 0, 0, 0]) is none }
test "a job can't pass its allowance" { expect check([0, each(-1, 61), 0, 0, 0]) is none }
test "a peak can't rise" { expect check([0, 60, -31, 0, 0]) is none }
test "a shift needs a schedule that says it" { expect check([0, 0, 0, 0, -1]) is none }

test "a run can't be lost over the new year" {
  // 2027 has 53 Fridays, and 52 Thursdays.
  expect check([0, 0, 0, -1, 0]) is none
}

test "a peak can't rise just after the year, nor in a year that a higher one precedes" {
  // December 31 is a Thursday in 2026, and a Friday in 2027.
  workload = job_file.parse("""
    resource db 9
    resource net 9
    job friday   0 23 * * fri takes=30m uses=db move=1h
    job new_year 0 0 1 1 *    takes=1h  uses=db pinned
    job thursday 0 9 * * thu  takes=1h  uses=net move=1h
    job year_end 0 9 31 12 *  takes=1h  uses=net pinned
    job daily    0 10 * * *   takes=1h  uses=net pinned
    """)
  calendar = Calendar.of(2027)
  expect Proposal.checked(workload, [30, 0, -1, 0, 0], calendar) is not none
  expect Proposal.checked(workload, [31, 0, 0, 0, 0], calendar) is none
  expect Proposal.checked(workload, [0, 0, 1, 0, 0], calendar) is none
}

test "a shift can't pass a week, whatever the allowance" {
  workload = job_file.parse("job a 0 0 10 * * takes=366d move=9d")
  (sign, calendar) = (each(-1, 1), Calendar.of(2027))
  expect Proposal.checked(workload, [sign * 7 * 1440], calendar) is not none
  expect Proposal.checked(workload, [sign * (7 * 1440 + 1)], calendar) is none
}

fn allows(leader: Str, job: Str, leader_shift: Int, shift: Int) -> Bool {
  workload = job_file.parse("job a {leader} move=7d\njob b {job} takes=1m move=7d after=a")
  Proposal.checked(workload, [leader_shift, shift], Calendar.of(2027)) is not none
}

test "a run can't become too early, or more so" {
  leader = "0 1 * * * takes=30m"
  expect allows(leader, "45 1 * * * gap=5m", 4, -6)
  expect not allows(leader, "45 1 * * * gap=5m", 5, -6)
  expect allows(leader, "10 1 * * *", 20, 20)
  expect not allows(leader, "10 1 * * *", 20, 19)
}

test "a run can't follow another run, even if it wouldn't be too early for that one" {
  leader = "0 * * * * takes=5m"
  expect allows(leader, "30 1 * * *", 0, 29)
  expect not allows(leader, "30 1 * * *", 0, each(30, 40, 60, -40))
  expect allows(leader, "30 1 * * *", 40, 40)
}

test "a run whose leader last ran years ago can't come to follow its next run" {
  workload = job_file.parse("""
    job a 0 12 29 2 * takes=1m pinned
    job b 0 11 29 2 * takes=1m move=+2h after=a
    """)
  expect Proposal.checked(workload, [0, 59], Calendar.of(2028)) is not none
  expect Proposal.checked(workload, [0, 90], Calendar.of(2028)) is none
}

test "a run that moves into the year has to keep its order too" {
  // Of the December 31sts that are near, only 2026's is a Thursday.
  leader = "55 23 */30 12 thu takes=1m"
  expect allows(leader, "50 23 * * *", 0, 9)
  expect not allows(leader, "50 23 * * *", 0, 10)
}
