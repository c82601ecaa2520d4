import ./proposing { proposal_for }

// Returns each job's shift, where `count` reports come after orders and rates. All of the reports
// have to take the same one, which is listed last. No group has orders and all of the reports.
fn shifts_with_reports(first: Str, report: Str, others: [Str], count: Size = 13) -> List<Int> {
  var text = "resource db 1\nresource net {count}\njob orders {first}\n"
  for other in others { text.add("job {other}\n") }
  text.add("job rates 0 22 * * * takes=30m move=+2h\n")
  for at in 0..count { text.add("job report{at} {report} after=orders,rates\n") }
  shifts = proposal_for(text).shifts
  [shift] = Set.of(shifts.last_items(count)).keys() else panic("the reports should keep together")
  shifts[..others.size + 1] + [shift]
}

const billing = "billing 0 0 * * * takes=1h uses=db pinned"
const orders = "0 0 * * * takes=30m uses=db move=+1h"

test "any number of jobs are pushed, as far as is needed and allowed" {
  count = each(11, 12, 60)
  expect shifts_with_reports(orders, "40 0 * * * takes=10m move=2h", [billing], count)
    == [60, 0, 50]
  expect shifts_with_reports(orders, "40 0 * * sun takes=10m move=30m", [billing], count)
    == [40, 0, 30]
}

test "jobs that are pushed go on past a peak that they would raise" {
  sync = "sync 30 1 * * * takes=15m uses=net:13 pinned"
  expect shifts_with_reports(orders, "30 0 * * * takes=10m uses=net move=2h", [billing, sync])
    == [60, 0, 0, 75]
}

test "a push keeps the cures that were made" {
  expect shifts_with_reports(orders, "0 0 * * * takes=10m move=2h", [billing]) == [60, 0, 90]
}

test "a job that isn't linked comes back once a push has made room" {
  short = "billing 0 0 * * * takes=20m uses=db pinned"
  sweep = "sweep 20 0 * * * takes=40m uses=db move=+5m"
  expect shifts_with_reports(orders, "30 0 * * * takes=10m move=2h", [short, sweep])
    == [60, 0, 0, 60]
}

test "no jobs are pushed just to get an overload out of the year" {
  expect shifts_with_reports(
    "0 23 * * fri takes=40m uses=db:2 move=+1h",
    "40 23 * * * takes=5m move=2h",
    [],
  ) == [0, 0]
}
