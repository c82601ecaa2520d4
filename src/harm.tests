import ./job_file

fn jobs_of(text: Str) -> List<Job> { job_file.parse("{resources_text}{text}").jobs }

const resources_text = "resource db 1\nresource net 3\nresource huge 9007199254740991\n"

test "minutes too early come first, and then overloads as a share of capacity, squared" {
  ranked = [
    "job a 0 0 * * * takes=1h uses=db,net:3 pinned",
    "job a 0 0 1 1 * takes=1m uses=huge:9007199254740992 pinned",
    "job a 0 0 1 1 * takes=8m uses=net:4 pinned",
    "job a 0 0 1 1 * takes=1m uses=db:2 pinned",
    "job a 0 0 1 1 * takes=1m uses=db:2,huge:9007199254740992 pinned",
    "job a 0 0 1 1 * takes=3m uses=db:2 pinned",
    "job a 0 0 1 1 * takes=1m uses=db:3 pinned",
    "job a 0 0 * * * takes=1m uses=db:9007199254740992 pinned",
    "job a 0 0 1 1 * takes=1m uses=db:9 pinned\njob b 0 0 1 1 * takes=1m pinned after=a",
    "job a 0 0 1 1 * takes=2m pinned\njob b 0 0 1 1 * takes=1m pinned after=a",
  ].map(text => jobs_of(text))
  (resources, calendar) = (job_file.parse(resources_text).resources, Calendar.of(2027))
  for at in 1..ranked.size {
    expect is_as_good(ranked[at - 1], ranked[at], resources, calendar)
    expect not is_as_good(ranked[at], ranked[at - 1], resources, calendar)
  }
}

test "one resource may lose just what another gains, and minutes of other years don't count" {
  (resources, calendar) = (job_file.parse(resources_text).resources, Calendar.of(2027))
  one = jobs_of("job a 0 0 1 1 * takes=9m uses=net:4 pinned")

  // December 31 is a Friday in 2027, and not in 2026.
  other = jobs_of("job a 59 23 */30 12 fri takes=1h uses=db:2 pinned")
  expect is_as_good(one, other, resources, calendar) and is_as_good(other, one, resources, calendar)
}
