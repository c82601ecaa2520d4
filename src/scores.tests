import big { Integer }
import ./calendar { Calendar }
import ./job_file

test "minutes too early come first, then strain, then distance, and then later is better" {
  one = Integer.from_int(1)
  ranked = [
    Score { moved: Distance(5) },
    Score { moved: Distance(-5) },
    Score { moved: Distance(6) },
    Score { strain: Strain(:overrun, one) },
    Score { strain: Strain(:overrun, one.shl(200)) },
    Score { strain: Strain(:typical, one) },
    Score { strain: Strain(:typical, one).plus(Strain(:overrun, one)) },
    Score { strain: Strain(:typical, one.shl(200)) },
    Score { early: 1 },
  ]
  for at, score in ranked {
    for other_at, other in ranked { expect score.beats(other) == (at < other_at) }
  }
}

type Near = Int where -12 <= it <= 12
type Few = Int where 0 <= it <= 3

test "the best replies are those that trying every place finds" (
  scores: [(Few, Few)?; 25],
  some_shifts: List<Near>,
  takes: Few,
  is_leader: Bool,
) {
  // The runs start 1, 4 and 6 minutes after their leader's, and at least 9 before its next.
  jobs = job_file.parse("""
    job a */15 0 1 1 *     takes={1 + 3 * takes}m pinned
    job b 1,19,36 0 1 1 * takes=1m pinned after=a
    """).jobs
  link = Link(jobs, 1, 0, 0, Calendar.of(2027))
  shifts = Set.of(some_shifts).keys().map(shift => Int(shift)).sorted()
  var places = List<Place>()
  for at, drawn in scores {
    (early, moved) = drawn else continue
    places.push(Place { shift: at - 12, score: Score { early, moved: Distance(moved) } })
  }

  replies = best_replies(link, if is_leader { 0 } else { 1 }, shifts, places)
  for at, shift in shifts {
    all = places.filter_map(place => {
      lag = if is_leader { place.shift - shift } else { shift - place.shift }
      (place.score.early + (try link.early_at_lag(lag)), place.score.moved)
    })

    expect replies[at].map(score => (score.early, score.moved)) == all.min()
  }
}
