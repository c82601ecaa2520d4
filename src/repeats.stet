// Finds the spans of a job that meet the same loads, so that only one of them has to be priced.
//
// folded.stet isn't enough for that. It saves memory, by sharing the days that are alike wherever
// any job moves, and a job still has a span on each of them. Besides, one monthly or year-long job
// can make many kinds of day that look the same at the hours that another job can reach. So this
// compares just those minutes, with the loads as they are now.
import ./calendar { minutes_per_day }
import ./spans { Span }
import ./usage { Usage }

// A span that stands for this many, which would all have the same price at each shift.
pub data Repeat {
  span: Span,
  times: Int,
  previous: Size? = none,  // The position of the one before it at the same time of day.
}

// Enough to remember each day of the week.
const repeats_to_compare = 8

// Most days are like one shortly before, so a job's year folds into the spans of a few days.
// `shifts` has to be in order, and can't be empty.
pub fn fold_repeats(usage: Usage, spans: [Span], shifts: [Int]) -> List<Repeat> {
  // For brief runs and a few shifts that are far apart, comparing would take longer than counting.
  (earliest, latest) = (shifts[0], shifts[shifts.size - 1])
  minutes = spans.sum(span => span.to - span.from)
  if (latest - earliest) * spans.size > 2 * shifts.size * minutes {
    return spans.map(span => Repeat { span, times: 1 })
  }

  var repeats = List<Repeat>(), last_at: List<Size?> = List.filled(minutes_per_day, none)
  for span in spans {
    time_of_day = span.from.floor_mod(minutes_per_day)
    if find_alike(usage, repeats, last_at[time_of_day], span, earliest, latest) is some(at) {
      repeats[at].times += 1
    } else {
      repeats.push(Repeat { span, times: 1, previous: last_at[time_of_day] })
      last_at[time_of_day] = repeats.size - 1
    }
  }

  repeats
}

// Looks back from the repeat at `last`, through a few at the same time of day.
fn find_alike(
  usage: Usage,
  repeats: [Repeat],
  last: Size?,
  span: Span,
  earliest: Int,
  latest: Int,
) -> Size? {
  var next = last
  for _ in 0..repeats_to_compare {
    at = try next
    if are_alike(usage, repeats[at].span, span, earliest, latest) { return at }
    next = repeats[at].previous
  }

  none
}

// Whether two spans, in order and at one time of day, meet the same loads at all of these shifts.
// They also have to stay within the year or within one margin, since those are counted apart.
fn are_alike(usage: Usage, a: Span, b: Span, earliest: Int, latest: Int) -> Bool {
  (from, to) = (usage.margin + earliest, usage.margin + latest)
  borders = [0, usage.margin, usage.margin + usage.year_length, usage.loads.size]
  a.runs == b.runs
    and a.to - a.from == b.to - b.from
    and any at in 0..3 {
      borders[at] <= a.from + from and b.to + to <= borders[at + 1]
    }
    and usage.loads.repeats_after((b.from - a.from) / minutes_per_day, a.from + from, a.to + to)
}
