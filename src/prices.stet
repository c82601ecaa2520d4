// The *price* of a shift on one resource: the strain that a lifted job would add if it went there.
import big { Integer }
import ./repeats { Repeat, fold_repeats }
import ./spans { Span, clipped }
import ./usage { Usage }

// What some spans add at one shift: strain, and minutes above a ceiling.
data Charge { strain_in_year: i128 = 0, strain_in_margins: i128 = 0, breaches: Int = 0 }

// Returns the price of each shift, or none where the load would pass a ceiling.
//
// A shift carries some of the job's minutes out of the year, and may bring others in. Those that
// leave aren't relieved by leaving, so it's charged for whichever of the two add more strain.
pub fn price_shifts(usage: Usage, spans: [Span], shifts: [Int], amount: Int) -> List<Integer?> {
  inside = clipped(spans, 0, usage.year_length)
  this_year = charges(usage, inside, shifts, amount, Charge { strain_in_year: baseline })
  outside = clipped(spans, Int.min_value(), 0) + clipped(spans, usage.year_length, Int.max_value())
  other_years = charges(usage, outside, shifts, amount)
  List.filled_by(shifts.size, at => {
    (own, other) = (this_year[at], other_years[at])
    strain = own.strain_in_year + max(own.strain_in_margins, other.strain_in_year)
    if own.breaches + other.breaches > 0 { none } else { above_baseline(strain) }
  })
}

// A year's strain may need all 128 bits, so it's counted up from here and not from 0.
const baseline = i128.min_value()

fn above_baseline(count: i128) -> Integer {
  if count < 0 { return Integer.from_i128(count - baseline) }
  Integer.from_i128(count).sub(Integer.from_i128(baseline))
}

// Returns the charge at each shift, added to `start`. `shifts` has to be in order.
fn charges(
  usage: Usage,
  spans: [Span],
  shifts: [Int],
  amount: Int,
  start: Charge = Charge {},
) -> List<Charge> {
  if shifts.is_empty() { return [] }
  repeats = fold_repeats(usage, spans, shifts)
  minutes = repeats.sum(each => each.span.to - each.span.from)
  var all = List<Charge>(), charge = start
  for at, shift in shifts {
    if at > 0 and (shift - shifts[at - 1] - 1) * 2 * repeats.size < minutes {
      // With each minute later, a span only loses its first minute and gains a last one.
      for step in shifts[at - 1]..shift {
        for Repeat { span, times, previous: _ } in repeats {
          count(usage, edit charge, span.from + step, span.runs * amount, -times)
          count(usage, edit charge, span.to + step, span.runs * amount, times)
        }
      }
    } else {
      charge = start
      for Repeat { span, times, previous: _ } in repeats {
        for minute in span.from + shift..span.to + shift {
          count(usage, edit charge, minute, span.runs * amount, times)
        }
      }
    }

    all.push(charge)
  }

  all
}

// Adds to `charge` what an extra load does in so many minutes like this one, or if `times` is
// negative takes that away.
inline fn count(usage: Usage, edit charge: Charge, minute: Int, extra: Int, times: Int) {
  before = usage.loads.get(usage.margin + minute) else return
  strain = usage.limits.added_strain(before, extra) * times
  if 0 <= minute < usage.year_length {
    charge.strain_in_year += strain
    charge.breaches += times * Int(before + extra > usage.limits.year_ceiling)
  } else {
    charge.strain_in_margins += strain
    charge.breaches += times * Int(before + extra > usage.limits.margin_ceiling)
  }
}
