// The search's working copy of one resource's load, and what it would cost to put a job at each of
// its shifts.
//
// A resource's *strain* is the square of its load above capacity, summed over the year's minutes.
// Squaring makes two small overloads better than one large one.
import big { Integer }
import ./calendar { minutes_per_day }
import ./folded { Folded }
import ./load { Margin }
import ./spans { Span, clipped, touching }

// What a resource's load is held to.
pub data Limits {
  capacity: Int,
  year_ceiling: Int,    // The year's peak before any job moved.
  margin_ceiling: Int,  // The same, with the margins.
}

pub fn Limits.new(capacity: Int, loads: [Int], margin: Margin) -> Limits {
  year = loads[margin..loads.size - margin]
  Limits { capacity, year_ceiling: load.peak(year), margin_ceiling: load.peak(loads) }
}

// No load passes these ceilings.
pub fn Limits.without_ceilings(capacity: Int) -> Limits {
  Limits { capacity, year_ceiling: Int.max_value(), margin_ceiling: Int.max_value() }
}

// Returns the strain that an extra load adds to one minute.
pub inline fn Limits.added_strain(self, before: Int, extra: Int) -> i128 {
  (excess_before, excess) = (max(before - @capacity, 0), max(before + extra - @capacity, 0))
  i128(excess - excess_before) * (excess + excess_before)
}

pub type Usage {
  pub readonly limits: Limits,
  pub loads: Folded,  // At each minute of the year, and of a margin on each side of it.
  pub readonly margin: Margin,
  pub readonly year_length: Size,
  pub readonly days_in_year: List<Int>,  // How many of the year's days are of each kind.
}

pub fn Usage.new(limits: Limits, take loads: Folded, margin: Margin) -> Usage {
  year_length = loads.size - 2 * margin
  var days_in_year = List.filled(loads.first_days.size, 0)
  for kind in loads.kinds[margin / minutes_per_day..][..year_length / minutes_per_day] {
    days_in_year[kind] += 1
  }

  Usage { limits, loads, margin, year_length, days_in_year }
}

// How many days' loads it holds in memory.
pub fn Usage.days_held(self) -> Size { @loads.first_days.size }

// Adds a job's runs, or with a negative amount takes them away.
pub fn Usage.add(edit self, spans: [Span], shift: Int, amount: Int) {
  for kind in 0..@days_held() {
    (low, high) = @first_day_of(kind)
    for span in touching(spans, low - @margin - shift, high - @margin - shift) {
      (from, to) = @indexes(span, shift, low, high)
      @loads.add(from, to, span.runs * amount)
    }
  }
}

// Returns where in `loads` the first day of a kind begins and ends.
pub fn Usage.first_day_of(self, kind: Size) -> (Int, Int) {
  low = @loads.first_days[kind] * minutes_per_day
  (low, min(low + minutes_per_day, @loads.size))
}

// Whether the spans meet an overload within the year.
pub fn Usage.is_overloaded_during(self, spans: [Span]) -> Bool {
  spans.any(span => {
    (from, to) = @indexes(span, 0, @margin, @margin + @year_length)
    @loads.is_ever_above(@limits.capacity, from, to)
  })
}

// Returns the part of `loads[low..high]` that the shifted span covers.
pub fn Usage.indexes(self, span: Span, shift: Int, low: Int, high: Int) -> (Int, Int) {
  offset = @margin + shift
  ((span.from + offset).clamp(low, high), (span.to + offset).clamp(low, high))
}

// Returns the strain that adding a job at each shift would add, or none where the load would pass
// a ceiling.
//
// A shift carries some of the job's minutes out of the year, and may bring others in. Those that
// leave aren't relieved by leaving, so it's charged for whichever of the two add more strain.
pub fn Usage.costs(self, spans: [Span], shifts: [Int], amount: Int) -> List<Integer?> {
  this_year =
    @harms(clipped(spans, 0, @year_length), shifts, amount, Harm { strain_in_year: baseline })
  other_years = @harms(
    clipped(spans, Int.min_value(), 0) + clipped(spans, @year_length, Int.max_value()),
    shifts,
    amount,
  )
  List.filled_by(shifts.size, at => {
    (own, other) = (this_year[at], other_years[at])
    strain = own.strain_in_year + max(own.strain_in_margins, other.strain_in_year)
    if own.breaches + other.breaches > 0 { none } else { above_baseline(strain) }
  })
}

// A year's strain may need all 128 bits, so it's counted up from here and not from 0.
const baseline = i128.min_value()

fn above_baseline(count: i128) -> Integer {
  if count < 0 { return Integer.from_i128(count - baseline) }
  Integer.from_i128(count).sub(Integer.from_i128(baseline))
}

// What a job adds: strain, and minutes above a ceiling.
data Harm { strain_in_year: i128 = 0, strain_in_margins: i128 = 0, breaches: Int = 0 }

// A span that stands for this many, which would all do the same harm at each shift.
data Repeat {
  span: Span,
  times: Int,
  previous: Size? = none,  // The position of the one before it at the same time of day.
}

// Enough to remember each day of the week.
const repeats_to_compare = 8

// Most days are like one shortly before, so a job's year folds into the spans of a few days.
fn Usage.repeats(self, spans: [Span], shifts: [Int]) -> List<Repeat> {
  // For brief runs and a few shifts that are far apart, comparing would take longer than counting.
  (earliest, latest) = (shifts[0], shifts[shifts.size - 1])
  minutes = spans.sum(span => span.to - span.from)
  if (latest - earliest) * spans.size > 2 * shifts.size * minutes {
    return spans.map(span => Repeat { span, times: 1 })
  }

  var repeats = List<Repeat>(), last_at: List<Size?> = List.filled(minutes_per_day, none)
  for span in spans {
    time_of_day = span.from.floor_mod(minutes_per_day)
    if @find_alike(repeats, last_at[time_of_day], span, earliest, latest) is some(at) {
      repeats[at].times += 1
    } else {
      repeats.push(Repeat { span, times: 1, previous: last_at[time_of_day] })
      last_at[time_of_day] = repeats.size - 1
    }
  }

  repeats
}

// Looks back from the repeat at `last`, through a few at the same time of day.
fn Usage.find_alike(
  self,
  repeats: [Repeat],
  last: Size?,
  span: Span,
  earliest: Int,
  latest: Int,
) -> Size? {
  var next = last
  for _ in 0..repeats_to_compare {
    at = try next
    if @are_alike(repeats[at].span, span, earliest, latest) { return at }
    next = repeats[at].previous
  }

  none
}

// Whether two spans, in order and at one time of day, meet the same loads at all of these shifts.
// They also have to stay within the year or within one margin, since those are counted apart.
fn Usage.are_alike(self, a: Span, b: Span, earliest: Int, latest: Int) -> Bool {
  (from, to) = (@margin + earliest, @margin + latest)
  borders = [0, @margin, @margin + @year_length, @loads.size]
  a.runs == b.runs
    and a.to - a.from == b.to - b.from
    and any at in 0..3 {
      borders[at] <= a.from + from and b.to + to <= borders[at + 1]
    }
    and @loads.repeats_after((b.from - a.from) / minutes_per_day, a.from + from, a.to + to)
}

// Each harm is added to `start`. `shifts` has to be in order.
fn Usage.harms(
  self,
  spans: [Span],
  shifts: [Int],
  amount: Int,
  start: Harm = Harm {},
) -> List<Harm> {
  if shifts.is_empty() { return [] }
  repeats = @repeats(spans, shifts)
  minutes = repeats.sum(each => each.span.to - each.span.from)
  var harms = List<Harm>(), harm = start
  for at, shift in shifts {
    if at > 0 and (shift - shifts[at - 1] - 1) * 2 * repeats.size < minutes {
      // With each minute later, a span only loses its first minute and gains a last one.
      for step in shifts[at - 1]..shift {
        for Repeat { span, times, previous: _ } in repeats {
          @count(edit harm, span.from + step, span.runs * amount, -times)
          @count(edit harm, span.to + step, span.runs * amount, times)
        }
      }
    } else {
      harm = start
      for Repeat { span, times, previous: _ } in repeats {
        for minute in span.from + shift..span.to + shift {
          @count(edit harm, minute, span.runs * amount, times)
        }
      }
    }

    harms.push(harm)
  }

  harms
}

// Adds to `harm` what an extra load does in so many minutes like this one, or if `times` is
// negative takes that away.
inline fn Usage.count(self, edit harm: Harm, minute: Int, extra: Int, times: Int) {
  before = @loads.get(@margin + minute) else return
  strain = @limits.added_strain(before, extra) * times
  if 0 <= minute < @year_length {
    harm.strain_in_year += strain
    harm.breaches += times * Int(before + extra > @limits.year_ceiling)
  } else {
    harm.strain_in_margins += strain
    harm.breaches += times * Int(before + extra > @limits.margin_ceiling)
  }
}
