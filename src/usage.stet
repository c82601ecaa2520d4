// The search's working copy of one resource's load, and the limits that it's held to. prices.stet
// and slides.stet work out what a move would do to it.
//
// A resource's *strain* is the square of its load above capacity, summed over the year's minutes.
// Squaring makes two small overloads better than one large one.
import ./calendar { minutes_per_day }
import ./folded { Folded }
import ./load { Margin }
import ./spans { Span, touching }

// What a resource's load is held to.
pub data Limits {
  capacity: Int,
  year_ceiling: Int,    // The year's peak before any job moved.
  margin_ceiling: Int,  // The same, with the margins.
}

pub fn Limits.new(capacity: Int, loads: [Int], margin: Margin) -> Limits {
  year = loads[margin..loads.size - margin]
  Limits { capacity, year_ceiling: load.peak(year), margin_ceiling: load.peak(loads) }
}

// No load passes these ceilings.
pub fn Limits.without_ceilings(capacity: Int) -> Limits {
  Limits { capacity, year_ceiling: Int.max_value(), margin_ceiling: Int.max_value() }
}

// Returns the strain that an extra load adds to one minute.
pub inline fn Limits.added_strain(self, before: Int, extra: Int) -> i128 {
  (excess_before, excess) = (max(before - @capacity, 0), max(before + extra - @capacity, 0))
  i128(excess - excess_before) * (excess + excess_before)
}

pub type Usage {
  pub readonly limits: Limits,
  pub loads: Folded,  // At each minute of the year, and of a margin on each side of it.
  pub readonly margin: Margin,
  pub readonly year_length: Size,
  pub readonly days_in_year: List<Int>,  // How many of the year's days are of each kind.
}

pub fn Usage.new(limits: Limits, take loads: Folded, margin: Margin) -> Usage {
  year_length = loads.size - 2 * margin
  var days_in_year = List.filled(loads.first_days.size, 0)
  for kind in loads.kinds[margin / minutes_per_day..][..year_length / minutes_per_day] {
    days_in_year[kind] += 1
  }

  Usage { limits, loads, margin, year_length, days_in_year }
}

// How many days' loads it holds in memory.
pub fn Usage.days_held(self) -> Size { @loads.first_days.size }

// Adds a job's runs, or with a negative amount takes them away.
pub fn Usage.add(edit self, spans: [Span], shift: Int, amount: Int) {
  for kind in 0..@days_held() {
    (low, high) = @first_day_of(kind)
    for span in touching(spans, low - @margin - shift, high - @margin - shift) {
      (from, to) = @indexes(span, shift, low, high)
      @loads.add(from, to, span.runs * amount)
    }
  }
}

// Returns where in `loads` the first day of a kind begins and ends.
pub fn Usage.first_day_of(self, kind: Size) -> (Int, Int) {
  low = @loads.first_days[kind] * minutes_per_day
  (low, min(low + minutes_per_day, @loads.size))
}

// Whether the spans meet an overload within the year.
pub fn Usage.is_overloaded_during(self, spans: [Span]) -> Bool {
  spans.any(span => {
    (from, to) = @indexes(span, 0, @margin, @margin + @year_length)
    @loads.is_ever_above(@limits.capacity, from, to)
  })
}

// Returns the part of `loads[low..high]` that the shifted span covers.
pub fn Usage.indexes(self, span: Span, shift: Int, low: Int, high: Int) -> (Int, Int) {
  offset = @margin + shift
  ((span.from + offset).clamp(low, high), (span.to + offset).clamp(low, high))
}
