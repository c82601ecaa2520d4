import ./spans { spans_of }
import ./usage { Limits, Offset, Small, rising, strain, unfolded }

// What is added in the 11 minutes from `from` on, as far as there are loads for them.
fn added_strain(before: [Int], after: [Int], from: Int, capacity: Int) -> Int {
  (low, high) = (from.clamp(0, before.size), (from + 11).clamp(0, before.size))
  strain(after[low..high], capacity) - strain(before[low..high], capacity)
}

fn peak(loads: [Int]) -> Int { loads.max() else panic("there are minutes") }

// The year has 11 minutes, and a margin of 2 on each side.
test "prices and loads are what adding each run a minute at a time gives" (
  background: [Small; 13],
  last_load: Offset,
  starts: List<Offset>,
  offsets: List<Offset>,
  length: Small,
  amount: Small,
  capacity: Small,
) {
  small = background[..].map(each => Int(each))
  loads = small[..12] + [9, small[12], last_load + 6]
  limits = Limits(capacity, loads, 2)
  (spans, shifts) = (spans_of(rising(starts), length), rising(offsets))
  prices = price_shifts(Usage(limits, unfolded(loads), 2), spans, shifts, amount)
  for at, shift in shifts {
    var expected = copy loads, usage = Usage(limits, unfolded(loads), 2)
    var meets_overload = false
    for start in rising(starts) {
      for minute in max(start + shift, -2)..min(start + shift + length, 13) {
        expected[minute + 2] += amount
        if 0 <= minute < 11 and loads[minute + 2] > capacity { meets_overload = true }
      }
    }

    // The greater of what is added to the year's minutes, and to those that they have moved to.
    added = max(
      added_strain(loads, expected, 2, capacity),
      added_strain(loads, expected, 2 + shift, capacity),
    )
    raises_peak = peak(expected[2..13]) > 9 or peak(expected) > peak(loads)
    expect prices[at] == if raises_peak { none } else { Integer.from_int(added) }
    shifted = spans_of(rising(starts).map(start => start + shift), length)
    expect usage.is_overloaded_during(shifted) == meets_overload
    usage.add(spans, shift, amount)
    expect usage.loads == unfolded(expected)
  }
}

test "a leap year of twice the largest load has its exact strain" {
  (length, load) = (366 * 1440, 1 << 54)
  usage = Usage(Limits.without_ceilings(1), unfolded(List.filled(length + 4, 0)), 2)
  exact = Integer.from_int(load - 1).pow(2).mul_int(length)
  expect price_shifts(usage, [Span { from: -9, to: length + 9, runs: 2 }], [-2, -1, 0, 2], load / 2)
    .all(price => price == exact)
}

// The year has 6 days and each margin 3, which are all alike but for one minute near a midnight.
test "folding the spans that repeat changes no price" (
  day: [Small; 5],
  odd_day: Small,
  odd_minute: Offset,
  odd_load: Small,
  starts: List<Small>,
  offsets: List<Small>,
  length: Small,
  capacity: Small,
) {
  var loads = List.filled_by(12 * 1440, at => Int(day[at % 5]))
  loads[2 * odd_day * 1440 + odd_minute] += odd_load
  usage = Usage(Limits(capacity, loads, 3 * 1440), unfolded(loads), 3 * 1440)
  times = rising(starts.map(start => Offset(start)))
  all_starts =
    List.filled_by(14, at => times.map(time => (at - 4) * 1440 + time - 3)).flat_map(each => each)
  (spans, shifts) =
    (spans_of(all_starts, length), rising(offsets.map(offset => Offset(offset - 2))))
  alone = spans.map(span => charges(usage, [span], shifts, 1))
  for at, charge in charges(usage, spans, shifts, 1) {
    expect charge.strain_in_year == alone.sum(each => each[at].strain_in_year)
    expect charge.strain_in_margins == alone.sum(each => each[at].strain_in_margins)
    expect charge.breaches == alone.sum(each => each[at].breaches)
  }
}
