expect spans_of([0, 2, 3, 10], 3) == [
  Span { from: 0, to: 2, runs: 1 },
  Span { from: 2, to: 3, runs: 2 },
  Span { from: 3, to: 5, runs: 2 },
  Span { from: 5, to: 6, runs: 1 },
  Span { from: 10, to: 13, runs: 1 },
]

type Small = Int where 1 <= it <= 4
type Offset = Int where -6 <= it <= 12

fn rising(offsets: [Offset]) -> List<Int> { Set.of(offsets).keys().map(each => Int(each)).sorted() }

fn strain(loads: [Int], capacity: Int) -> Int { loads.sum(each => max(each - capacity, 0).pow(2)) }

test "costs and loads are what adding each run a minute at a time gives" (
  background: [Small; 10],
  starts: List<Offset>,
  offsets: List<Offset>,
  length: Small,
  amount: Small,
  capacity: Small,
) {
  loads = background[..].map(each => Int(each)) + [9]
  (spans, shifts) = (spans_of(rising(starts), length), rising(offsets))
  costs = Usage(capacity, loads).costs(spans, shifts, amount)
  for at, shift in shifts {
    var expected = copy loads, usage = Usage(capacity, loads)
    var meets_overload = false
    for start in rising(starts) {
      for minute in max(start + shift, 0)..min(start + shift + length, loads.size) {
        expected[minute] += amount
        if loads[minute] > capacity { meets_overload = true }
      }
    }

    added = F64(strain(expected, capacity) - strain(loads, capacity)) / F64(capacity * capacity)
    expect costs[at] == if expected.any(each => each > 9) { F64.infinity() } else { added }
    expect usage.is_overloaded_during(spans, shift) == meets_overload
    usage.add(spans, shift, amount)
    expect usage.loads == expected
  }
}
