// When a job's runs are going, as stretches of minutes.

// From `from` up to but not including `to`, this many of a job's runs are going.
pub data Span { from: Int, to: Int, runs: Int }

// Returns the spans in which any run is going, in order. `starts` has to be in order too.
pub fn spans_of(starts: [Int], length: Int) -> List<Span> {
  var spans = List<Span>(), started = 0, ended = 0, from = 0
  while ended < starts.size {
    next_end = starts[ended] + length
    to = if started < starts.size { min(starts[started], next_end) } else { next_end }
    if started > ended { spans.push(Span { from, to, runs: started - ended }) }
    if started < starts.size and starts[started] == to { started += 1 }
    if next_end == to { ended += 1 }
    from = to
  }

  spans
}

// Returns the spans that have a minute from `from` up to `to`.
pub fn touching(spans: [Span], from: Int, to: Int) -> [Span] {
  rest = spans[spans.partition_point(span => span.to <= from)..]
  rest.first_items(rest.find_where(span => span.from >= to) else rest.size)
}

// Returns the parts of the spans that lie from `from` up to `to`.
pub fn clipped(spans: [Span], from: Int, to: Int) -> List<Span> {
  touching(spans, from, to)
    .map(span => Span { ..span, from: max(span.from, from), to: min(span.to, to) })
}

expect spans_of([0, 2, 3, 10], 3) == [
  Span { from: 0, to: 2, runs: 1 },
  Span { from: 2, to: 3, runs: 2 },
  Span { from: 3, to: 5, runs: 2 },
  Span { from: 5, to: 6, runs: 1 },
  Span { from: 10, to: 13, runs: 1 },
]
