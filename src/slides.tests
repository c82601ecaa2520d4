import ./folded { Folded }
import ./spans { spans_of }
import ./usage { Limits, Offset, Small, rising, strain }

// The year has 4 days and each margin 1. The job runs on every other day, so there are two kinds.
test "sliding a job changes the loads and the strain as lifting and placing it does" (
  background: [Small; 5],
  starts: List<Offset>,
  from: Offset,
  to: Offset,
  length: Small,
  capacity: Small,
  ceiling: Small,
) {
  loads = List.filled_by(6 * 1440, at => Int(background[(at + at / 1440 % 2) % 5]))
  all_starts = [-1, 1, 3, 5].flat_map(day => rising(starts).map(time => day * 1440 + time))
  spans = spans_of(all_starts, length)
  [before, after] = [from, to].map(shift => {
    List.filled_by(loads.size, at => {
      loads[at] + all_starts.count(start => 0 <= at - 1440 - shift - start < length)
    })
  }) else panic("there are two shifts")

  limits = Limits { capacity, year_ceiling: ceiling, margin_ceiling: 9 }
  var usage = Usage(limits, Folded(before, [0, 1, 0, 1, 0, 1]), 1440)
  effect = slide(edit usage, spans, from, to, 1)
  expect every at, load in after { usage.loads.get(at) == load }
  expect effect.strain
    == strain(after[1440..5 * 1440], capacity) - strain(before[1440..5 * 1440], capacity)
  expect 3 * effect.breaches
    == after.count(load => load > ceiling) - before.count(load => load > ceiling)
}
