// Slides a job's loads from one shift to another, without lifting it. Only the ends of its spans
// change, so that's quick if the shifts are close.
import ./goals { Lengths }
import ./spans { Span, touching }
import ./usage { Usage }

// What a slide adds to a resource's strain in the year, and to its minutes above a ceiling.
pub data Effect { strain: i128 = 0, breaches: Int = 0 }

// The effects of many slides, added up.
pub data Tally {
  strains: [Map<Text, i128>; 2] = [Map(), Map()],  // For each of the Lengths, and each resource.
  breaches: Int = 0,
}

pub fn Tally.add(edit self, lengths: Lengths, resource: Str, effect: Effect) {
  if effect.strain != 0 {
    @strains[Int(lengths)].get_or_insert(resource, 0) += effect.strain
  }

  @breaches += effect.breaches
}

// Moves a job's runs on one resource. The year and its margins have to be whole days.
pub fn slide(edit usage: Usage, spans: [Span], from: Int, to: Int, amount: Int) -> Effect {
  (earlier, later) = (min(from, to), max(from, to))
  var total = Effect {}
  for kind in 0..usage.days_held() {
    (low, high) = usage.first_day_of(kind)
    days = usage.days_in_year[kind]
    ceiling = if days > 0 { usage.limits.year_ceiling } else { usage.limits.margin_ceiling }
    var day = Effect {}
    for span in touching(spans, low - usage.margin - later, high - usage.margin - earlier) {
      width = min(later - earlier, span.to - span.from)
      extra = span.runs * amount * (to - from).sign()
      head = usage.indexes(Span { ..span, to: span.from + width }, earlier, low, high)
      tail = usage.indexes(Span { ..span, from: span.to - width }, later, low, high)
      add_and_count(edit usage, head, -extra, ceiling, edit day)
      add_and_count(edit usage, tail, extra, ceiling, edit day)
    }

    total.strain += day.strain * days
    total.breaches += day.breaches
  }

  total
}

// Adds to the loads of some minutes of one day, and counts what that does.
inline fn add_and_count(
  edit usage: Usage,
  minutes: (Int, Int),
  extra: Int,
  ceiling: Int,
  edit day: Effect,
) {
  (from, to) = minutes
  if from == to { return }
  for before in usage.loads.stretch(from, to) {
    day.strain += usage.limits.added_strain(before, extra)
    day.breaches += Int(before + extra > ceiling) - Int(before > ceiling)
  }

  usage.loads.add(from, to, extra)
}
