// What each of a job's shifts would cost, on all of its resources together.
//
// Resources have different units, so each one's strain is divided by its capacity squared. The sums
// are exact fractions, so that equally good shifts tie, and a huge strain can't hide a small one.
import big { Integer }

pub type Costs {
  numerators: List<Integer?>,  // There's none for a shift that would raise a peak.
  denominator: Integer,
}

pub fn Costs.new(shift_count: Size) -> Costs {
  Costs {
    numerators: List.filled_by(shift_count, _ => some(Integer.from_int(0))),
    denominator: Integer.from_int(1),
  }
}

// Adds one resource's strain at each shift.
pub fn Costs.add(edit self, strains: [i128?], capacity: Int) {
  require strains.size == @numerators.size

  square = Integer.from_int(capacity).pow(2)
  for at, strain in strains {
    @numerators[at] = match (@numerators[at], strain) {
      (some(sum), some(more)) => sum.mul(square).add(Integer.from_i128(more).mul(@denominator))
      else => none
    }
  }

  @denominator = @denominator.mul(square)
}

// Returns the positions of the shifts that cost the least, of those that raise no peak.
pub fn Costs.cheapest(self) -> List<Size> {
  var positions = List<Size>(), least: Integer? = none
  for at, numerator in @numerators {
    cost = numerator else continue
    if least is none or least is some(so_far) and cost.compare(so_far) < 0 {
      (positions, least) = ([], cost)
    }

    if least == cost { positions.push(at) }
  }

  positions
}
