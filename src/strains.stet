// Strain on several resources together, for both lengths of run.
//
// Resources have different units, so each one's strain is divided by its capacity squared. The sums
// are exact fractions, so that equally good shifts tie, and a huge strain can't hide a small one.
import big { Integer }
import ./goals { Goal, Lengths }

// How strain is measured: which of it counts, and the denominator of its fractions. Strains can
// only be added or compared if they were measured on the same scale.
pub data Scale { goal: Goal, denominator: Integer }

// Returns a scale for resources that have any of these capacities.
pub fn Scale.new(goal: Goal, capacities: [Int]) -> Scale {
  var product = Integer.from_int(1)
  for capacity in Set.of(capacities) { product = product.mul_int(capacity).mul_int(capacity) }
  Scale { goal, denominator: product }
}

// Returns what a resource's strain is multiplied by, to make it a numerator.
pub fn weight_of(capacity: Int, denominator: Integer) -> Integer {
  division =
    denominator.div_rem_floor(Integer.from_int(capacity).pow(2)) else panic("a capacity isn't 0")
  division.quotient
}

// The numerators of the two fractions. One that the goal doesn't count stays at 0.
pub data Strain { typical: Integer = Integer.from_int(0), overrun: Integer = Integer.from_int(0) }

pub fn Strain.add(edit self, lengths: Lengths, numerator: Integer) {
  match lengths {
    :typical => @typical = @typical.add(numerator)
    :overrun => @overrun = @overrun.add(numerator)
  }
}

pub fn Strain.plus(self, other: Strain) -> Strain {
  Strain { typical: @typical.add(other.typical), overrun: @overrun.add(other.overrun) }
}

pub fn Strain.minus(self, other: Strain) -> Strain {
  Strain { typical: @typical.sub(other.typical), overrun: @overrun.sub(other.overrun) }
}

pub fn Strain.is_zero(self) -> Bool { @typical.is_zero() and @overrun.is_zero() }

// Returns a negative number if it's the less, and 0 for a tie. The longer runs only settle ties.
pub fn Strain.compare(self, other: Strain) -> Int {
  order = @typical.compare(other.typical)
  if order != 0 { order } else { @overrun.compare(other.overrun) }
}
