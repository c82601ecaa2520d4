// Strain on several resources together, for both lengths of run.
//
// Resources have different units, so each one's strain is divided by its capacity squared. The sums
// are exact fractions, so that equally good shifts tie, and a huge strain can't hide a small one.
import big { Integer }
import ./goals { Goal, Lengths }

// How strain is measured: which of it counts, and the denominator of its fractions. Strains can
// only be added or compared if they were measured on the same scale.
pub data Scale { goal: Goal, denominator: Integer }

// Returns a scale for resources that have any of these capacities.
pub fn Scale.new(goal: Goal, capacities: [Int]) -> Scale {
  var product = Integer.from_int(1)
  for capacity in Set.of(capacities) { product = product.mul_int(capacity).mul_int(capacity) }
  Scale { goal, denominator: product }
}

// Returns what a resource's strain is multiplied by, to make it a numerator.
pub fn weight_of(capacity: Int, denominator: Integer) -> Integer {
  division =
    denominator.div_rem_floor(Integer.from_int(capacity).pow(2)) else panic("a capacity isn't 0")
  division.quotient
}

// The numerators of the two fractions. One that the goal doesn't count stays at 0.
data Parts { typical: Integer = Integer.from_int(0), overrun: Integer = Integer.from_int(0) }

// The search holds and copies a great many, so the parts are shared, and a strain of 0 has none.
pub data Strain { parts: Frozen<Parts>? = none }

pub fn Strain.new(lengths: Lengths, take numerator: Integer) -> Strain {
  Strain.of_parts(match lengths {
    :typical => Parts { typical: numerator }
    :overrun => Parts { overrun: numerator }
  })
}

fn Strain.of_parts(take parts: Parts) -> Strain {
  if parts.typical.is_zero() and parts.overrun.is_zero() { return Strain {} }
  Strain { parts: Frozen.of(parts) }
}

pub fn Strain.is_zero(self) -> Bool { @parts is none }

pub fn Strain.plus(self, other: Strain) -> Strain {
  own = @parts else return other
  more = other.parts else return self
  Strain.of_parts(Parts {
    typical: sum(own.typical, more.typical),
    overrun: sum(own.overrun, more.overrun),
  })
}

// Adding takes time even with 0, which one of the parts usually is.
fn sum(a: Integer, b: Integer) -> Integer {
  if b.is_zero() { a } else { a.add(b) }
}

pub fn Strain.minus(self, other: Strain) -> Strain {
  less = other.parts else return self
  @plus(Strain.of_parts(Parts { typical: less.typical.neg(), overrun: less.overrun.neg() }))
}

// Returns a negative number if it's less than the other, and 0 for a tie. The longer runs only
// settle ties.
pub fn Strain.compare(self, other: Strain) -> Int {
  own = @parts else return -other.sign()
  others = other.parts else return @sign()
  order = own.typical.compare(others.typical)
  if order != 0 { order } else { own.overrun.compare(others.overrun) }
}

pub fn Strain.sign(self) -> Int {
  parts = @parts else return 0
  if parts.typical.is_zero() { parts.overrun.sign() } else { parts.typical.sign() }
}
