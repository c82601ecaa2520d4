// What each of a job's shifts would cost, on all of its resources together.
//
// Resources have different units, so each one's strain is divided by its capacity squared. The sums
// are exact fractions, so that equally good shifts tie, and a huge strain can't hide a small one.
import big { Integer }

// Returns a denominator for costs on resources that have any of these capacities.
pub fn denominator_for(capacities: [Int]) -> Integer {
  var product = Integer.from_int(1)
  for capacity in Set.of(capacities) { product = product.mul_int(capacity).mul_int(capacity) }
  product
}

// Returns a denominator with which the least strain outweighs any sum of costs over this one. Such
// a sum has under 2^62 strains, and each is under 2^128.
pub fn outranking(denominator: Integer) -> Integer { denominator.mul(denominator).shl(191) }

// Returns what a resource's strain is multiplied by, to make it a numerator.
pub fn weight_of(capacity: Int, denominator: Integer) -> Integer {
  division =
    denominator.div_rem_floor(Integer.from_int(capacity).pow(2)) else panic("a capacity isn't 0")
  division.quotient
}

pub type Costs {
  pub readonly numerators: List<Integer?>,  // There's none for a shift that would raise a peak.
  denominator: Integer,
}

pub fn Costs.new(shift_count: Size, denominator: Integer) -> Costs {
  Costs { numerators: List.filled_by(shift_count, _ => some(Integer.from_int(0))), denominator }
}

// Adds one resource's strain at each shift.
pub fn Costs.add(edit self, strains: [Integer?], capacity: Int) {
  require strains.size == @numerators.size

  weight = weight_of(capacity, @denominator)
  for at, strain in strains {
    if strain is some(more) and more.is_zero() { continue }
    @numerators[at] = match (@numerators[at], strain) {
      (some(sum), some(more)) => sum.add(more.mul(weight))
      else => none
    }
  }
}

// Adds other costs for the same shifts.
pub fn Costs.add_all(edit self, other: Costs) {
  require other.numerators.size == @numerators.size

  for at, numerator in other.numerators {
    if numerator is some(more) and more.is_zero() { continue }
    @numerators[at] = match (@numerators[at], numerator) {
      (some(sum), some(more)) => sum.add(more)
      else => none
    }
  }
}

// Returns the costs at these positions.
pub fn Costs.picked(self, positions: [Int]) -> Costs {
  Costs { numerators: positions.map(at => @numerators[at]), denominator: @denominator }
}

// Returns the positions of the shifts that cost the least, of those that raise no peak.
pub fn Costs.cheapest(self) -> List<Size> {
  var positions = List<Size>(), least: Integer? = none
  for at, numerator in @numerators {
    cost = numerator else continue
    if least is none or least is some(so_far) and cost.compare(so_far) < 0 {
      (positions, least) = ([], cost)
    }

    if least == cost { positions.push(at) }
  }

  positions
}
