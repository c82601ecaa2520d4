// What each of a job's shifts would cost, on all of its resources together.
import big { Integer }
import ./goals { Lengths }
import ./strains { Scale, Strain, weight_of }

pub type Costs {
  pub readonly strains: List<Strain?>,  // There's none for a shift that would raise a peak.
}

pub fn Costs.new(shift_count: Size) -> Costs {
  Costs { strains: List.filled_by(shift_count, _ => some(Strain {})) }
}

// Adds one resource's price of each shift, for runs of these lengths. If the scale doesn't count
// their strain, it only rules out the shifts that have no price.
pub fn Costs.add(edit self, prices: [Integer?], capacity: Int, lengths: Lengths, scale: Scale) {
  require prices.size == @strains.size

  (is_counted, weight) = (scale.goal.counts(lengths), weight_of(capacity, scale.denominator))
  for at, price in prices {
    if price is none { @strains[at] = none }
    if is_counted
        and price is some(more)
        and not more.is_zero()
        and edit @strains[at] is some(sum) {
      sum = sum.plus(Strain(lengths, more.mul(weight)))
    }
  }
}

// Returns the costs at these positions.
pub fn Costs.picked(self, positions: [Int]) -> Costs {
  Costs { strains: positions.map(at => @strains[at]) }
}

// Returns the positions of the shifts that cost the least, of those that raise no peak.
pub fn Costs.cheapest(self) -> List<Size> {
  var positions = List<Size>(), least = Strain {}
  for at, strain in @strains {
    cost = strain else continue
    order = cost.compare(least)
    if positions.is_empty() or order < 0 {
      (positions, least) = ([at], cost)
    } else if order == 0 {
      positions.push(at)
    }
  }

  positions
}
