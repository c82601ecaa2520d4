// Helpers for the tests in prices.tests and slides.tests, which also check the loads of a Usage.

pub type Small = Int where 1 <= it <= 4
pub type Offset = Int where -6 <= it <= 12

pub fn rising(offsets: [Offset]) -> List<Int> {
  Set.of(offsets).keys().map(each => Int(each)).sorted()
}

pub fn strain(loads: [Int], capacity: Int) -> Int {
  loads.sum(each => max(each - capacity, 0).pow(2))
}

pub fn unfolded(loads: [Int]) -> Folded {
  Folded(loads, List.filled_by(loads.size.ceil_div(1440), day => Size(day)))
}
