type Few = Int where -2 <= it <= 2

fn strain_of(typical: Int, overrun: Int) -> Strain {
  Strain(:typical, Integer.from_int(typical)).plus(Strain(:overrun, Integer.from_int(overrun)))
}

test "strains add, subtract and compare as pairs of numbers do" (a: Few, b: Few, c: Few, d: Few) {
  (one, other) = (strain_of(a, b), strain_of(c, d))
  expect one.plus(other) == strain_of(a + c, b + d)
  expect one.minus(other) == strain_of(a - c, b - d)
  expect one.compare(other).sign() == Int((a, b) > (c, d)) - Int((a, b) < (c, d))
  expect one.minus(other).is_zero() == ((a, b) == (c, d))
}
