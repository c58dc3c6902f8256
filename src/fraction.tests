fn part(top: Int, bottom: Int) -> Fraction { Fraction.of(top).over(Fraction.of(bottom)) }

test "tenths add up exactly" {
  expect part(1, 10).plus(part(2, 10)).equals(part(3, 10))
  expect part(1, 3).minus(part(1, 2)).equals(part(-1, 6))
  expect part(-2, 3).times(part(3, 4)).abs().equals(part(1, 2))
}

test "fractions are compared by value" {
  expect part(1, 2).equals(part(2, 4))
  expect not part(1, 2).equals(part(2, 3))
  expect part(-1, 2).is_below(part(-1, 3))
  expect not Fraction.of(0).is_positive()
}

test "each operation undoes its opposite, past the size of an Int" (a: Int, b: Int, c: u32) {
  (start, step, factor) = (part(a, 7), part(b, 9), part(Int(c) + 1, 11))
  expect start.plus(step).minus(step).equals(start)
  expect start.times(factor).over(factor).equals(start)
}
