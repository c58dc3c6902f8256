// Decides whether a control or a calibrant reads close enough to its known concentration.
import ./fraction { Fraction }

// Whether |value - known| <= known * percent / 100, with the denominators cleared.
pub spec fn is_within(value: Fraction, known: Fraction, percent: Fraction) -> Bool {
  error = 100 * (value.top() * known.bottom() - known.top() * value.bottom()) * percent.bottom()
  allowed = known.top() * percent.top() * value.bottom()
  -allowed <= error <= allowed
}

pub fn is_close(value: Fraction, known: Fraction, percent: Fraction) -> Bool {
  claim result == is_within(value, known, percent)

  error = value.minus(known).abs().times(Fraction.of(100))
  allowed = known.times(percent)

  // The comparison has known's denominator on both sides, and `is_within` doesn't.
  spec left = error.top() * percent.bottom()
  spec right = allowed.top() * value.bottom()
  proof positive_factor_keeps_order(left, right, known.bottom())
  spec difference = value.top() * known.bottom() - known.top() * value.bottom()
  spec signed = 100 * difference * percent.bottom()
  proof positive_factor_keeps_order(0, 100 * difference, percent.bottom())
  prove left == if difference >= 0 { signed } else { -signed }

  not allowed.is_below(error)
}

proof fn positive_factor_keeps_order(a: Int, b: Int, factor: Int) {
  require factor > 0
  claim (a * factor <= b * factor) == (a <= b)
}
