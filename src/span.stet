import ./fraction { Fraction, at_most }
import ./rational { Rational }

// Everything from `low` to `high`, with both ends included.
pub data Span { low: Fraction, high: Fraction }

pub spec fn Span.starts_above(self, value: Rational) -> Bool {
  not rational.of(@low).is_at_most(value)
}

pub spec fn Span.ends_below(self, value: Rational) -> Bool {
  not value.is_at_most(rational.of(@high))
}

pub spec fn Span.covers(self, value: Rational) -> Bool {
  not @starts_above(value) and not @ends_below(value)
}

// Returns the span from the lowest value to the highest.
pub fn Span.of(values: [Fraction]) -> Span {
  proved require values.size > 0
  claim values.has(result.low) and values.has(result.high)
  claim every value in values { result.covers(rational.of(value)) }

  var lowest = 0, highest = 0
  for at, value in values {
    invariant every done in 0..at { at_most(values[lowest], values[done]) }
    invariant every done in 0..at { at_most(values[done], values[highest]) }

    if value.is_below(values[lowest]) { lowest = at }
    if values[highest].is_below(value) { highest = at }
  }

  Span { low: values[lowest], high: values[highest] }
}
