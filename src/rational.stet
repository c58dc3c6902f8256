// Fractions for claims, which can't call Fraction's arithmetic inside a sum. None of this is built.
import ./fraction { Fraction }

pub spec data Rational { top: Int, bottom: Int } where bottom > 0

pub spec fn of(fraction: Fraction) -> Rational {
  Rational { top: fraction.top(), bottom: fraction.bottom() }
}

pub spec fn whole(top: Int) -> Rational { Rational { top, bottom: 1 } }

pub spec fn Rational.plus(self, other: Rational) -> Rational {
  Rational { top: @top * other.bottom + other.top * @bottom, bottom: @bottom * other.bottom }
}

pub spec fn Rational.minus(self, other: Rational) -> Rational {
  Rational { top: @top * other.bottom - other.top * @bottom, bottom: @bottom * other.bottom }
}

pub spec fn Rational.times(self, other: Rational) -> Rational {
  Rational { top: @top * other.top, bottom: @bottom * other.bottom }
}

pub spec fn Rational.over(self, divisor: Rational) -> Rational {
  require divisor.top > 0

  Rational { top: @top * divisor.bottom, bottom: @bottom * divisor.top }
}

pub spec fn Rational.is_at_most(self, other: Rational) -> Bool {
  @top * other.bottom <= other.top * @bottom
}

// Whether this has the same value as top / bottom. The lemmas below use it to turn a calculation
// with fractions into one with whole numbers over a common denominator.
pub spec fn Rational.is_worth(self, top: Int, bottom: Int) -> Bool {
  opaque
  bottom > 0 and @top * bottom == top * @bottom
}

pub proof fn sum_is_worth(a: Rational, b: Rational, a_top: Int, b_top: Int, bottom: Int) {
  require a.is_worth(a_top, bottom), b.is_worth(b_top, bottom)
  claim a.plus(b).is_worth(a_top + b_top, bottom)
  claim a.minus(b).is_worth(a_top - b_top, bottom)
}

pub proof fn product_is_worth(
  a: Rational,
  b: Rational,
  a_top: Int,
  a_bottom: Int,
  b_top: Int,
  b_bottom: Int,
) {
  require a.is_worth(a_top, a_bottom), b.is_worth(b_top, b_bottom)
  claim a.times(b).is_worth(a_top * b_top, a_bottom * b_bottom)
}

pub proof fn quotient_is_worth(a: Rational, b: Rational, a_top: Int, b_top: Int, bottom: Int) {
  require a.is_worth(a_top, bottom), b.is_worth(b_top, bottom), b.top > 0
  claim b_top > 0 and a.over(b).is_worth(a_top, b_top)
}

pub proof fn expands(a: Rational, top: Int, bottom: Int, factor: Int) {
  require a.is_worth(top, bottom), factor > 0
  claim a.is_worth(top * factor, bottom * factor)
}

pub proof fn order_is_kept(
  a: Rational,
  b: Rational,
  a_top: Int,
  a_bottom: Int,
  b_top: Int,
  b_bottom: Int,
) {
  require a.is_worth(a_top, a_bottom), b.is_worth(b_top, b_bottom)
  claim a.is_at_most(b) == (a_top * b_bottom <= b_top * a_bottom)
}

pub proof fn order_chains(a: Rational, b: Rational, c: Rational) {
  claim if a.is_at_most(b) and b.is_at_most(c) { a.is_at_most(c) }
}
