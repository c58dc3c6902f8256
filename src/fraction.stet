// Exact fractions of any size. With floats, a control that's exactly at the tolerance, or a sample
// that's exactly at the end of the range, would be decided by a rounding error.
import big { Integer }

// A fraction isn't kept in lowest terms, so compare two with `equals` and not with `==`.
pub type Fraction { pub readonly numerator: Integer, pub readonly denominator: Integer }
  claim @denominator.value() > 0

pub spec fn Fraction.top(self) -> Int { @numerator.value() }
pub spec fn Fraction.bottom(self) -> Int { @denominator.value() }

pub spec fn at_most(a: Fraction, b: Fraction) -> Bool {
  a.top() * b.bottom() <= b.top() * a.bottom()
}

pub fn Fraction.of_integer(take whole: Integer) -> Fraction {
  Fraction { numerator: whole, denominator: Integer.from_int(1) }
}

pub fn Fraction.of(whole: Int) -> Fraction {
  claim result.top() == whole and result.bottom() == 1

  Fraction.of_integer(Integer.from_int(whole))
}

pub fn Fraction.is_positive(self) -> Bool {
  claim result == (@top() > 0)

  not @numerator.negative and not @numerator.is_zero()
}

pub fn Fraction.is_below(self, other: Fraction) -> Bool {
  claim result == not at_most(other, self)

  @numerator.mul(other.denominator).compare(other.numerator.mul(@denominator)) < 0
}

pub fn Fraction.equals(self, other: Fraction) -> Bool {
  not @is_below(other) and not other.is_below(self)
}

pub fn Fraction.abs(self) -> Fraction {
  claim result.top() == max(@top(), -@top()) and result.bottom() == @bottom()

  Fraction { numerator: @numerator.abs(), denominator: @denominator }
}

pub fn Fraction.plus(self, other: Fraction) -> Fraction {
  claim result.top() == @top() * other.bottom() + other.top() * @bottom()
  claim result.bottom() == @bottom() * other.bottom()

  Fraction {
    numerator: @numerator.mul(other.denominator).add(other.numerator.mul(@denominator)),
    denominator: @denominator.mul(other.denominator),
  }
}

pub fn Fraction.minus(self, other: Fraction) -> Fraction {
  claim result.top() == @top() * other.bottom() - other.top() * @bottom()
  claim result.bottom() == @bottom() * other.bottom()

  @plus(Fraction { numerator: other.numerator.neg(), denominator: other.denominator })
}

pub fn Fraction.times(self, other: Fraction) -> Fraction {
  claim result.top() == @top() * other.top() and result.bottom() == @bottom() * other.bottom()

  Fraction {
    numerator: @numerator.mul(other.numerator),
    denominator: @denominator.mul(other.denominator),
  }
}

pub fn Fraction.over(self, divisor: Fraction) -> Fraction {
  require divisor.is_positive()
  claim result.top() == @top() * divisor.bottom() and result.bottom() == @bottom() * divisor.top()

  Fraction {
    numerator: @numerator.mul(divisor.denominator),
    denominator: @denominator.mul(divisor.numerator),
  }
}
