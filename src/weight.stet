// How much each calibrant counts in the fit.
import ./fraction { Fraction }
import ./rational { Rational }

// x is a calibrant's known concentration.
pub table Weight | label: Str {
  equal          | "none"
  inverse        | "1/x"
  inverse_square | "1/x^2"
}

pub Weight is Shown {
  fn text(self) -> Text { @label }
}

pub Weight is FromText {
  misfit = "must be none, 1/x or 1/x^2"
  fn read(text: Str) -> Weight? { Weight.all.first_where(each => each.label == text) }
}

pub spec fn Weight.exactly_at(self, x: Rational) -> Rational {
  require x.top > 0

  match self {
    :equal => rational.whole(1)
    :inverse => Rational { top: x.bottom, bottom: x.top }
    :inverse_square => Rational { top: x.bottom * x.bottom, bottom: x.top * x.top }
  }
}

pub fn Weight.at(self, known: Fraction) -> Fraction {
  require known.is_positive()
  claim rational.of(result) == @exactly_at(rational.of(known))
  claim result.top() > 0

  one = Fraction.of(1)
  match self {
    :equal => one
    :inverse => one.over(known)
    :inverse_square => one.over(known.times(known))
  }
}
