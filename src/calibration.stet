// Fits a straight line to a compound's calibrants, by weighted least squares.
import ./fraction { Fraction, at_most }
import ./injection { Injection }
import ./least_squares { ExactPoint, Point, exact_points, has_two_levels, is_best_fit }
import ./rational { Rational }
import ./weight { Weight }

// ratio = slope * concentration + intercept. The calibrated range is `low` to `high`, with both
// ends included. The calibrants' own ratios run from `low_ratio` to `high_ratio`.
pub type Line {
  pub readonly slope: Fraction,
  pub readonly intercept: Fraction,
  pub readonly low: Fraction,
  pub readonly high: Fraction,
  pub readonly low_ratio: Fraction,
  pub readonly high_ratio: Fraction,
}
  claim @slope.top() > 0

// The last two only arise with a calibrant tolerance.
pub type FitProblem = too_few_levels | not_rising | too_many_rejected | too_few_levels_remain
pub type Calibration = fitted(Line) | unfit(FitProblem)

// Whether an injection is a calibrant that belongs in the line and the range, unless it's rejected.
pub spec fn is_usable(injection: Injection) -> Bool {
  injection.role is :calibrant(some(known))
    and injection.standard_area.top() > 0
    and known.top() > 0
    and injection.area.top() > 0
}

// Each usable calibrant's known concentration, ratio to the internal standard and weight.
pub spec fn points_of(injections: [Injection], weight: Weight) -> [ExactPoint] {
  last = injections.last() else return []
  rest = points_of(injections[..injections.size - 1], weight)
  if is_usable(last) and last.role is :calibrant(some(known)) {
    x = rational.of(known)
    rest + [ExactPoint { x, y: exact_ratio(last), weight: weight.exactly_at(x) }]
  } else {
    rest
  }
}

pub spec fn exact_ratio(injection: Injection) -> Rational {
  require injection.standard_area.top() > 0

  Rational {
    top: injection.area.top() * injection.standard_area.bottom(),
    bottom: injection.area.bottom() * injection.standard_area.top(),
  }
}

pub spec fn is_point_of(usable: Point, injection: Injection, weight: Weight) -> Bool {
  is_usable(injection)
    and injection.role == :calibrant(usable.known)
    and rational.of(usable.ratio) == exact_ratio(injection)
    and rational.of(usable.weight) == weight.exactly_at(rational.of(usable.known))
}

// Returns a usable calibrant's known concentration, or none for any other vial.
pub fn usable_level(injection: Injection) -> Fraction? {
  claim (result is not none) == is_usable(injection)
  claim if result is some(known) { injection.role == :calibrant(known) }

  :calibrant(some(known)) = injection.role else return none

  // A blank would start the range at 0, though it doesn't show that any amount can be measured.
  if known.is_positive() and injection.has_peak() and injection.has_standard() {
    known
  } else {
    none
  }
}

// Returns what an injection adds to the fit, which is none unless it's a usable calibrant.
pub fn point(injection: Injection, weight: Weight) -> Point? {
  claim (result is not none) == is_usable(injection)
  claim if result is some(usable) { is_point_of(usable, injection, weight) }

  known = try usable_level(injection)
  Point { known, ratio: try injection.ratio(), weight: weight.at(known) }
}

pub spec fn is_calibrated_at(injections: [Injection], level: Fraction) -> Bool {
  any injection in injections { is_usable(injection) and injection.role == :calibrant(level) }
}

// Whether the range runs from the lowest usable calibrant to the highest, and no further.
pub spec fn Line.has_range_of(self, injections: [Injection]) -> Bool {
  is_calibrated_at(injections, @low)
    and is_calibrated_at(injections, @high)
    and every injection in injections {
      if is_usable(injection) and injection.role is :calibrant(some(known)) { @covers(known) }
    }
}

pub spec fn is_usable_at_ratio(injection: Injection, ratio: Fraction) -> Bool {
  is_usable(injection) and exact_ratio(injection) == rational.of(ratio)
}

// Whether the ratios run from the usable calibrants' smallest to their largest, and no further.
pub spec fn Line.has_ratios_of(self, injections: [Injection]) -> Bool {
  opaque
  injections.any(each => is_usable_at_ratio(each, @low_ratio))
    and injections.any(each => is_usable_at_ratio(each, @high_ratio))
    and every injection in injections {
      if is_usable(injection) { @covers_ratio(exact_ratio(injection)) }
    }
}

// Whether the line is the least-squares fit, or else the reason given for having none is true.
pub spec fn is_fit_of(calibration: Calibration, points: [ExactPoint]) -> Bool {
  match calibration {
    :fitted(line) => has_two_levels(points) and is_best_fit(points, line.slope, line.intercept)
    :unfit(:too_many_rejected | :too_few_levels_remain) => false
    :unfit(:too_few_levels) => not has_two_levels(points)
    :unfit(:not_rising) => has_two_levels(points) and any slope: Fraction {
      any intercept: Fraction { slope.top() <= 0 and is_best_fit(points, slope, intercept) }
    }
  }
}

pub fn fit(points: [Point]) -> Calibration {
  claim if result is :fitted(line) { line.spans(points) }
  claim is_fit_of(result, exact_points(points))

  (low, high) = range_of(points.map(each => each.known)) else return :unfit(:too_few_levels)
  (low_ratio, high_ratio) =
    range_of(points.map(each => each.ratio)) else return :unfit(:too_few_levels)
  (slope, intercept) = least_squares.solve(points) else return :unfit(:too_few_levels)
  if not slope.is_positive() { return :unfit(:not_rising) }
  :fitted(Line { slope, intercept, low, high, low_ratio, high_ratio })
}

pub spec fn Line.spans(self, points: [Point]) -> Bool {
  points.any(each => each.known == @low)
    and points.any(each => each.known == @high)
    and points.any(each => each.ratio == @low_ratio)
    and points.any(each => each.ratio == @high_ratio)
    and every each in points {
      @covers(each.known) and @covers_ratio(rational.of(each.ratio))
    }
}

// Returns the lowest and the highest value.
pub fn range_of(values: [Fraction]) -> (Fraction, Fraction)? {
  claim (result is none) == values.is_empty()
  claim if result is some((low, high)) {
    values.has(low)
      and values.has(high)
      and every value in values { at_most(low, value) and at_most(value, high) }
  }

  if values.is_empty() { return none }
  var lowest = 0, highest = 0
  for at, value in values {
    invariant every done in 0..at { at_most(values[lowest], values[done]) }
    invariant every done in 0..at { at_most(values[done], values[highest]) }

    if value.is_below(values[lowest]) { lowest = at }
    if values[highest].is_below(value) { highest = at }
  }

  (values[lowest], values[highest])
}

// Returns the concentration at which the line has this ratio, even if that's outside the range.
pub fn Line.concentration(self, ratio: Fraction) -> Fraction {
  claim @has_ratio_at(result, ratio.top(), ratio.bottom())
  claim rational.of(result) == @reading(rational.of(ratio))

  ratio.minus(@intercept).over(@slope)
}

pub spec fn Line.reading(self, ratio: Rational) -> Rational {
  opaque
  ratio.minus(rational.of(@intercept)).over(rational.of(@slope))
}

// Whether slope * concentration + intercept == top / bottom, with the denominators cleared.
pub spec fn Line.has_ratio_at(self, concentration: Fraction, top: Int, bottom: Int) -> Bool {
  line_top = @slope.top() * concentration.top() * @intercept.bottom()
    + @intercept.top() * @slope.bottom() * concentration.bottom()
  line_bottom = @slope.bottom() * concentration.bottom() * @intercept.bottom()
  line_top * bottom == top * line_bottom
}

pub spec fn Line.covers(self, concentration: Fraction) -> Bool {
  at_most(@low, concentration) and at_most(concentration, @high)
}

pub spec fn Line.covers_ratio(self, ratio: Rational) -> Bool {
  rational.of(@low_ratio).is_at_most(ratio) and ratio.is_at_most(rational.of(@high_ratio))
}
