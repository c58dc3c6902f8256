// Fits a straight line to a compound's calibrants, by weighted least squares.
import ./fraction { Fraction }
import ./injection { Injection }
import ./least_squares { ExactPoint, Point, exact_points, has_two_levels, is_best_fit }
import ./rational { Rational }
import ./span { Span }
import ./weight { Weight }

part calibration_proof

// ratio = slope * concentration + intercept. `range` is the calibrated range, which is the span of
// the calibrants' concentrations, and `ratios` is the span of their own ratios.
pub type Line {
  pub readonly slope: Fraction,
  pub readonly intercept: Fraction,
  pub readonly range: Span,
  pub readonly ratios: Span,
}
  claim @slope.top() > 0

// `too_many_rejected` and `too_few_levels_remain` only arise with a calibrant tolerance.
pub type FitProblem = too_few_levels | not_rising | too_many_rejected | too_few_levels_remain
pub type Calibration = fitted(Line) | unfit(FitProblem)

// Whether an injection is a calibrant that belongs in the line and the range, unless it's rejected.
pub spec fn is_usable(injection: Injection) -> Bool {
  injection.role is :calibrant(some(known))
    and injection.standard_area.top() > 0
    and known.top() > 0
    and injection.area.top() > 0
}

// Each usable calibrant's known concentration, ratio to the internal standard and weight.
pub spec fn points_of(injections: [Injection], weight: Weight) -> [ExactPoint] {
  last = injections.last() else return []
  rest = points_of(injections[..injections.size - 1], weight)
  if is_usable(last) and last.role is :calibrant(some(known)) {
    x = rational.of(known)
    rest + [ExactPoint { x, y: exact_ratio(last), weight: weight.exactly_at(x) }]
  } else {
    rest
  }
}

pub spec fn exact_ratio(injection: Injection) -> Rational {
  require injection.standard_area.top() > 0

  Rational {
    top: injection.area.top() * injection.standard_area.bottom(),
    bottom: injection.area.bottom() * injection.standard_area.top(),
  }
}

pub spec fn is_point_of(usable: Point, injection: Injection, weight: Weight) -> Bool {
  is_usable(injection)
    and injection.role == :calibrant(usable.known)
    and rational.of(usable.ratio) == exact_ratio(injection)
    and rational.of(usable.weight) == weight.exactly_at(rational.of(usable.known))
}

// Returns a usable calibrant's known concentration, or none for any other vial.
pub fn usable_level(injection: Injection) -> Fraction? {
  claim (result is not none) == is_usable(injection)
  claim if result is some(known) { injection.role == :calibrant(known) }

  :calibrant(some(known)) = injection.role else return none

  // A blank would start the range at 0, though it doesn't show that any amount can be measured.
  if known.is_positive() and injection.has_peak() and injection.has_standard() {
    known
  } else {
    none
  }
}

// Returns what an injection adds to the fit, which is none unless it's a usable calibrant.
pub fn point(injection: Injection, weight: Weight) -> Point? {
  claim (result is not none) == is_usable(injection)
  claim if result is some(usable) { is_point_of(usable, injection, weight) }

  known = try usable_level(injection)
  Point { known, ratio: try injection.ratio(), weight: weight.at(known) }
}

// What holds of a line's range holds of its ratios too, so the claims say it of either axis.
pub spec type Axis = concentration | ratio

pub spec fn Axis.of_line(self, line: Line) -> Span {
  if self is :concentration { line.range } else { line.ratios }
}

pub spec fn Axis.of_point(self, point: ExactPoint) -> Rational {
  if self is :concentration { point.x } else { point.y }
}

// This is none unless the injection is a usable calibrant.
pub spec fn Axis.of_calibrant(self, injection: Injection) -> Rational? {
  if not is_usable(injection) { return none }
  :calibrant(some(known)) = injection.role else return none
  if self is :concentration { rational.of(known) } else { exact_ratio(injection) }
}

// Whether a span runs from the lowest point on an axis to the highest, and no further.
pub spec fn is_span_of(span: Span, points: [ExactPoint], axis: Axis) -> Bool {
  opaque
  points.any(each => axis.of_point(each) == rational.of(span.low))
    and points.any(each => axis.of_point(each) == rational.of(span.high))
    and every each in points { span.covers(axis.of_point(each)) }
}

pub spec fn Line.spans(self, points: [ExactPoint]) -> Bool {
  is_span_of(@range, points, :concentration) and is_span_of(@ratios, points, :ratio)
}

// Whether the line is the least-squares fit, or else the reason given for having none is true.
pub spec fn is_fit_of(calibration: Calibration, points: [ExactPoint]) -> Bool {
  match calibration {
    :fitted(line) => has_two_levels(points) and is_best_fit(points, line.slope, line.intercept)
    :unfit(:too_many_rejected | :too_few_levels_remain) => false
    :unfit(:too_few_levels) => not has_two_levels(points)
    :unfit(:not_rising) => has_two_levels(points) and any slope: Fraction {
      any intercept: Fraction { slope.top() <= 0 and is_best_fit(points, slope, intercept) }
    }
  }
}

pub fn fit(points: [Point]) -> Calibration {
  claim if result is :fitted(line) { line.spans(exact_points(points)) }
  claim is_fit_of(result, exact_points(points))

  (slope, intercept) = least_squares.solve(points) else return :unfit(:too_few_levels)
  if not slope.is_positive() { return :unfit(:not_rising) }
  range = Span.of(points.map(each => each.known))
  ratios = Span.of(points.map(each => each.ratio))
  proof span_of_values(range, points.map(each => each.known), points, :concentration)
  proof span_of_values(ratios, points.map(each => each.ratio), points, :ratio)
  :fitted(Line { slope, intercept, range, ratios })
}

// Returns the concentration at which the line has this ratio, even if that's outside the range.
pub fn Line.concentration(self, ratio: Fraction) -> Fraction {
  claim @has_ratio_at(result, ratio.top(), ratio.bottom())
  claim rational.of(result) == @reading(rational.of(ratio))

  ratio.minus(@intercept).over(@slope)
}

pub spec fn Line.reading(self, ratio: Rational) -> Rational {
  opaque
  ratio.minus(rational.of(@intercept)).over(rational.of(@slope))
}

// Whether slope * concentration + intercept == top / bottom, with the denominators cleared.
pub spec fn Line.has_ratio_at(self, concentration: Fraction, top: Int, bottom: Int) -> Bool {
  line_top = @slope.top() * concentration.top() * @intercept.bottom()
    + @intercept.top() * @slope.bottom() * concentration.bottom()
  line_bottom = @slope.bottom() * concentration.bottom() * @intercept.bottom()
  line_top * bottom == top * line_bottom
}
