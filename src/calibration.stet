// Fits a straight line to a compound's calibrants, by unweighted least squares.
import ./fraction { Fraction, at_most, at_most_chains }
import ./injection { Injection }

// ratio = slope * concentration + intercept. The calibrated range is `low` to `high`, with both
// ends included.
pub type Line {
  pub readonly slope: Fraction,
  pub readonly intercept: Fraction,
  pub readonly low: Fraction,
  pub readonly high: Fraction,
}
  claim @slope.top() > 0

pub type FitProblem = too_few_levels | not_rising
pub type Calibration = fitted(Line) | unfit(FitProblem)

pub data Point { known: Fraction, ratio: Fraction }

// Whether an injection is a calibrant that belongs in the line and the range.
pub spec fn is_usable(injection: Injection) -> Bool {
  injection.role is :calibrant(some(known))
    and injection.standard_area.top() > 0
    and (injection.area.top() > 0 or known.top() <= 0)
}

// Returns what an injection adds to the fit, which is none unless it's a usable calibrant.
pub fn point(injection: Injection) -> Point? {
  claim (result is not none) == is_usable(injection)
  claim if result is some(used) { injection.role == :calibrant(used.known) }

  :calibrant(some(known)) = injection.role else return none

  // Only a calibrant with none of the compound should have no peak.
  if known.is_positive() and not injection.has_peak() { return none }
  Point { known, ratio: try injection.ratio() }
}

pub spec fn is_calibrated_at(injections: [Injection], level: Fraction) -> Bool {
  any injection in injections { is_usable(injection) and injection.role == :calibrant(level) }
}

// Whether the range runs from the lowest usable calibrant to the highest, and no further.
pub spec fn Line.has_range_of(self, injections: [Injection]) -> Bool {
  is_calibrated_at(injections, @low)
    and is_calibrated_at(injections, @high)
    and every injection in injections {
      if is_usable(injection) and injection.role is :calibrant(some(known)) { @covers(known) }
    }
}

pub fn calibrate(injections: [Injection]) -> Calibration {
  claim if result is :fitted(line) { line.has_range_of(injections) }

  fit(injections.filter_map(injection => point(injection)))
}

fn fit(points: [Point]) -> Calibration {
  claim if result is :fitted(line) { is_range_of(points, line.low, line.high) }

  (low, high) = range_of(points) else return :unfit(:too_few_levels)
  count = Fraction.of(points.size)
  sum_x = total(points, each => each.known)
  sum_y = total(points, each => each.ratio)
  sum_xx = total(points, each => each.known.times(each.known))
  sum_xy = total(points, each => each.known.times(each.ratio))

  // This is 0 exactly when the points all have the same concentration.
  spread = count.times(sum_xx).minus(sum_x.times(sum_x))
  if not spread.is_positive() { return :unfit(:too_few_levels) }

  slope = count.times(sum_xy).minus(sum_x.times(sum_y)).over(spread)
  if not slope.is_positive() { return :unfit(:not_rising) }
  :fitted(Line { slope, intercept: sum_y.minus(slope.times(sum_x)).over(count), low, high })
}

fn total(points: [Point], term: fn(Point) -> Fraction) -> Fraction {
  var sum = Fraction.of(0)
  for each in points { sum = sum.plus(term(each)) }
  sum
}

spec fn is_range_of(points: [Point], low: Fraction, high: Fraction) -> Bool {
  points.any(each => each.known == low)
    and points.any(each => each.known == high)
    and every each in points { at_most(low, each.known) and at_most(each.known, high) }
}

// Returns the lowest and the highest concentration.
fn range_of(points: [Point]) -> (Fraction, Fraction)? {
  claim (result is none) == points.is_empty()
  claim if result is some((low, high)) { is_range_of(points, low, high) }

  if points.is_empty() { return none }
  var lowest = 0, highest = 0
  for at, each in points {
    invariant 0 <= lowest < points.size and 0 <= highest < points.size
    invariant every done in 0..at { at_most(points[lowest].known, points[done].known) }
    invariant every done in 0..at { at_most(points[done].known, points[highest].known) }

    prove every done in 0..at {
      if at_most(each.known, points[lowest].known) { at_most(each.known, points[done].known) }
    } by {
      at_most_chains(each.known, points[lowest].known, points[done].known)
    }

    prove every done in 0..at {
      if at_most(points[highest].known, each.known) { at_most(points[done].known, each.known) }
    } by {
      at_most_chains(points[done].known, points[highest].known, each.known)
    }

    if each.known.is_below(points[lowest].known) { lowest = at }
    if points[highest].known.is_below(each.known) { highest = at }
  }

  (points[lowest].known, points[highest].known)
}

// Returns the concentration at which the line has this ratio, even if that's outside the range.
pub fn Line.concentration(self, ratio: Fraction) -> Fraction {
  claim @has_ratio_at(result, ratio.top(), ratio.bottom())

  ratio.minus(@intercept).over(@slope)
}

// Whether slope * concentration + intercept == top / bottom, with the denominators cleared.
pub spec fn Line.has_ratio_at(self, concentration: Fraction, top: Int, bottom: Int) -> Bool {
  line_top = @slope.top() * concentration.top() * @intercept.bottom()
    + @intercept.top() * @slope.bottom() * concentration.bottom()
  line_bottom = @slope.bottom() * concentration.bottom() * @intercept.bottom()
  line_top * bottom == top * line_bottom
}

pub spec fn Line.covers(self, concentration: Fraction) -> Bool {
  at_most(@low, concentration) and at_most(concentration, @high)
}
