// Finds the straight line that's closest to some points, by weighted least squares.
import ./fraction { Fraction }
import ./rational { Rational }
import ./whole_fit { Sums, WholeLine, WholePoint, sums_of }

part least_squares_proof

pub data Point { known: Fraction, ratio: Fraction, weight: Fraction } where weight.is_positive()

pub spec data ExactPoint { x: Rational, y: Rational, weight: Rational } where weight.top > 0

pub spec fn Point.exact(self) -> ExactPoint {
  ExactPoint { x: rational.of(@known), y: rational.of(@ratio), weight: rational.of(@weight) }
}

pub spec fn exact_points(points: [Point]) -> [ExactPoint] { points.map(each => each.exact()) }

// The sum of the squares of the points' distances above or below a line, each times its weight.
pub spec fn squared_error(points: [ExactPoint], slope: Rational, intercept: Rational) -> Rational {
  last = points.last() else return rational.whole(0)
  miss = last.y.minus(slope.times(last.x).plus(intercept))
  squared_error(points[..points.size - 1], slope, intercept)
    .plus(last.weight.times(miss.times(miss)))
}

// Whether no other line has a smaller squared error.
pub spec fn is_best_fit(points: [ExactPoint], slope: Fraction, intercept: Fraction) -> Bool {
  opaque
  error = squared_error(points, rational.of(slope), rational.of(intercept))
  every other_slope: Rational {
    every other_intercept: Rational {
      error.is_at_most(squared_error(points, other_slope, other_intercept))
    }
  }
}

// Whether some line has this squared error, and none has a smaller one.
pub spec fn is_least_error(points: [ExactPoint], error: Rational) -> Bool {
  opaque
  is_reached = any slope: Rational {
    any intercept: Rational { squared_error(points, slope, intercept).is_at_most(error) }
  }

  is_reached and every slope: Rational {
    every intercept: Rational { error.is_at_most(squared_error(points, slope, intercept)) }
  }
}

// The best line's squared error, if the points have two concentrations.
pub spec fn least_error_of(points: [ExactPoint]) -> Rational {
  opaque
  (weight, spread, rise) = (totals_of(points).weight, spread_of(points), rise_of(points))
  if weight.top <= 0 or spread.top <= 0 { return rational.whole(0) }
  spread.times(ratio_spread_of(points)).minus(rise.times(rise)).over(weight.times(spread))
}

pub spec fn has_two_levels(points: [ExactPoint]) -> Bool {
  any a in 0..points.size {
    any b in 0..points.size { not points[b].x.is_at_most(points[a].x) }
  }
}

// Returns the slope and the intercept, or none unless the points have two concentrations.
pub fn solve(points: [Point]) -> (Fraction, Fraction)? {
  claim (result is not none) == has_two_levels(exact_points(points))
  claim if result is some((slope, intercept)) {
    is_best_fit(exact_points(points), slope, intercept)
  }

  spec exact = exact_points(points)
  sums = add_up(points)

  // This is 0 exactly when the points all have the same concentration.
  spread = moment(sums.weight, sums.xx, sums.x, sums.x)
  prove rational.of(spread) == spread_of(exact)
  proof spread_shows_two_levels(exact)
  if not spread.is_positive() { return none }

  rise = moment(sums.weight, sums.xy, sums.x, sums.y)
  prove rational.of(rise) == rise_of(exact)
  slope = rise.over(spread)
  intercept = sums.y.minus(slope.times(sums.x)).over(sums.weight)
  proof formulas_give_best_fit(exact, slope, intercept)
  (slope, intercept)
}

// Returns the best line's error.
pub fn least_error(points: [Point]) -> Fraction {
  spec exact = exact_points(points)
  proved require has_two_levels(exact)
  claim rational.of(result) == least_error_of(exact)
  claim is_least_error(exact, rational.of(result))

  sums = add_up(points)
  spread = moment(sums.weight, sums.xx, sums.x, sums.x)
  prove rational.of(spread) == spread_of(exact)
  proof spread_shows_two_levels(exact)

  rise = moment(sums.weight, sums.xy, sums.x, sums.y)
  ratio_spread = moment(sums.weight, sums.yy, sums.y, sums.y)
  prove rational.of(rise) == rise_of(exact) and rational.of(ratio_spread) == ratio_spread_of(exact)
  proof formula_gives_least_error(exact)
  spread.times(ratio_spread).minus(rise.times(rise)).over(sums.weight.times(spread))
}

fn moment(weight: Fraction, sum_ab: Fraction, sum_a: Fraction, sum_b: Fraction) -> Fraction {
  claim rational.of(result)
    == moment_of(rational.of(weight), rational.of(sum_ab), rational.of(sum_a), rational.of(sum_b))

  weight.times(sum_ab).minus(sum_a.times(sum_b))
}

// x is the known concentration, and y is the ratio. Each term is times its point's weight.
type PointSums {
  weight: Fraction,
  x: Fraction,
  y: Fraction,
  xx: Fraction,
  xy: Fraction,
  yy: Fraction,
}

fn add_up(points: [Point]) -> PointSums {
  claim result.exact() == totals_of(exact_points(points))

  zero = Fraction.of(0)
  var sums = PointSums { weight: zero, x: zero, y: zero, xx: zero, xy: zero, yy: zero }
  for at, each in points {
    invariant sums.exact() == totals_of(exact_points(points)[..at])

    (weighted_x, weighted_y) = (each.weight.times(each.known), each.weight.times(each.ratio))
    sums = PointSums {
      weight: sums.weight.plus(each.weight),
      x: sums.x.plus(weighted_x),
      y: sums.y.plus(weighted_y),
      xx: sums.xx.plus(weighted_x.times(each.known)),
      xy: sums.xy.plus(weighted_x.times(each.ratio)),
      yy: sums.yy.plus(weighted_y.times(each.ratio)),
    }
  }

  sums
}
