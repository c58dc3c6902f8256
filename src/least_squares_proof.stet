// Shows that `solve`'s formulas give the best line. Multiplying every coordinate by a common
// denominator makes the points whole numbers, and whole_fit has the algebra for those.
part of least_squares

spec data Totals { x: Rational, y: Rational, xx: Rational, xy: Rational }

spec fn PointSums.exact(self) -> Totals {
  Totals { x: rational.of(@x), y: rational.of(@y), xx: rational.of(@xx), xy: rational.of(@xy) }
}

spec fn totals_of(points: [ExactPoint]) -> Totals {
  zero = rational.whole(0)
  last = points.last() else return Totals { x: zero, y: zero, xx: zero, xy: zero }
  rest = totals_of(points[..points.size - 1])
  Totals {
    x: rest.x.plus(last.x),
    y: rest.y.plus(last.y),
    xx: rest.xx.plus(last.x.times(last.x)),
    xy: rest.xy.plus(last.x.times(last.y)),
  }
}

// This is the shape of both the spread and the rise.
spec fn moment_of(count: Rational, ab: Rational, a: Rational, b: Rational) -> Rational {
  opaque
  count.times(ab).minus(a.times(b))
}

spec fn spread_of(points: [ExactPoint]) -> Rational {
  totals = totals_of(points)
  moment_of(rational.whole(points.size), totals.xx, totals.x, totals.x)
}

spec fn rise_of(points: [ExactPoint]) -> Rational {
  totals = totals_of(points)
  moment_of(rational.whole(points.size), totals.xy, totals.x, totals.y)
}

// Each of `points`, with its coordinates multiplied by `denominator`.
spec data Scaled { points: List<WholePoint>, denominator: Int }

spec fn is_scaling(points: [ExactPoint], wholes: [WholePoint], denominator: Int) -> Bool {
  denominator > 0 and wholes.size == points.size and every at in 0..points.size {
    points[at].x.is_worth(wholes[at].x, denominator)
      and points[at].y.is_worth(wholes[at].y, denominator)
  }
}

spec fn scale(points: [ExactPoint]) -> Scaled {
  last = points.last() else return Scaled { points: [], denominator: 1 }
  rest = scale(points[..points.size - 1])
  factor = last.x.bottom * last.y.bottom
  added = WholePoint {
    x: last.x.top * last.y.bottom * rest.denominator,
    y: last.y.top * last.x.bottom * rest.denominator,
  }

  Scaled {
    points: rest.points.map(each => WholePoint { x: each.x * factor, y: each.y * factor })
      + [added],
    denominator: rest.denominator * factor,
  }
}

proof fn scale_is_scaling(points: [ExactPoint]) {
  claim is_scaling(points, scale(points).points, scale(points).denominator)

  if points.last() is some(last) {
    earlier = points[..points.size - 1]
    scale_is_scaling(earlier)
    (rest, all, factor) = (scale(earlier), scale(points), last.x.bottom * last.y.bottom)
    prove every at in 0..earlier.size {
      points[at].x.is_worth(all.points[at].x, all.denominator)
        and points[at].y.is_worth(all.points[at].y, all.denominator)
    } by {
      rational.expands(points[at].x, rest.points[at].x, rest.denominator, factor)
    }
  }
}

proof fn totals_are_scaled(points: [ExactPoint], wholes: [WholePoint], unit: Int) {
  require is_scaling(points, wholes, unit)
  claim totals_of(points).x.is_worth(sums_of(wholes).x, unit)
  claim totals_of(points).y.is_worth(sums_of(wholes).y, unit)
  claim totals_of(points).xx.is_worth(sums_of(wholes).xx, unit * unit)
  claim totals_of(points).xy.is_worth(sums_of(wholes).xy, unit * unit)

  if points.last() is some(last) {
    at = points.size - 1
    totals_are_scaled(points[..at], wholes[..at], unit)
    (totals, sums, whole) = (totals_of(points[..at]), sums_of(wholes[..at]), wholes[at])
    rational.sum_is_worth(totals.x, last.x, sums.x, whole.x, unit)
    rational.sum_is_worth(totals.y, last.y, sums.y, whole.y, unit)
  }
}

proof fn moment_is_scaled(
  count: Int,
  ab: Rational,
  a: Rational,
  b: Rational,
  ab_top: Int,
  a_top: Int,
  b_top: Int,
  unit: Int,
) {
  require ab.is_worth(ab_top, unit * unit), a.is_worth(a_top, unit), b.is_worth(b_top, unit)
  claim moment_of(rational.whole(count), ab, a, b)
    .is_worth(count * ab_top - a_top * b_top, unit * unit)
}

proof fn spread_and_rise_are_scaled(points: [ExactPoint], wholes: [WholePoint], unit: Int) {
  require is_scaling(points, wholes, unit)
  claim spread_of(points).is_worth(sums_of(wholes).spread(), unit * unit)
  claim rise_of(points).is_worth(sums_of(wholes).rise(), unit * unit)

  totals_are_scaled(points, wholes, unit)
  (totals, sums) = (totals_of(points), sums_of(wholes))
  moment_is_scaled(points.size, totals.xx, totals.x, totals.x, sums.xx, sums.x, sums.x, unit)
  moment_is_scaled(points.size, totals.xy, totals.x, totals.y, sums.xy, sums.x, sums.y, unit)
}

spec fn scaled_line(slope: Rational, intercept: Rational, unit: Int) -> WholeLine {
  WholeLine {
    slope: slope.top * intercept.bottom,
    intercept: intercept.top * slope.bottom * unit,
    scale: slope.bottom * intercept.bottom,
  }
}

proof fn miss_is_scaled(
  point: ExactPoint,
  whole: WholePoint,
  unit: Int,
  slope: Rational,
  intercept: Rational,
) {
  require point.x.is_worth(whole.x, unit), point.y.is_worth(whole.y, unit)

  spec line = scaled_line(slope, intercept, unit)
  claim point.y.minus(slope.times(point.x).plus(intercept))
    .is_worth(line.miss(whole), line.scale * unit)
}

proof fn error_is_scaled(
  points: [ExactPoint],
  wholes: [WholePoint],
  unit: Int,
  slope: Rational,
  intercept: Rational,
) {
  require is_scaling(points, wholes, unit)

  spec line = scaled_line(slope, intercept, unit)
  spec bottom = line.scale * unit
  claim squared_error(points, slope, intercept)
    .is_worth(line.squared_error(wholes), bottom * bottom)

  if points.last() is some(last) {
    at = points.size - 1
    error_is_scaled(points[..at], wholes[..at], unit, slope, intercept)
    miss_is_scaled(last, wholes[at], unit, slope, intercept)
    (miss, top) = (last.y.minus(slope.times(last.x).plus(intercept)), line.miss(wholes[at]))
    rational.product_is_worth(miss, miss, top, bottom, top, bottom)
    rational.sum_is_worth(
      squared_error(points[..at], slope, intercept),
      miss.times(miss),
      line.squared_error(wholes[..at]),
      top * top,
      bottom * bottom,
    )
  }
}

spec fn follows_formulas(points: [ExactPoint], slope: Rational, intercept: Rational) -> Bool {
  totals = totals_of(points)
  points.size > 0
    and spread_of(points).top > 0
    and slope == rise_of(points).over(spread_of(points))
    and intercept == totals.y.minus(slope.times(totals.x)).over(rational.whole(points.size))
}

proof fn formulas_solve(
  points: [ExactPoint],
  wholes: [WholePoint],
  unit: Int,
  slope: Rational,
  intercept: Rational,
) {
  require is_scaling(points, wholes, unit), follows_formulas(points, slope, intercept)
  claim sums_of(wholes).spread() > 0
  claim scaled_line(slope, intercept, unit).solves(sums_of(wholes))

  (totals, sums) = (totals_of(points), sums_of(wholes))
  totals_are_scaled(points, wholes, unit)
  spread_and_rise_are_scaled(points, wholes, unit)
  rational.quotient_is_worth(
    rise_of(points),
    spread_of(points),
    sums.rise(),
    sums.spread(),
    unit * unit,
  )

  bottom = slope.bottom * unit
  rational.expands(totals.y, sums.y, unit, slope.bottom)
  rational.sum_is_worth(
    totals.y,
    slope.times(totals.x),
    sums.y * slope.bottom,
    slope.top * sums.x,
    bottom,
  )
  top = sums.y * slope.bottom - slope.top * sums.x
  rational.quotient_is_worth(
    totals.y.minus(slope.times(totals.x)),
    rational.whole(points.size),
    top,
    sums.count * bottom,
    bottom,
  )
  worths_solve(sums, unit, slope, intercept)
}

proof fn worths_solve(sums: Sums, unit: Int, slope: Rational, intercept: Rational) {
  require slope.is_worth(sums.rise(), sums.spread())
  require intercept.is_worth(
    sums.y * slope.bottom - slope.top * sums.x,
    sums.count * (slope.bottom * unit),
  )
  claim scaled_line(slope, intercept, unit).solves(sums)
}

proof fn formulas_beat(
  points: [ExactPoint],
  slope: Rational,
  intercept: Rational,
  other_slope: Rational,
  other_intercept: Rational,
) {
  require follows_formulas(points, slope, intercept)
  claim squared_error(points, slope, intercept)
    .is_at_most(squared_error(points, other_slope, other_intercept))

  (wholes, unit) = (scale(points).points, scale(points).denominator)
  scale_is_scaling(points)
  formulas_solve(points, wholes, unit, slope, intercept)
  (best, other) =
    (scaled_line(slope, intercept, unit), scaled_line(other_slope, other_intercept, unit))
  whole_fit.solution_is_best(wholes, best, other)
  error_is_scaled(points, wholes, unit, slope, intercept)

  // Both errors are scaled by the same unit, so their order carries over.
  error_is_scaled(points, wholes, unit, other_slope, other_intercept)
  errors_compare(
    squared_error(points, slope, intercept),
    squared_error(points, other_slope, other_intercept),
    best.squared_error(wholes),
    best.scale,
    other.squared_error(wholes),
    other.scale,
    unit,
  )
}

proof fn errors_compare(
  a: Rational,
  b: Rational,
  a_top: Int,
  a_scale: Int,
  b_top: Int,
  b_scale: Int,
  unit: Int,
) {
  require a.is_worth(a_top, (a_scale * unit) * (a_scale * unit))
  require b.is_worth(b_top, (b_scale * unit) * (b_scale * unit))
  require a_top * (b_scale * b_scale) <= b_top * (a_scale * a_scale)
  claim a.is_at_most(b)

  rational.order_is_kept(
    a,
    b,
    a_top,
    (a_scale * unit) * (a_scale * unit),
    b_top,
    (b_scale * unit) * (b_scale * unit),
  )
}

proof fn formulas_give_best_fit(points: [ExactPoint], slope: Fraction, intercept: Fraction) {
  require follows_formulas(points, rational.of(slope), rational.of(intercept))
  claim is_best_fit(points, slope, intercept)

  error = squared_error(points, rational.of(slope), rational.of(intercept))
  prove every other_slope: Rational {
    every other_intercept: Rational {
      error.is_at_most(squared_error(points, other_slope, other_intercept))
    }
  } by {
    formulas_beat(points, rational.of(slope), rational.of(intercept), other_slope, other_intercept)
  }
}

proof fn spread_shows_two_levels(points: [ExactPoint]) {
  claim (spread_of(points).top > 0) == has_two_levels(points)

  (wholes, unit) = (scale(points).points, scale(points).denominator)
  scale_is_scaling(points)
  spread_and_rise_are_scaled(points, wholes, unit)
  whole_fit.spread_shows_two_xs(wholes)
  levels_are_scaled(points, wholes, unit)
}

proof fn levels_are_scaled(points: [ExactPoint], wholes: [WholePoint], unit: Int) {
  require is_scaling(points, wholes, unit)
  claim has_two_levels(points) == whole_fit.has_two_xs(wholes)
}
