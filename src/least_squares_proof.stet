// Shows that `solve`'s formulas give the best line. Multiplying every coordinate and weight by a
// common denominator makes the points whole numbers, and whole_fit has the algebra for those.
part of least_squares

spec data Totals {
  weight: Rational,
  x: Rational,
  y: Rational,
  xx: Rational,
  xy: Rational,
  yy: Rational,
}

spec fn PointSums.exact(self) -> Totals {
  Totals {
    weight: rational.of(@weight),
    x: rational.of(@x),
    y: rational.of(@y),
    xx: rational.of(@xx),
    xy: rational.of(@xy),
    yy: rational.of(@yy),
  }
}

spec fn totals_of(points: [ExactPoint]) -> Totals {
  claim if points.size > 0 { result.weight.top > 0 } else { result.weight.top == 0 }

  zero = rational.whole(0)
  last = points.last()
    else return Totals { weight: zero, x: zero, y: zero, xx: zero, xy: zero, yy: zero }
  rest = totals_of(points[..points.size - 1])
  Totals {
    weight: rest.weight.plus(last.weight),
    x: rest.x.plus(last.weight.times(last.x)),
    y: rest.y.plus(last.weight.times(last.y)),
    xx: rest.xx.plus(last.weight.times(last.x).times(last.x)),
    xy: rest.xy.plus(last.weight.times(last.x).times(last.y)),
    yy: rest.yy.plus(last.weight.times(last.y).times(last.y)),
  }
}

// This is the shape of both the spread and the rise.
spec fn moment_of(weight: Rational, ab: Rational, a: Rational, b: Rational) -> Rational {
  opaque
  weight.times(ab).minus(a.times(b))
}

spec fn spread_of(points: [ExactPoint]) -> Rational {
  totals = totals_of(points)
  moment_of(totals.weight, totals.xx, totals.x, totals.x)
}

spec fn rise_of(points: [ExactPoint]) -> Rational {
  totals = totals_of(points)
  moment_of(totals.weight, totals.xy, totals.x, totals.y)
}

spec fn ratio_spread_of(points: [ExactPoint]) -> Rational {
  totals = totals_of(points)
  moment_of(totals.weight, totals.yy, totals.y, totals.y)
}

// Each of `points`, with its coordinates and weight multiplied by `denominator`.
spec data Scaled { points: List<WholePoint>, denominator: Int }

spec fn is_scaling(points: [ExactPoint], wholes: [WholePoint], denominator: Int) -> Bool {
  denominator > 0 and wholes.size == points.size and every at in 0..points.size {
    points[at].x.is_worth(wholes[at].x, denominator)
      and points[at].y.is_worth(wholes[at].y, denominator)
      and points[at].weight.is_worth(wholes[at].weight, denominator)
  }
}

spec fn scale(points: [ExactPoint]) -> Scaled {
  claim result.denominator > 0

  last = points.last() else return Scaled { points: [], denominator: 1 }
  rest = scale(points[..points.size - 1])
  factor = last.x.bottom * last.y.bottom * last.weight.bottom
  added = WholePoint {
    x: last.x.top * last.y.bottom * last.weight.bottom * rest.denominator,
    y: last.y.top * last.x.bottom * last.weight.bottom * rest.denominator,
    weight: last.weight.top * last.x.bottom * last.y.bottom * rest.denominator,
  }

  Scaled {
    points: rest.points.map(each => WholePoint {
      x: each.x * factor,
      y: each.y * factor,
      weight: each.weight * factor,
    }) + [added],
    denominator: rest.denominator * factor,
  }
}

proof fn scale_is_scaling(points: [ExactPoint]) {
  claim is_scaling(points, scale(points).points, scale(points).denominator)

  if points.last() is some(last) {
    earlier = points[..points.size - 1]
    scale_is_scaling(earlier)
    (rest, all, factor) =
      (scale(earlier), scale(points), last.x.bottom * last.y.bottom * last.weight.bottom)
    prove every at in 0..earlier.size {
      points[at].x.is_worth(all.points[at].x, all.denominator)
        and points[at].y.is_worth(all.points[at].y, all.denominator)
        and points[at].weight.is_worth(all.points[at].weight, all.denominator)
    } by {
      rational.expands(points[at].x, rest.points[at].x, rest.denominator, factor)
      rational.expands(points[at].y, rest.points[at].y, rest.denominator, factor)
      rational.expands(points[at].weight, rest.points[at].weight, rest.denominator, factor)
    }
  }
}

proof fn totals_are_scaled(points: [ExactPoint], wholes: [WholePoint], unit: Int) {
  require is_scaling(points, wholes, unit)
  claim totals_of(points).weight.is_worth(sums_of(wholes).weight, unit)
  claim totals_of(points).x.is_worth(sums_of(wholes).x, unit * unit)
  claim totals_of(points).y.is_worth(sums_of(wholes).y, unit * unit)
  claim totals_of(points).xx.is_worth(sums_of(wholes).xx, unit * unit * unit)
  claim totals_of(points).xy.is_worth(sums_of(wholes).xy, unit * unit * unit)
  claim totals_of(points).yy.is_worth(sums_of(wholes).yy, unit * unit * unit)

  if points.last() is some(last) {
    at = points.size - 1
    totals_are_scaled(points[..at], wholes[..at], unit)
    (totals, sums, whole) = (totals_of(points[..at]), sums_of(wholes[..at]), wholes[at])
    rational.sum_is_worth(totals.weight, last.weight, sums.weight, whole.weight, unit)
    term_is_scaled(totals.x, last.weight, last.x, sums.x, whole.weight, whole.x, unit, unit)
    term_is_scaled(totals.y, last.weight, last.y, sums.y, whole.weight, whole.y, unit, unit)

    (x, x_top) = (last.weight.times(last.x), whole.weight * whole.x)
    (y, y_top) = (last.weight.times(last.y), whole.weight * whole.y)
    term_is_scaled(totals.xx, x, last.x, sums.xx, x_top, whole.x, unit * unit, unit)
    term_is_scaled(totals.xy, x, last.y, sums.xy, x_top, whole.y, unit * unit, unit)
    term_is_scaled(totals.yy, y, last.y, sums.yy, y_top, whole.y, unit * unit, unit)
  }
}

proof fn term_is_scaled(
  total: Rational,
  a: Rational,
  b: Rational,
  total_top: Int,
  a_top: Int,
  b_top: Int,
  a_bottom: Int,
  b_bottom: Int,
) {
  require total.is_worth(total_top, a_bottom * b_bottom)
  require a.is_worth(a_top, a_bottom), b.is_worth(b_top, b_bottom)
  claim a.times(b).is_worth(a_top * b_top, a_bottom * b_bottom)
  claim total.plus(a.times(b)).is_worth(total_top + a_top * b_top, a_bottom * b_bottom)
}

// The denominator of a moment, if `unit` is that of the points.
spec fn moment_unit(unit: Int) -> Int { (unit * unit) * (unit * unit) }

proof fn moment_is_scaled(
  weight: Rational,
  ab: Rational,
  a: Rational,
  b: Rational,
  weight_top: Int,
  ab_top: Int,
  a_top: Int,
  b_top: Int,
  unit: Int,
) {
  require weight.is_worth(weight_top, unit), ab.is_worth(ab_top, unit * unit * unit)
  require a.is_worth(a_top, unit * unit), b.is_worth(b_top, unit * unit)
  claim moment_of(weight, ab, a, b).is_worth(weight_top * ab_top - a_top * b_top, moment_unit(unit))

  rational.sum_is_worth(
    weight.times(ab),
    a.times(b),
    weight_top * ab_top,
    a_top * b_top,
    moment_unit(unit),
  )
}

proof fn spread_and_rise_are_scaled(points: [ExactPoint], wholes: [WholePoint], unit: Int) {
  require is_scaling(points, wholes, unit)
  claim spread_of(points).is_worth(sums_of(wholes).spread(), moment_unit(unit))
  claim rise_of(points).is_worth(sums_of(wholes).rise(), moment_unit(unit))
  claim ratio_spread_of(points).is_worth(sums_of(wholes).y_spread(), moment_unit(unit))

  totals_are_scaled(points, wholes, unit)
  Totals { weight, x, y, xx, xy, yy } = totals_of(points)
  sums = sums_of(wholes)
  moment_is_scaled(weight, xx, x, x, sums.weight, sums.xx, sums.x, sums.x, unit)
  moment_is_scaled(weight, xy, x, y, sums.weight, sums.xy, sums.x, sums.y, unit)
  moment_is_scaled(weight, yy, y, y, sums.weight, sums.yy, sums.y, sums.y, unit)
}

spec fn scaled_line(slope: Rational, intercept: Rational, unit: Int) -> WholeLine {
  WholeLine {
    slope: slope.top * intercept.bottom,
    intercept: intercept.top * slope.bottom * unit,
    scale: slope.bottom * intercept.bottom,
  }
}

proof fn miss_is_scaled(
  point: ExactPoint,
  whole: WholePoint,
  unit: Int,
  slope: Rational,
  intercept: Rational,
) {
  require point.x.is_worth(whole.x, unit), point.y.is_worth(whole.y, unit)

  spec line = scaled_line(slope, intercept, unit)
  claim point.y.minus(slope.times(point.x).plus(intercept))
    .is_worth(line.miss(whole), line.scale * unit)
}

proof fn error_is_scaled(
  points: [ExactPoint],
  wholes: [WholePoint],
  unit: Int,
  slope: Rational,
  intercept: Rational,
) {
  require is_scaling(points, wholes, unit)

  spec line = scaled_line(slope, intercept, unit)
  spec bottom = line.scale * unit
  claim squared_error(points, slope, intercept)
    .is_worth(line.squared_error(wholes), unit * (bottom * bottom))

  if points.last() is some(last) {
    at = points.size - 1
    error_is_scaled(points[..at], wholes[..at], unit, slope, intercept)
    miss_is_scaled(last, wholes[at], unit, slope, intercept)
    (miss, top) = (last.y.minus(slope.times(last.x).plus(intercept)), line.miss(wholes[at]))
    rational.product_is_worth(miss, miss, top, bottom, top, bottom)
    term_is_scaled(
      squared_error(points[..at], slope, intercept),
      last.weight,
      miss.times(miss),
      line.squared_error(wholes[..at]),
      wholes[at].weight,
      top * top,
      unit,
      bottom * bottom,
    )
  }
}

spec fn follows_formulas(points: [ExactPoint], slope: Rational, intercept: Rational) -> Bool {
  totals = totals_of(points)
  points.size > 0
    and spread_of(points).top > 0
    and slope == rise_of(points).over(spread_of(points))
    and intercept == totals.y.minus(slope.times(totals.x)).over(totals.weight)
}

proof fn formulas_solve(
  points: [ExactPoint],
  wholes: [WholePoint],
  unit: Int,
  slope: Rational,
  intercept: Rational,
) {
  require is_scaling(points, wholes, unit), follows_formulas(points, slope, intercept)
  claim sums_of(wholes).spread() > 0
  claim scaled_line(slope, intercept, unit).solves(sums_of(wholes))

  (totals, sums) = (totals_of(points), sums_of(wholes))
  totals_are_scaled(points, wholes, unit)
  spread_and_rise_are_scaled(points, wholes, unit)
  rational.quotient_is_worth(
    rise_of(points),
    spread_of(points),
    sums.rise(),
    sums.spread(),
    moment_unit(unit),
  )

  bottom = slope.bottom * (unit * unit)
  rational.expands(totals.y, sums.y, unit * unit, slope.bottom)
  rational.expands(totals.weight, sums.weight, unit, slope.bottom * unit)
  rational.product_is_worth(slope, totals.x, slope.top, slope.bottom, sums.x, unit * unit)
  rational.sum_is_worth(
    totals.y,
    slope.times(totals.x),
    sums.y * slope.bottom,
    slope.top * sums.x,
    bottom,
  )

  // Dividing that by the total weight gives the intercept.
  top = sums.y * slope.bottom - slope.top * sums.x
  rational.quotient_is_worth(
    totals.y.minus(slope.times(totals.x)),
    totals.weight,
    top,
    sums.weight * (slope.bottom * unit),
    bottom,
  )
  worths_solve(sums, unit, slope, intercept)
}

proof fn worths_solve(sums: Sums, unit: Int, slope: Rational, intercept: Rational) {
  require slope.is_worth(sums.rise(), sums.spread())
  require intercept.is_worth(
    sums.y * slope.bottom - slope.top * sums.x,
    sums.weight * (slope.bottom * unit),
  )
  claim scaled_line(slope, intercept, unit).solves(sums)
}

proof fn formulas_beat(
  points: [ExactPoint],
  slope: Rational,
  intercept: Rational,
  other_slope: Rational,
  other_intercept: Rational,
) {
  require follows_formulas(points, slope, intercept)
  claim squared_error(points, slope, intercept)
    .is_at_most(squared_error(points, other_slope, other_intercept))

  (wholes, unit) = (scale(points).points, scale(points).denominator)
  scale_is_scaling(points)
  formulas_solve(points, wholes, unit, slope, intercept)
  (best, other) =
    (scaled_line(slope, intercept, unit), scaled_line(other_slope, other_intercept, unit))
  whole_fit.solution_is_best(wholes, best, other)
  error_is_scaled(points, wholes, unit, slope, intercept)

  // Both errors are scaled by the same unit, so their order carries over.
  error_is_scaled(points, wholes, unit, other_slope, other_intercept)
  errors_compare(
    squared_error(points, slope, intercept),
    squared_error(points, other_slope, other_intercept),
    best.squared_error(wholes),
    best.scale,
    other.squared_error(wholes),
    other.scale,
    unit,
  )
}

proof fn errors_compare(
  a: Rational,
  b: Rational,
  a_top: Int,
  a_scale: Int,
  b_top: Int,
  b_scale: Int,
  unit: Int,
) {
  require a.is_worth(a_top, unit * ((a_scale * unit) * (a_scale * unit)))
  require b.is_worth(b_top, unit * ((b_scale * unit) * (b_scale * unit)))
  require a_top * (b_scale * b_scale) <= b_top * (a_scale * a_scale)
  claim a.is_at_most(b)

  rational.order_is_kept(
    a,
    b,
    a_top,
    unit * ((a_scale * unit) * (a_scale * unit)),
    b_top,
    unit * ((b_scale * unit) * (b_scale * unit)),
  )
}

proof fn formulas_give_best_fit(points: [ExactPoint], slope: Fraction, intercept: Fraction) {
  require follows_formulas(points, rational.of(slope), rational.of(intercept))
  claim is_best_fit(points, slope, intercept)

  error = squared_error(points, rational.of(slope), rational.of(intercept))
  prove every other_slope: Rational {
    every other_intercept: Rational {
      error.is_at_most(squared_error(points, other_slope, other_intercept))
    }
  } by {
    formulas_beat(points, rational.of(slope), rational.of(intercept), other_slope, other_intercept)
  }
}

proof fn formula_gives_least_error(points: [ExactPoint]) {
  require points.size > 0, spread_of(points).top > 0
  claim is_least_error(points, least_error_of(points))

  (totals, slope) = (totals_of(points), rise_of(points).over(spread_of(points)))
  intercept = totals.y.minus(slope.times(totals.x)).over(totals.weight)
  formulas_reach_least_error(points, slope, intercept)
  prove every other_slope: Rational {
    every other_intercept: Rational {
      least_error_of(points).is_at_most(squared_error(points, other_slope, other_intercept))
    }
  } by {
    formulas_beat(points, slope, intercept, other_slope, other_intercept)
    rational.order_chains(
      least_error_of(points),
      squared_error(points, slope, intercept),
      squared_error(points, other_slope, other_intercept),
    )
  }
}

proof fn formulas_reach_least_error(points: [ExactPoint], slope: Rational, intercept: Rational) {
  require follows_formulas(points, slope, intercept)

  spec error = squared_error(points, slope, intercept)
  claim error.is_at_most(least_error_of(points)) and least_error_of(points).is_at_most(error)

  (wholes, unit) = (scale(points).points, scale(points).denominator)
  scale_is_scaling(points)
  formulas_solve(points, wholes, unit, slope, intercept)
  (sums, best) = (sums_of(wholes), scaled_line(slope, intercept, unit))
  whole_fit.solution_is_best(wholes, best, best)
  error_is_scaled(points, wholes, unit, slope, intercept)
  least_error_is_scaled(points, wholes, unit)
  errors_match(
    error,
    least_error_of(points),
    best.squared_error(wholes),
    best.scale,
    sums.least_error(),
    sums.weight * sums.spread(),
    unit,
  )
}

proof fn least_error_is_scaled(points: [ExactPoint], wholes: [WholePoint], unit: Int) {
  require is_scaling(points, wholes, unit), points.size > 0, spread_of(points).top > 0

  spec sums = sums_of(wholes)
  claim least_error_of(points)
    .is_worth(sums.least_error(), sums.weight * sums.spread() * (unit * unit * unit))

  totals_are_scaled(points, wholes, unit)
  spread_and_rise_are_scaled(points, wholes, unit)
  (spread, rise, ratio_spread) = (spread_of(points), rise_of(points), ratio_spread_of(points))
  (weight, bottom) = (totals_of(points).weight, moment_unit(unit))
  rational.product_is_worth(spread, ratio_spread, sums.spread(), bottom, sums.y_spread(), bottom)
  rational.product_is_worth(rise, rise, sums.rise(), bottom, sums.rise(), bottom)
  (all, explained) = (spread.times(ratio_spread), rise.times(rise))
  rational.sum_is_worth(
    all,
    explained,
    sums.spread() * sums.y_spread(),
    sums.rise() * sums.rise(),
    bottom * bottom,
  )

  (divisor, divisor_top) = (weight.times(spread), sums.weight * sums.spread())
  rational.product_is_worth(weight, spread, sums.weight, unit, sums.spread(), bottom)
  rational.quotient_is_worth(
    all.minus(explained),
    divisor,
    sums.least_error(),
    divisor_top * (unit * unit * unit),
    bottom * bottom,
  )
}

proof fn errors_match(
  a: Rational,
  b: Rational,
  a_top: Int,
  a_scale: Int,
  b_top: Int,
  b_scale: Int,
  unit: Int,
) {
  require a.is_worth(a_top, unit * ((a_scale * unit) * (a_scale * unit)))
  require b.is_worth(b_top, b_scale * (unit * unit * unit))
  require b_scale * a_top == a_scale * a_scale * b_top
  claim a.is_at_most(b) and b.is_at_most(a)

  (a_bottom, b_bottom) =
    (unit * ((a_scale * unit) * (a_scale * unit)), b_scale * (unit * unit * unit))
  rational.order_is_kept(a, b, a_top, a_bottom, b_top, b_bottom)
  rational.order_is_kept(b, a, b_top, b_bottom, a_top, a_bottom)
}

proof fn spread_shows_two_levels(points: [ExactPoint]) {
  claim (spread_of(points).top > 0) == has_two_levels(points)

  (wholes, unit) = (scale(points).points, scale(points).denominator)
  scale_is_scaling(points)
  spread_and_rise_are_scaled(points, wholes, unit)
  whole_fit.spread_shows_two_xs(wholes)
  levels_are_scaled(points, wholes, unit)
}

proof fn levels_are_scaled(points: [ExactPoint], wholes: [WholePoint], unit: Int) {
  require is_scaling(points, wholes, unit)
  claim has_two_levels(points) == whole_fit.has_two_xs(wholes)
}
