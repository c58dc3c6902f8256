// The algebra of least squares, for points whose coordinates and weights are whole numbers. None of
// this is built.

pub spec data WholePoint { x: Int, y: Int, weight: Int } where weight > 0

// y = (slope * x + intercept) / scale
pub spec data WholeLine { slope: Int, intercept: Int, scale: Int }

// Each term is times its point's weight.
pub spec data Sums { weight: Int, x: Int, y: Int, xx: Int, xy: Int, yy: Int }

pub spec fn sums_of(points: [WholePoint]) -> Sums {
  claim result.weight >= points.size

  last = points.last() else return Sums { weight: 0, x: 0, y: 0, xx: 0, xy: 0, yy: 0 }
  rest = sums_of(points[..points.size - 1])
  Sums {
    weight: rest.weight + last.weight,
    x: rest.x + last.weight * last.x,
    y: rest.y + last.weight * last.y,
    xx: rest.xx + last.weight * last.x * last.x,
    xy: rest.xy + last.weight * last.x * last.y,
    yy: rest.yy + last.weight * last.y * last.y,
  }
}

pub spec fn Sums.spread(self) -> Int { @weight * @xx - @x * @x }
pub spec fn Sums.rise(self) -> Int { @weight * @xy - @x * @y }
pub spec fn Sums.y_spread(self) -> Int { @weight * @yy - @y * @y }

// How far a point is above the line, times the line's scale.
pub spec fn WholeLine.miss(self, point: WholePoint) -> Int {
  @scale * point.y - (@slope * point.x + @intercept)
}

pub spec fn WholeLine.squared_error(self, points: [WholePoint]) -> Int {
  last = points.last() else return 0
  @squared_error(points[..points.size - 1]) + last.weight * (@miss(last) * @miss(last))
}

// Whether the line's slope is rise / spread, and it goes through the points' mean.
pub spec fn WholeLine.solves(self, sums: Sums) -> Bool {
  @slope * sums.spread() == @scale * sums.rise()
    and sums.weight * @intercept == @scale * sums.y - @slope * sums.x
}

spec fn WholeLine.error_from(self, sums: Sums) -> Int {
  @scale * @scale * sums.yy
    + @slope * @slope * sums.xx
    + @intercept * @intercept * sums.weight
    - 2 * @scale * @slope * sums.xy
    - 2 * @scale * @intercept * sums.y
    + 2 * @slope * @intercept * sums.x
}

proof fn error_expands(line: WholeLine, points: [WholePoint]) {
  claim line.squared_error(points) == line.error_from(sums_of(points))

  if points.size > 0 { error_expands(line, points[..points.size - 1]) }
}

// The part of the error that no line can avoid.
pub spec fn Sums.least_error(self) -> Int { @spread() * @y_spread() - @rise() * @rise() }

proof fn error_is_least_at_solution(line: WholeLine, sums: Sums) {
  require sums.spread() > 0

  spec error = sums.weight * sums.spread() * line.error_from(sums)
  spec least = line.scale * line.scale * sums.least_error()
  claim error >= least
  claim if line.solves(sums) { error == least }

  tilt = line.slope * sums.spread() - line.scale * sums.rise()
  shift = sums.weight * line.intercept - line.scale * sums.y + line.slope * sums.x

  // The rest of the error is two squares, and both are 0 for a solution.
  prove error == least + tilt * tilt + sums.spread() * (shift * shift)
  squares_add(error, least, tilt, shift, sums.spread())
}

proof fn squares_add(total: Int, least: Int, a: Int, b: Int, weight: Int) {
  require weight > 0, total == least + a * a + weight * (b * b)
  claim total >= least
  claim if a == 0 and b == 0 { total == least }
}

pub proof fn solution_is_best(points: [WholePoint], best: WholeLine, other: WholeLine) {
  require sums_of(points).spread() > 0, best.solves(sums_of(points))
  claim best.squared_error(points) * (other.scale * other.scale)
    <= other.squared_error(points) * (best.scale * best.scale)
  claim sums_of(points).weight * sums_of(points).spread() * best.squared_error(points)
    == best.scale * best.scale * sums_of(points).least_error()

  sums = sums_of(points)

  error_expands(best, points)

  // The solution has just the error that no line can avoid.
  error_is_least_at_solution(best, sums)

  // Any other line has at least that much.
  error_expands(other, points)
  error_is_least_at_solution(other, sums)
  compare_to_least(
    sums.weight * sums.spread(),
    sums.least_error(),
    best.squared_error(points),
    best.scale * best.scale,
    other.squared_error(points),
    other.scale * other.scale,
  )
}

proof fn compare_to_least(factor: Int, least: Int, a: Int, a_scale: Int, b: Int, b_scale: Int) {
  require factor > 0, a_scale >= 0
  require factor * a == a_scale * least, factor * b >= b_scale * least
  claim a * b_scale <= b * a_scale
}

pub spec fn has_two_xs(points: [WholePoint]) -> Bool {
  any a in 0..points.size {
    any b in 0..points.size { points[a].x < points[b].x }
  }
}

pub proof fn spread_shows_two_xs(points: [WholePoint]) {
  claim (sums_of(points).spread() > 0) == has_two_xs(points)

  sums = sums_of(points)
  if has_two_xs(points) {
    // This line misses each point by its x's distance from the mean, times the total weight.
    line = WholeLine { slope: sums.weight, intercept: -sums.x, scale: 0 }
    error_expands(line, points)
    error_is_sum_of_squares(line, points)

    // Two different xs can't both be the mean, so this is above 0.
    prove line.squared_error(points) == sums.weight * sums.spread()
  } else if points.size > 0 {
    sums_at_one_x(points, points[0].x)
  }
}

proof fn error_is_sum_of_squares(line: WholeLine, points: [WholePoint]) {
  claim line.squared_error(points) >= 0
  claim every at in 0..points.size {
    if line.miss(points[at]) != 0 { line.squared_error(points) > 0 }
  }

  if points.size > 0 { error_is_sum_of_squares(line, points[..points.size - 1]) }
}

proof fn sums_at_one_x(points: [WholePoint], x: Int) {
  require every point in points { point.x == x }
  claim sums_of(points).x == sums_of(points).weight * x
    and sums_of(points).xx == sums_of(points).weight * x * x

  if points.size > 0 { sums_at_one_x(points[..points.size - 1], x) }
}
