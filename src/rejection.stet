// Rejects the calibrants that are outside the calibrant tolerance, one at a time.
import ./calibration { Calibration, Line, fit, is_fit_of }
import ./fraction { Fraction }
import ./least_squares { ExactPoint, Point, exact_points }
import ./rational { Rational }
import ./span { Span }
import ./tolerance

part rejection_proof

// `rejected` has positions among the points, in the order that they were rejected.
pub data Screening { calibration: Calibration, rejected: List<Size> }

type Step = stop(Calibration) | reject(position: Size)

pub spec fn remaining(points: [Point], rejected: [Int]) -> [Point] {
  claim result.size <= points.size
  claim if rejected.size == 0 { result == points }

  last = points.last() else return []
  rest = remaining(points[..points.size - 1], rejected)
  if rejected.has(points.size - 1) { rest } else { rest + [last] }
}

pub spec fn has_three_levels(points: [ExactPoint]) -> Bool {
  any middle in points {
    (any lower in points { not middle.x.is_at_most(lower.x) })
      and any higher in points { not higher.x.is_at_most(middle.x) }
  }
}

// Whether |reading - x| <= x * percent / 100, with the denominators cleared.
pub spec fn is_inside(point: ExactPoint, line: Line, percent: Fraction) -> Bool {
  opaque
  reading = line.reading(point.y)
  allowed = point.x.top * percent.top() * reading.bottom
  -allowed <= 100 * reading.minus(point.x).top * percent.bottom() <= allowed
}

// Whether the used points are good enough and the line is their best fit, or else the reason given
// for having no line is the first that's true.
pub spec fn is_outcome(
  calibration: Calibration,
  used: [ExactPoint],
  usable_count: Int,
  tolerance_percent: Fraction?,
) -> Bool {
  opaque
  percent = tolerance_percent else return used.size == usable_count and is_fit_of(calibration, used)
  if 4 * (usable_count - used.size) > usable_count {
    return calibration == :unfit(:too_many_rejected)
  }

  if not has_three_levels(used) { return calibration == :unfit(:too_few_levels_remain) }
  is_fit_of(calibration, used)
    and if calibration is :fitted(line) {
      every point in used { is_inside(point, line, percent) }
    }
}

// Whether it's right to reject the point at `position`, once those in `rejected` have gone.
pub spec fn is_next_to_reject(
  points: [Point],
  rejected: [Int],
  position: Int,
  percent: Fraction,
) -> Bool {
  opaque
  rest = exact_points(remaining(points, rejected))
  4 * (points.size - rest.size) <= points.size and has_three_levels(rest) and any line: Line {
    is_fit_of(:fitted(line), rest) and is_worst(points, rejected, position, line, percent)
  }
}

pub spec fn is_worst(
  points: [Point],
  rejected: [Int],
  position: Int,
  line: Line,
  percent: Fraction,
) -> Bool {
  is_candidate(points, rejected, position, line, percent) and every other in 0..points.size {
    if is_candidate(points, rejected, other, line, percent) {
      goes_before(points, rejected, position, other)
    }
  }
}

pub spec fn is_candidate(
  points: [Point],
  rejected: [Int],
  at: Int,
  line: Line,
  percent: Fraction,
) -> Bool {
  0 <= at < points.size
    and not rejected.has(at)
    and not is_inside(points[at].exact(), line, percent)
}

// Whether removing `a` leaves less error than removing `b`, or they tie and `a` isn't later.
pub spec fn goes_before(points: [Point], rejected: [Int], a: Int, b: Int) -> Bool {
  (a_error, b_error) = (error_without(points, rejected, a), error_without(points, rejected, b))
  if a <= b { a_error.is_at_most(b_error) } else { not b_error.is_at_most(a_error) }
}

pub spec fn error_without(points: [Point], rejected: [Int], at: Int) -> Rational {
  opaque
  least_squares.least_error_of(exact_points(remaining(points, rejected + [at])))
}

// With no tolerance, every point is used.
pub fn screen(points: [Point], tolerance_percent: Fraction?) -> Screening {
  spec used = remaining(points, result.rejected)
  claim is_outcome(result.calibration, exact_points(used), points.size, tolerance_percent)
  claim if result.calibration is :fitted(line) { line.spans(exact_points(used)) }
  claim if tolerance_percent is none { result.rejected.size == 0 }
  claim every turn, position in result.rejected {
    tolerance_percent is some(percent)
      and is_next_to_reject(points, result.rejected[..turn], position, percent)
  }

  percent = tolerance_percent else return Screening { calibration: fit(points), rejected: [] }
  var rejected = List<Size>()
  loop {
    // Each rejection was right when it was made, and none is taken back.
    invariant every turn, position in rejected {
      is_next_to_reject(points, rejected[..turn], position, percent)
    }

    match next_step(points, rejected, percent) {
      :stop(calibration) => return Screening { calibration, rejected }
      :reject(position) => rejected.push(position)
    }
  }
}

fn next_step(points: [Point], rejected: [Size], percent: Fraction) -> Step {
  spec used = remaining(points, rejected)
  claim if result is :stop(calibration) {
    is_outcome(calibration, exact_points(used), points.size, percent)
  }

  claim if result is :stop(:fitted(line)) { line.spans(exact_points(used)) }
  claim if result is :reject(position) { is_next_to_reject(points, rejected, position, percent) }

  rest = without(points, rejected)
  if 4 * rest.size < 3 * points.size { return :stop(:unfit(:too_many_rejected)) }
  if not spans_three_levels(rest) { return :stop(:unfit(:too_few_levels_remain)) }
  calibration = fit(rest)
  if calibration is :fitted(line) and worst(points, rejected, line, percent) is some(position) {
    return :reject(position)
  }

  :stop(calibration)
}

// Of the remaining points that are outside the tolerance, returns the one whose removal leaves the
// least error. It needn't be the furthest out, since a bad point pulls the line off good ones.
fn worst(points: [Point], rejected: [Size], line: Line, percent: Fraction) -> Size? {
  proved require has_three_levels(exact_points(remaining(points, rejected)))
  claim if result is some(position) { is_worst(points, rejected, position, line, percent) }
  claim if result is none {
    every point in exact_points(remaining(points, rejected)) { is_inside(point, line, percent) }
  } by {
    rest_are_inside(points, rejected, line, percent)
  }

  var chosen: Size? = none, least = Fraction.of(0)
  for at, each in points {
    invariant if chosen is some(position) {
      position < at
        and is_candidate(points, rejected, position, line, percent)
        and rational.of(least) == error_without(points, rejected, position)
    }

    invariant every done in 0..at {
      if is_candidate(points, rejected, done, line, percent) {
        chosen is some(position) and goes_before(points, rejected, position, done)
      }
    }

    if rejected.has(at) or reads_inside(each, line, percent) { continue }

    proof two_levels_are_left(points, rejected, at)
    error = least_squares.least_error(without(points, rejected + [at]))
    if chosen is none or error.is_below(least) { (chosen, least) = (at, error) }
  }

  chosen
}

fn reads_inside(point: Point, line: Line, percent: Fraction) -> Bool {
  claim result == is_inside(point.exact(), line, percent)

  value = line.concentration(point.ratio)
  proof inside_is_within(point, line, value, percent)
  tolerance.is_close(value, point.known, percent)
}

fn without(points: [Point], rejected: [Size]) -> List<Point> {
  claim result == remaining(points, rejected)

  var rest = List<Point>()
  for at, each in points {
    if not rejected.has(at) { rest.push(each) }
  }

  rest
}

fn spans_three_levels(points: [Point]) -> Bool {
  claim result == has_three_levels(exact_points(points))

  levels = points.map(each => each.known)
  proof levels_match(points, levels)
  if levels.is_empty() { return false }
  Span { low, high } = Span.of(levels)
  levels.any(level => low.is_below(level) and level.is_below(high))
}
