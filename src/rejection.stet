// Rejects the calibrants that are outside the calibrant tolerance, one at a time.
import ./calibration { Calibration, Line, fit }
import ./controls
import ./fraction { Fraction }
import ./least_squares { Point }

// `rejected` has positions among the points, in the order that they were rejected.
pub data Screening { calibration: Calibration, rejected: List<Size> }

type Step = stop(Calibration) | reject(position: Size)

// With no tolerance, every point is used.
pub fn screen(points: [Point], tolerance_percent: Fraction?) -> Screening {
  percent = tolerance_percent else return Screening { calibration: fit(points), rejected: [] }
  var rejected = List<Size>()
  loop {
    match next_step(points, rejected, percent) {
      :stop(calibration) => return Screening { calibration, rejected }
      :reject(position) => rejected.push(position)
    }
  }
}

fn next_step(points: [Point], rejected: [Size], percent: Fraction) -> Step {
  rest = without(points, rejected)
  if 4 * rest.size < 3 * points.size { return :stop(:unfit(:too_many_rejected)) }
  if not spans_three_levels(rest) { return :stop(:unfit(:too_few_levels_remain)) }
  calibration = fit(rest)
  if calibration is :fitted(line) and worst(points, rejected, line, percent) is some(position) {
    return :reject(position)
  }

  :stop(calibration)
}

// Of the remaining points that are outside the tolerance, returns the one whose removal leaves the
// least error. It needn't be the furthest out, since a bad point pulls the line off good ones.
fn worst(points: [Point], rejected: [Size], line: Line, percent: Fraction) -> Size? {
  var chosen: Size? = none, least = Fraction.of(0)
  for at, each in points {
    if rejected.has(at) or controls.is_close(line.concentration(each.ratio), each.known, percent) {
      continue
    }

    error = least_squares.least_error(without(points, rejected + [at]))
      else panic("removing one point from three levels leaves two")
    if chosen is none or error.is_below(least) { (chosen, least) = (at, error) }
  }

  chosen
}

fn without(points: [Point], rejected: [Size]) -> List<Point> {
  var rest = List<Point>()
  for at, each in points {
    if not rejected.has(at) { rest.push(each) }
  }

  rest
}

fn spans_three_levels(points: [Point]) -> Bool {
  (low, high) = calibration.range_of(points) else return false
  points.any(each => low.is_below(each.known) and each.known.is_below(high))
}
