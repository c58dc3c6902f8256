// Decides which of a run's calibrants are used, and calibrates with those.
import ./calibration { Axis, Calibration, is_usable, point, points_of }
import ./fraction { Fraction }
import ./injection { Injection }
import ./least_squares { Point, exact_points }
import ./rational
import ./rejection { Screening, is_outcome, remaining, screen }
import ./weight { Weight }

part calibrants_proof

// How the analyst wants the line to be fitted. The tolerance is in percent.
pub data Method { weight: Weight = :equal, calibrant_tolerance: Fraction? = none }

// `is_used` says, for each injection, whether it's a calibrant that's usable and isn't rejected.
pub data Calibrated { calibration: Calibration, is_used: List<Bool> }

pub spec fn used_of(injections: [Injection], is_used: [Bool]) -> [Injection] {
  opaque

  claim every each in result {
    any at, injection in injections { injection == each and is_used.get(at) == true }
  }

  last = injections.last() else return []
  at = injections.size - 1
  rest = used_of(injections[..at], is_used)
  if is_used.get(at) == true { rest + [last] } else { rest }
}

// Whether some used calibrant has this concentration or ratio.
pub spec fn is_used_at(
  injections: [Injection],
  is_used: [Bool],
  axis: Axis,
  value: Fraction,
) -> Bool {
  opaque
  any at, injection in injections {
    is_used.get(at) == true and axis.of_calibrant(injection) == rational.of(value)
  }
}

pub spec fn usable_count(injections: [Injection]) -> Int {
  injections.count(each => is_usable(each))
}

// `rejected` has positions among the usable calibrants.
pub spec fn marks_used(is_used: [Bool], injections: [Injection], rejected: [Int]) -> Bool {
  opaque
  injections.size <= is_used.size and every at, injection in injections {
    is_used[at] == (is_usable(injection) and not rejected.has(usable_count(injections[..at])))
  }
}

// Whether the line and its range, or the reason for having none, follow from just these calibrants.
pub spec fn is_made_from(
  calibration: Calibration,
  used: [Injection],
  usable: Int,
  method: Method,
) -> Bool {
  opaque
  points = points_of(used, method.weight)
  is_outcome(calibration, points, usable, method.calibrant_tolerance)
    and if calibration is :fitted(line) { line.spans(points) }
}

pub fn calibrate(injections: [Injection], method: Method = Method {}) -> Calibrated {
  claim result.is_used.size == injections.size
  claim is_made_from(
    result.calibration,
    used_of(injections, result.is_used),
    usable_count(injections),
    method,
  )

  claim if result.calibration is :fitted(line) {
    every axis: Axis {
      is_used_at(injections, result.is_used, axis, axis.of_line(line).low)
        and is_used_at(injections, result.is_used, axis, axis.of_line(line).high)
    }
  }

  claim every at, injection in injections {
    if result.is_used[at] != is_usable(injection) {
      is_usable(injection) and method.calibrant_tolerance is not none
    }
  }

  // Nothing but the usable calibrants has any effect, and only `screen` rejects one.
  spec screened =
    screen(injections.filter_map(each => point(each, method.weight)), method.calibrant_tolerance)
  claim result.calibration == screened.calibration
  claim marks_used(result.is_used, injections, screened.rejected)

  points = usable_points(injections, method.weight)
  Screening { calibration, rejected } = screen(points, method.calibrant_tolerance)
  is_used = mark_used(injections, rejected)

  spec used = used_of(injections, is_used)
  proof used_are_remaining(injections, is_used, points, rejected, method.weight)
  proof points_match(points, injections, method.weight)
  proof points_match(remaining(points, rejected), used, method.weight)
  proof points_are_calibrants(used, method.weight)
  Calibrated { calibration, is_used }
}

fn mark_used(injections: [Injection], rejected: [Size]) -> List<Bool> {
  claim result.size == injections.size and marks_used(result, injections, rejected)

  var is_used = List<Bool>(), position = 0
  for at, injection in injections {
    invariant is_used.size == at and position == usable_count(injections[..at])

    is_point = calibration.usable_level(injection) is not none
    is_used.push(is_point and not rejected.has(position))
    if is_point { position += 1 }
  }

  is_used
}

fn usable_points(injections: [Injection], weight: Weight) -> List<Point> {
  claim result == injections.filter_map(each => point(each, weight))
  claim are_points_of(result, injections, weight)

  var points = List<Point>()
  for injection in injections {
    if point(injection, weight) is some(usable) { points.push(usable) }
  }

  points
}
