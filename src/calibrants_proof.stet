// Lemmas for the claims about which calibrants are used. None of this is built.
part of calibrants

// Whether there's a point for each usable calibrant, in the same order.
pub spec fn are_points_of(points: [Point], injections: [Injection], weight: Weight) -> Bool {
  opaque
  last = injections.last() else return points.size == 0
  earlier = injections[..injections.size - 1]
  if not is_usable(last) { return are_points_of(points, earlier, weight) }
  points.last() is some(last_point)
    and calibration.is_point_of(last_point, last, weight)
    and are_points_of(points[..points.size - 1], earlier, weight)
}

proof fn points_match(points: [Point], injections: [Injection], weight: Weight) {
  require are_points_of(points, injections, weight)
  decreases injections.size
  claim exact_points(points) == points_of(injections, weight)
  claim points.size == usable_count(injections)

  if injections.last() is some(last) {
    count = if is_usable(last) { points.size - 1 } else { points.size }
    points_match(points[..count], injections[..injections.size - 1], weight)
  }
}

proof fn points_are_calibrants(injections: [Injection], weight: Weight) {
  claim every axis: Axis {
    every each in points_of(injections, weight) {
      any injection in injections { axis.of_calibrant(injection) == axis.of_point(each) }
    }
  }

  if injections.size > 0 {
    points_are_calibrants(injections[..injections.size - 1], weight)
  }
}

proof fn used_are_remaining(
  injections: [Injection],
  is_used: [Bool],
  points: [Point],
  rejected: [Int],
  weight: Weight,
) {
  require are_points_of(points, injections, weight), marks_used(is_used, injections, rejected)
  claim are_points_of(remaining(points, rejected), used_of(injections, is_used), weight)

  if injections.last() is some(last) {
    earlier = injections[..injections.size - 1]
    count = if is_usable(last) { points.size - 1 } else { points.size }
    points_match(points[..count], earlier, weight)
    used_are_remaining(earlier, is_used, points[..count], rejected, weight)
  }
}
