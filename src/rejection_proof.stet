// Lemmas for the claims about rejection. None of this is built.
part of rejection

proof fn inside_is_within(point: Point, line: Line, value: Fraction, percent: Fraction) {
  require rational.of(value) == line.reading(point.exact().y)
  claim is_inside(point.exact(), line, percent) == tolerance.is_within(value, point.known, percent)
}

proof fn rest_are_inside(points: [Point], rejected: [Int], line: Line, percent: Fraction) {
  require every at in 0..points.size { not is_candidate(points, rejected, at, line, percent) }
  claim every point in remaining(points, rejected) { is_inside(point.exact(), line, percent) }

  if points.size > 0 {
    rest_are_inside(points[..points.size - 1], rejected, line, percent)
  }
}

proof fn two_levels_are_left(points: [Point], rejected: [Int], removed: Int) {
  require has_three_levels(exact_points(remaining(points, rejected)))
  claim least_squares.has_two_levels(exact_points(remaining(points, rejected + [removed])))

  remaining_are_unrejected(points, rejected)
  prove any a in 0..points.size {
    any b in 0..points.size {
      any c in 0..points.size {
        is_lower(points, rejected, a, b) and is_lower(points, rejected, b, c)
      }
    }
  }

  prove every a in 0..points.size {
    every b in 0..points.size {
      every c in 0..points.size {
        if is_lower(points, rejected, a, b) and is_lower(points, rejected, b, c) {
          least_squares.has_two_levels(exact_points(remaining(points, rejected + [removed])))
        }
      }
    }
  } by {
    (low, high) = if removed == a { (b, c) } else if removed == b { (a, c) } else { (a, b) }
    pair_is_two_levels(points, rejected + [removed], low, high)
  }
}

// Whether both points remain, and `a` has the lower concentration.
spec fn is_lower(points: [Point], rejected: [Int], a: Int, b: Int) -> Bool {
  0 <= a < points.size
    and 0 <= b < points.size
    and not rejected.has(a)
    and not rejected.has(b)
    and not points[b].exact().x.is_at_most(points[a].exact().x)
}

proof fn pair_is_two_levels(points: [Point], rejected: [Int], low: Int, high: Int) {
  require is_lower(points, rejected, low, high)
  claim least_squares.has_two_levels(exact_points(remaining(points, rejected)))

  remaining_are_unrejected(points, rejected)
}

proof fn remaining_are_unrejected(points: [Point], rejected: [Int]) {
  claim every at, point in points { rejected.has(at) or remaining(points, rejected).has(point) }
  claim every each in remaining(points, rejected) {
    any at, point in points { point == each and not rejected.has(at) }
  }

  if points.size > 0 {
    remaining_are_unrejected(points[..points.size - 1], rejected)
  }
}

proof fn levels_match(points: [Point], levels: [Fraction]) {
  require levels == points.map(each => each.known)
  claim has_three_levels(exact_points(points)) == any middle in levels {
    (any lower in levels { not fraction.at_most(middle, lower) })
      and any higher in levels { not fraction.at_most(higher, middle) }
  }

  prove every at, level in levels { exact_points(points)[at].x == rational.of(level) }
}
