// A lemma for the claims about a line's spans. None of this is built.
part of calibration

proof fn span_of_values(span: Span, values: [Fraction], points: [Point], axis: Axis) {
  require values.size == points.size
  require every at, value in values { rational.of(value) == axis.of_point(points[at].exact()) }
  require values.has(span.low), values.has(span.high)
  require every value in values { span.covers(rational.of(value)) }
  claim is_span_of(span, exact_points(points), axis)

  prove every at, value in values {
    rational.of(value) == axis.of_point(exact_points(points)[at])
  }
}
