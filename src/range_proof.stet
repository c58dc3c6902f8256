// Proves that used calibrants vouch for whatever a span covers. None of this is built.
part of analysis

proof fn span_is_between_used(
  span: Span,
  axis: Axis,
  injections: [Injection],
  is_used: [Bool],
  findings: [Finding],
) {
  require findings.size == injections.size, is_used.size == injections.size
  require every at, found in findings { (found.status == :used) == is_used[at] }
  require is_used_at(injections, is_used, axis, span.low)
  require is_used_at(injections, is_used, axis, span.high)
  claim every value: Rational {
    if span.covers(value) { is_between_used(value, axis, injections, findings) }
  }
}
