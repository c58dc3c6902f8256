// Proves that adding or removing a blank or an excluded vial changes no other vial's result, except
// that an excluded control may change a sample's. None of this is built.
part of analysis

pub spec fn is_blank_or_excluded(injection: Injection) -> Bool {
  injection.role is :excluded(_) or (injection.role is :calibrant(some(known)) and known.top() == 0)
}

// Whether `longer` is `run` with a blank or an excluded vial put in at `at`, with any areas.
pub spec fn adds_blank_or_excluded(run: [Injection], longer: [Injection], at: Int) -> Bool {
  0 <= at <= run.size
    and longer.size == run.size + 1
    and is_blank_or_excluded(longer[at])
    and every other in 0..run.size { is_same_vial(run[other], longer[moved(other, at)]) }
}

// A new row changes the line numbers after it, so they aren't compared.
pub spec fn is_same_vial(a: Injection, b: Injection) -> Bool {
  a.role == b.role and a.area == b.area and a.standard_area == b.standard_area
}

// Where a vial is, once another has been put in at `at`.
pub spec fn moved(position: Int, at: Int) -> Int {
  if position < at { position } else { position + 1 }
}

pub proof fn added_vial_matters_only_as_control(
  run: [Injection],
  longer: [Injection],
  at: Size,
  other: Size,
  tolerance_percent: Fraction,
  method: Method,
) {
  require adds_blank_or_excluded(run, longer, at), other < run.size

  spec was = analyze(run, tolerance_percent, method)
  spec now = analyze(longer, tolerance_percent, method)
  claim now.calibration == was.calibration
  claim if not (is_control(longer[at]) and run[other].role is :sample) {
    now.findings[moved(other, at)].status == was.findings[other].status
      and now.findings[moved(other, at)].concentration == was.findings[other].concentration
  }

  added_vial_changes_no_calibrant(run, longer, at, other, method)
  prove every each in 0..run.size {
    is_passed_control(run, was.findings, each)
      == is_passed_control(longer, now.findings, moved(each, at))
  } by {
    prove is_same_vial(run[each], longer[moved(each, at)])
  }

  prove is_same_vial(run[other], longer[moved(other, at)])
  prove measure(run[other], was.calibration) == measure(longer[moved(other, at)], was.calibration)
  if not is_control(longer[at]) {
    only_a_control_changes_a_bracket(run, longer, at, other, was.findings, now.findings)
  }
}

proof fn added_vial_changes_no_calibrant(
  run: [Injection],
  longer: [Injection],
  at: Size,
  other: Size,
  method: Method,
) {
  require adds_blank_or_excluded(run, longer, at), other < run.size
  claim calibrate(longer, method).calibration == calibrate(run, method).calibration
  claim calibrate(longer, method).is_used[moved(other, at)] == calibrate(run, method).is_used[other]

  added_vial_is_no_point(run, longer, at, run.size, method)
  added_vial_is_no_point(run, longer, at, other, method)
}

proof fn added_vial_is_no_point(
  run: [Injection],
  longer: [Injection],
  at: Size,
  count: Size,
  method: Method,
) {
  require adds_blank_or_excluded(run, longer, at), count <= run.size
  claim usable_count(longer[..moved(count, at)]) == usable_count(run[..count])
  claim longer[..moved(count, at)].filter_map(each => calibration.point(each, method.weight))
    == run[..count].filter_map(each => calibration.point(each, method.weight))

  if count > 0 { added_vial_is_no_point(run, longer, at, count - 1, method) }
}

proof fn only_a_control_changes_a_bracket(
  run: [Injection],
  longer: [Injection],
  at: Size,
  other: Size,
  without: [Finding],
  with_added: [Finding],
) {
  require adds_blank_or_excluded(run, longer, at), not is_control(longer[at]), other < run.size
  require every each in 0..run.size {
    is_passed_control(run, without, each) == is_passed_control(longer, with_added, moved(each, at))
  }

  claim is_bracketed(run, without, other) == is_bracketed(longer, with_added, moved(other, at))

  prove every control in 0..other {
    has_no_control(run, control + 1, other)
      == has_no_control(longer, moved(control, at) + 1, moved(other, at))
  } by {
    only_a_control_fills_a_gap(run, longer, at, control, other)
  }

  prove every control in other + 1..run.size {
    has_no_control(run, other + 1, control)
      == has_no_control(longer, moved(other, at) + 1, moved(control, at))
  } by {
    // This mirrors the step above, for the controls that come after the vial.
    only_a_control_fills_a_gap(run, longer, at, other, control)
  }

  prove every control in 0..longer.size {
    if is_passed_control(longer, with_added, control) {
      was = if control < at { control } else { control - 1 }
      control == moved(was, at) and is_passed_control(run, without, was)
    }
  }
}

proof fn only_a_control_fills_a_gap(
  run: [Injection],
  longer: [Injection],
  at: Size,
  from: Int,
  to: Int,
) {
  require adds_blank_or_excluded(run, longer, at),
    not is_control(longer[at]),
    0 <= from < to < run.size
  claim has_no_control(run, from + 1, to)
    == has_no_control(longer, moved(from, at) + 1, moved(to, at))

  prove every each in at + 1..longer.size { longer[each].role == run[each - 1].role }
}
