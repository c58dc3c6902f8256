// Proves that adding or removing a blank changes no other vial's result. None of this is built.
part of analysis

// Whether `longer` is `run` with a blank put in at `at`. The blank may have any areas.
pub spec fn adds_blank(run: [Injection], longer: [Injection], at: Int) -> Bool {
  0 <= at <= run.size
    and longer.size == run.size + 1
    and longer[at].role is :calibrant(some(known))
    and known.top() == 0
    and every other in 0..run.size { is_same_vial(run[other], longer[moved(other, at)]) }
}

// A new row changes the line numbers after it, so they aren't compared.
pub spec fn is_same_vial(a: Injection, b: Injection) -> Bool {
  a.role == b.role and a.area == b.area and a.standard_area == b.standard_area
}

// Where a vial is, once a blank has been put in at `at`.
pub spec fn moved(position: Int, at: Int) -> Int {
  if position < at { position } else { position + 1 }
}

pub proof fn blank_changes_no_result(
  run: [Injection],
  longer: [Injection],
  at: Size,
  other: Size,
  tolerance_percent: Fraction,
  method: Method,
) {
  require adds_blank(run, longer, at), other < run.size

  spec without = analyze(run, tolerance_percent, method).findings
  spec with_blank = analyze(longer, tolerance_percent, method).findings
  claim analyze(longer, tolerance_percent, method).calibration
    == analyze(run, tolerance_percent, method).calibration
  claim with_blank[moved(other, at)].status == without[other].status
  claim with_blank[moved(other, at)].concentration == without[other].concentration

  blank_changes_no_calibrant(run, longer, at, other, method)
  shared = analyze(run, tolerance_percent, method).calibration
  prove analyze(longer, tolerance_percent, method).calibration == shared
  prove every each in 0..run.size {
    is_passed_control(run, without, each) == is_passed_control(longer, with_blank, moved(each, at))
  } by {
    prove is_same_vial(run[each], longer[moved(each, at)])
  }

  prove is_same_vial(run[other], longer[moved(other, at)])
  prove measure(run[other], shared) == measure(longer[moved(other, at)], shared)
  blank_changes_no_bracket(run, longer, at, other, without, with_blank)
}

proof fn blank_changes_no_calibrant(
  run: [Injection],
  longer: [Injection],
  at: Size,
  other: Size,
  method: Method,
) {
  require adds_blank(run, longer, at), other < run.size
  claim calibrate(longer, method).calibration == calibrate(run, method).calibration
  claim calibrate(longer, method).is_used[moved(other, at)] == calibrate(run, method).is_used[other]

  blank_adds_no_point(run, longer, at, run.size, method)
  blank_adds_no_point(run, longer, at, other, method)
}

proof fn blank_adds_no_point(
  run: [Injection],
  longer: [Injection],
  at: Size,
  count: Size,
  method: Method,
) {
  require adds_blank(run, longer, at), count <= run.size
  claim usable_count(longer[..moved(count, at)]) == usable_count(run[..count])
  claim longer[..moved(count, at)].filter_map(each => calibration.point(each, method.weight))
    == run[..count].filter_map(each => calibration.point(each, method.weight))

  if count > 0 { blank_adds_no_point(run, longer, at, count - 1, method) }
}

proof fn blank_changes_no_bracket(
  run: [Injection],
  longer: [Injection],
  at: Size,
  other: Size,
  without: [Finding],
  with_blank: [Finding],
) {
  require adds_blank(run, longer, at), other < run.size
  require every each in 0..run.size {
    is_passed_control(run, without, each) == is_passed_control(longer, with_blank, moved(each, at))
  }

  claim is_bracketed(run, without, other) == is_bracketed(longer, with_blank, moved(other, at))

  prove every control in 0..other {
    has_no_control(run, control + 1, other)
      == has_no_control(longer, moved(control, at) + 1, moved(other, at))
  } by {
    blank_is_no_control(run, longer, at, control, other)
  }

  prove every control in other + 1..run.size {
    has_no_control(run, other + 1, control)
      == has_no_control(longer, moved(other, at) + 1, moved(control, at))
  } by {
    // This mirrors the step above, for the controls that come after the vial.
    blank_is_no_control(run, longer, at, other, control)
  }

  prove every control in 0..longer.size {
    if is_passed_control(longer, with_blank, control) {
      was = if control < at { control } else { control - 1 }
      control == moved(was, at) and is_passed_control(run, without, was)
    }
  }
}

proof fn blank_is_no_control(run: [Injection], longer: [Injection], at: Size, from: Int, to: Int) {
  require adds_blank(run, longer, at), 0 <= from < to < run.size
  claim has_no_control(run, from + 1, to)
    == has_no_control(longer, moved(from, at) + 1, moved(to, at))

  prove every each in at + 1..longer.size { longer[each].role == run[each - 1].role }
}
