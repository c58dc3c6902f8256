// Proves that an excluded vial's areas change nothing that's reported. None of this is built.
part of analysis

pub spec fn differs_only_in_excluded_areas(run: [Injection], changed: [Injection]) -> Bool {
  changed.size == run.size and every at, injection in run {
    if injection.role is :excluded(_) {
      changed[at].role == injection.role
    } else {
      changed[at] == injection
    }
  }
}

pub proof fn excluded_areas_change_nothing(
  run: [Injection],
  changed: [Injection],
  at: Size,
  tolerance_percent: Fraction,
  method: Method,
) {
  require differs_only_in_excluded_areas(run, changed), at < run.size

  spec was = analyze(run, tolerance_percent, method)
  spec now = analyze(changed, tolerance_percent, method)
  claim now.calibration == was.calibration
  claim now.findings[at].status == was.findings[at].status
  claim now.findings[at].concentration == was.findings[at].concentration
  claim every cause: Cause {
    now.findings[at].causes.has(cause) == was.findings[at].causes.has(cause)
  }

  claim reading.deviation(changed[at], now.calibration)
    == reading.deviation(run[at], was.calibration)

  excluded_areas_change_no_point(run, changed, run.size, method)
  excluded_areas_change_no_point(run, changed, at, method)
  prove now.calibration == was.calibration
  prove calibrate(changed, method).is_used[at] == calibrate(run, method).is_used[at]

  excluded_areas_change_no_bracket(
    run,
    changed,
    at,
    was.findings,
    now.findings,
    measure(run[at], was.calibration),
  )
}

proof fn excluded_areas_change_no_point(
  run: [Injection],
  changed: [Injection],
  count: Size,
  method: Method,
) {
  require differs_only_in_excluded_areas(run, changed), count <= run.size
  claim usable_count(changed[..count]) == usable_count(run[..count])
  claim changed[..count].filter_map(each => calibration.point(each, method.weight))
    == run[..count].filter_map(each => calibration.point(each, method.weight))

  if count > 0 {
    excluded_areas_change_no_point(run, changed, count - 1, method)
  }
}

proof fn excluded_areas_change_no_bracket(
  run: [Injection],
  changed: [Injection],
  at: Size,
  was: [Finding],
  now: [Finding],
  reading: Reading,
) {
  require differs_only_in_excluded_areas(run, changed), was.size == run.size, now.size == run.size
  require every other, injection in run {
    if is_control(injection) { now[other].status == was[other].status }
  }

  claim is_bracketed(changed, now, at) == is_bracketed(run, was, at)
  claim every cause: Cause {
    is_sample_fault(cause, reading, changed, now, at)
      == is_sample_fault(cause, reading, run, was, at)
  }
}
