// Quantifies one compound across a whole run.
import ./calibrants {
  Calibrated, Method, calibrate, is_made_from, is_used_at, usable_count, used_of,
}
import ./calibration { Axis, Calibration, exact_ratio, is_usable }
import ./controls { has_no_control, is_control, is_nearest_after, is_nearest_before, reads_within }
import ./finding { Bracket, Cause, Finding, Status }
import ./fraction { Fraction }
import ./injection { Injection }
import ./rational { Rational }
import ./reading { Reading, is_on_line, measure }
import ./span { Span }

part added_vial_proof, exclusion_proof, range_proof

// There's one finding for each injection, in the same order.
pub data Analysis { method: Method, calibration: Calibration, findings: List<Finding> }

// Whether the nearest controls before and after a position both passed.
pub spec fn is_bracketed(injections: [Injection], findings: [Finding], at: Int) -> Bool {
  has_before = any before in 0..at {
    is_passed_control(injections, findings, before) and has_no_control(injections, before + 1, at)
  }

  has_after = any after in at + 1..injections.size {
    is_passed_control(injections, findings, after) and has_no_control(injections, at + 1, after)
  }

  has_before and has_after
}

pub spec fn is_passed_control(injections: [Injection], findings: [Finding], at: Int) -> Bool {
  0 <= at < min(injections.size, findings.size)
    and injections[at].role is :control(_)
    and findings[at].status == :passed
}

// Whether a cause is true of the sample at a position.
pub spec fn is_sample_fault(
  cause: Cause,
  reading: Reading,
  injections: [Injection],
  findings: [Finding],
  at: Int,
) -> Bool {
  match cause {
    :no_control(:before) => has_no_control(injections, 0, at)
    :no_control(:after) => has_no_control(injections, at + 1, injections.size)
    :control_failed(:before, control) =>
      is_nearest_before(injections, at, control) and has_status(findings, control, :failed)
    :control_failed(:after, control) =>
      is_nearest_after(injections, at, control) and has_status(findings, control, :failed)
    :control_excluded(:before, control) =>
      is_nearest_before(injections, at, control) and has_status(findings, control, :excluded)
    :control_excluded(:after, control) =>
      is_nearest_after(injections, at, control) and has_status(findings, control, :excluded)
    else => finding.is_reading_fault(cause, reading)
  }
}

pub spec fn has_status(findings: [Finding], at: Size, status: Status) -> Bool {
  at < findings.size and findings[at].status == status
}

// Whether some used calibrant is at or below a concentration or a ratio, and some is at or above
// it.
pub spec fn is_between_used(
  value: Rational,
  axis: Axis,
  injections: [Injection],
  findings: [Finding],
) -> Bool {
  opaque
  has_lower = any at, injection in injections {
    has_status(findings, at, :used)
      and axis.of_calibrant(injection) is some(lower)
      and lower.is_at_most(value)
  }

  has_higher = any at, injection in injections {
    has_status(findings, at, :used)
      and axis.of_calibrant(injection) is some(higher)
      and value.is_at_most(higher)
  }

  has_lower and has_higher
}

// The claims are arranged by the rules in NOTES.md, and each group begins with its rule's name.
pub fn analyze(
  injections: [Injection],
  tolerance_percent: Fraction,
  method: Method = Method {},
) -> Analysis {
  claim result.findings.size == injections.size

  // The line: it's the best fit to the used calibrants, which meet any calibrant tolerance, and its
  // spans are theirs. Or else there's a true reason for having no line.
  spec calibrated = calibrate(injections, method)
  claim result.method == method and result.calibration == calibrated.calibration
  claim is_made_from(
    result.calibration,
    used_of(injections, calibrated.is_used),
    usable_count(injections),
    method,
  )

  // Those are the ones that are reported as used, and none is rejected unless that was asked for.
  claim every at, found in result.findings { (found.status == :used) == calibrated.is_used[at] }
  claim every at, injection in injections {
    if injection.role is :calibrant(_) {
      match result.findings[at].status {
        :used => is_usable(injection)
        :rejected => is_usable(injection) and method.calibrant_tolerance is not none
        :left_out => not is_usable(injection)
        else => false
      }
    }
  }

  // Numbers: one is the vial's own reading, which needs both peaks and lies on the line. A control
  // in range always has one, and a calibrant never.
  claim every at, injection in injections {
    reading = measure(injection, result.calibration)
    if result.findings[at].concentration is some(value) {
      reading == :in_range(value)
        and injection.role is not :calibrant(_)
        and injection.standard_area.top() > 0
        and injection.area.top() > 0
        and result.calibration is :fitted(line)
        and is_on_line(line, value, injection)
    } else {
      not (reading is :in_range(_) and injection.role is :control(_))
    }
  }

  // The range: a number is inside it, and nobody is given one unless used calibrants vouch for it
  // from both sides, by their concentrations and by their ratios.
  claim every at, injection in injections {
    if result.findings[at].concentration is some(value) {
      result.calibration is :fitted(line)
        and line.range.covers(rational.of(value))
        and is_between_used(rational.of(value), :concentration, injections, result.findings)
        and is_between_used(exact_ratio(injection), :ratio, injections, result.findings)
    }
  }

  // Controls: one passes exactly when it reads within the tolerance.
  claim every at, injection in injections {
    if injection.role is :control(known) {
      (result.findings[at].status == :passed)
          == (known is some(level)
            and reads_within(measure(injection, result.calibration), level, tolerance_percent))
        and result.findings[at].status is :passed | :failed
    }
  }

  // Samples: a status follows from the reading and the controls. A sample is valid, and gets a
  // number, exactly when it reads in range between passing controls.
  claim every at, injection in injections {
    if injection.role is :sample {
      found = result.findings[at]
      reading = measure(injection, result.calibration)
      has_passing_controls = is_bracketed(injections, result.findings, at)
      finding.is_sample_status(found.status, reading, has_passing_controls)
        and (found.concentration is not none) == (found.status == :valid)
        and (found.concentration is not none) == (reading is :in_range(_) and has_passing_controls)
    }
  }

  // Nobody is given a result, not even "too low", from either side of a control that didn't pass,
  // whether it failed or was excluded.
  claim every at, injection in injections {
    every other, control in injections {
      if injection.role is :sample
          and is_control(control)
          and result.findings[other].status != :passed
          and has_no_control(injections, min(at, other) + 1, max(at, other)) {
        result.findings[at].status == :invalid and result.findings[at].concentration is none
      }
    }
  }

  // The internal standard: a vial without one is never taken to have told us anything.
  claim every at, injection in injections {
    if injection.standard_area.top() <= 0 {
      result.findings[at].status is :invalid | :failed | :left_out | :excluded
    }
  }

  // Vials that take no part: an excluded one has no number, and its reason is its only cause. No
  // other is called excluded. The lemmas in this module's parts say what such vials leave alone.
  claim every at, injection in injections {
    found = result.findings[at]
    if injection.role is :excluded(exclusion) {
      found.status == :excluded
        and found.concentration is none
        and found.causes == [:excluded(exclusion.reason)]
    } else {
      found.status != :excluded
    }
  }

  // Causes: every one that's given is true, and every one that's true is given.
  claim every at, injection in injections {
    every cause: Cause {
      reading = measure(injection, result.calibration)
      result.findings[at].causes.has(cause) == match injection.role {
        :calibrant(_) =>
          finding.is_calibrant_fault(cause, injection, result.findings[at].status == :used)
        :control(known) => finding.is_control_fault(cause, reading, known, tolerance_percent)
        :sample => is_sample_fault(cause, reading, injections, result.findings, at)
        :excluded(exclusion) => cause == :excluded(exclusion.reason)
      }
    }
  }

  // A sample has a cause exactly when it has no number.
  claim every at, injection in injections {
    if injection.role is :sample {
      (result.findings[at].concentration is none) == (result.findings[at].causes.size > 0)
    }
  }

  Calibrated { calibration, is_used } = calibrate(injections, method)
  readings = injections.map(injection => measure(injection, calibration))
  (before, after) = (controls.nearest_before(injections), controls.nearest_after(injections))
  findings = List.filled_by(injections.size, at => match injections[at].role {
    :calibrant(known) => finding.of_calibrant(injections[at], known, is_used[at])
    :control(known) => finding.of_control(readings[at], known, tolerance_percent)
    :sample => finding.of_sample(
      readings[at],
      bracket(before[at], injections, readings, tolerance_percent),
      bracket(after[at], injections, readings, tolerance_percent),
    )
    :excluded(exclusion) => finding.of_excluded(exclusion.reason)
  })

  prove every at, injection in injections { readings[at] == measure(injection, calibration) }
  prove every at, found in findings { (found.status == :used) == is_used[at] }

  prove every at, injection in injections {
    if is_control(injection) {
      match bracket(at, injections, readings, tolerance_percent) {
        :passed => findings[at].status == :passed and injection.role is :control(_)
        :failed(position) => position == at and findings[at].status == :failed
        :excluded(position) => position == at and findings[at].status == :excluded
        :missing => false
      }
    }
  }

  prove every at, found in findings {
    if found.concentration is some(value) {
      is_between_used(rational.of(value), :concentration, injections, findings)
        and is_between_used(exact_ratio(injections[at]), :ratio, injections, findings)
    }
  } by {
    if calibration is :fitted(line) {
      span_is_between_used(line.range, :concentration, injections, is_used, findings)
      span_is_between_used(line.ratios, :ratio, injections, is_used, findings)
    }
  }

  Analysis { method, calibration, findings }
}

pub fn Analysis.withholds_a_sample(self, injections: [Injection]) -> Bool {
  require @findings.size == injections.size
  claim result == any at, injection in injections {
    injection.role.vial_type() == :sample and @findings[at].concentration is none
  }

  for at, injection in injections {
    if injection.role.vial_type() == :sample and @findings[at].concentration is none { return true }
  }

  false
}

fn bracket(
  nearest: Size?,
  injections: [Injection],
  readings: [Reading],
  tolerance_percent: Fraction,
) -> Bracket {
  at = nearest else return :missing
  if injections[at].role is :excluded(_) { return :excluded(at) }
  is_passed = injections[at].role is :control(some(known))
    and controls.passes(readings[at], known, tolerance_percent)
  if is_passed { :passed } else { :failed(at) }
}
