// Quantifies one compound across a whole run.
import ./calibrants { Calibrated, Method, calibrate, is_made_from, usable_count, used_of }
import ./calibration { Axis, Calibration, exact_ratio, is_usable }
import ./controls { has_no_control, is_control, is_nearest_after, is_nearest_before, reads_within }
import ./finding { Bracket, Cause, Finding, Status }
import ./fraction { Fraction, at_most }
import ./injection { Injection }
import ./rational
import ./reading { Reading, is_on_line, measure }

part bystander_proof, exclusion_proof

// There's one finding for each injection, in the same order.
pub data Analysis { method: Method, calibration: Calibration, findings: List<Finding> }

// Whether the nearest controls before and after a position both passed.
pub spec fn is_bracketed(injections: [Injection], findings: [Finding], at: Int) -> Bool {
  has_before = any before in 0..at {
    is_passed_control(injections, findings, before) and has_no_control(injections, before + 1, at)
  }

  has_after = any after in at + 1..injections.size {
    is_passed_control(injections, findings, after) and has_no_control(injections, at + 1, after)
  }

  has_before and has_after
}

pub spec fn is_passed_control(injections: [Injection], findings: [Finding], at: Int) -> Bool {
  0 <= at < min(injections.size, findings.size)
    and injections[at].role is :control(_)
    and findings[at].status == :passed
}

// Whether a cause is true of the sample at a position.
pub spec fn is_sample_fault(
  cause: Cause,
  reading: Reading,
  injections: [Injection],
  findings: [Finding],
  at: Int,
) -> Bool {
  match cause {
    :no_control(:before) => has_no_control(injections, 0, at)
    :no_control(:after) => has_no_control(injections, at + 1, injections.size)
    :control_failed(:before, control) =>
      is_nearest_before(injections, at, control) and has_status(findings, control, :failed)
    :control_failed(:after, control) =>
      is_nearest_after(injections, at, control) and has_status(findings, control, :failed)
    :control_excluded(:before, control) =>
      is_nearest_before(injections, at, control) and has_status(findings, control, :excluded)
    :control_excluded(:after, control) =>
      is_nearest_after(injections, at, control) and has_status(findings, control, :excluded)
    else => finding.is_reading_fault(cause, reading)
  }
}

pub spec fn has_status(findings: [Finding], at: Size, status: Status) -> Bool {
  at < findings.size and findings[at].status == status
}

pub spec fn has_ratio_at_most(a: Injection, b: Injection) -> Bool {
  a.standard_area.top() > 0
    and b.standard_area.top() > 0
    and exact_ratio(a).is_at_most(exact_ratio(b))
}

pub fn analyze(
  injections: [Injection],
  tolerance_percent: Fraction,
  method: Method = Method {},
) -> Analysis {
  claim result.findings.size == injections.size

  // The line is the best fit to the used calibrants, which meet any calibrant tolerance, and the
  // range is theirs. Or else there's a true reason for having no line.
  spec calibrated = calibrate(injections, method)
  claim result.method == method and result.calibration == calibrated.calibration
  claim is_made_from(
    result.calibration,
    used_of(injections, calibrated.is_used),
    usable_count(injections),
    method,
  )

  // Those are the ones that are reported as used, and none is rejected unless that was asked for.
  claim every at, found in result.findings { (found.status == :used) == calibrated.is_used[at] }
  claim every at, injection in injections {
    if injection.role is :calibrant(_) {
      match result.findings[at].status {
        :used => is_usable(injection)
        :rejected => is_usable(injection) and method.calibrant_tolerance is not none
        :left_out => not is_usable(injection)
        else => false
      }
    }
  }

  // A number needs both peaks, lies on the line, and is between two usable calibrants.
  claim every at, injection in injections {
    if result.findings[at].concentration is some(value) {
      injection.standard_area.top() > 0
        and injection.area.top() > 0
        and result.calibration is :fitted(line)
        and is_on_line(line, value, injection)
        and line.range.covers(rational.of(value))
        and injections.any(
          each => Axis.concentration.of_calibrant(each) == rational.of(line.range.low)
        )
        and injections.any(
          each => Axis.concentration.of_calibrant(each) == rational.of(line.range.high)
        )
    }
  }

  // A number is the vial's own reading. A control in range always has one, and a calibrant never.
  claim every at, injection in injections {
    reading = measure(injection, result.calibration)
    if result.findings[at].concentration is some(value) {
      reading == :in_range(value) and injection.role is not :calibrant(_)
    } else {
      not (reading is :in_range(_) and injection.role is :control(_))
    }
  }

  // A control passes exactly when it reads within the tolerance.
  claim every at, injection in injections {
    if injection.role is :control(known) {
      (result.findings[at].status == :passed)
          == (known is some(level)
            and reads_within(measure(injection, result.calibration), level, tolerance_percent))
        and result.findings[at].status is :passed | :failed
    }
  }

  // A sample gets a number exactly when it reads in range, between passing controls.
  claim every at, injection in injections {
    if injection.role is :sample {
      (result.findings[at].concentration is not none)
        == (measure(injection, result.calibration) is :in_range(_)
          and is_bracketed(injections, result.findings, at))
    }
  }

  // A sample has a cause exactly when it has no number, and says so if it's out of range.
  claim every at, injection in injections {
    if injection.role is :sample {
      found = result.findings[at]
      (found.concentration is none) == (found.causes.size > 0)
        and (found.concentration is none) == (found.status != :valid)
        and finding.marks_range(found, measure(injection, result.calibration))
    }
  }

  // A sample's status follows from its reading and its controls.
  claim every at, injection in injections {
    if injection.role is :sample {
      finding.is_sample_status(
        result.findings[at].status,
        measure(injection, result.calibration),
        is_bracketed(injections, result.findings, at),
      )
    }
  }

  // An excluded vial has no number, and its reason is its only cause. No other is called excluded.
  claim every at, injection in injections {
    found = result.findings[at]
    if injection.role is :excluded(exclusion) {
      found.status == :excluded
        and found.concentration is none
        and found.causes == [:excluded(exclusion.reason)]
    } else {
      found.status != :excluded
    }
  }

  // Every cause that's given is true, and every cause that's true is given.
  claim every at, injection in injections {
    every cause: Cause {
      reading = measure(injection, result.calibration)
      result.findings[at].causes.has(cause) == match injection.role {
        :calibrant(_) =>
          finding.is_calibrant_fault(cause, injection, result.findings[at].status == :used)
        :control(known) => finding.is_control_fault(cause, reading, known, tolerance_percent)
        :sample => is_sample_fault(cause, reading, injections, result.findings, at)
        :excluded(exclusion) => cause == :excluded(exclusion.reason)
      }
    }
  }

  // A vial whose internal standard is missing is never taken to have told us anything.
  claim every at, injection in injections {
    if injection.standard_area.top() <= 0 {
      result.findings[at].status is :invalid | :failed | :left_out | :excluded
    }
  }

  // Nobody is given a number for less than some calibrant showed to be measurable.
  claim every found in result.findings {
    if found.concentration is some(value) {
      any injection in injections {
        injection.role is :calibrant(some(known))
          and known.top() > 0
          and injection.area.top() > 0
          and injection.standard_area.top() > 0
          and at_most(known, value)
      }
    }
  }

  // Nobody is given a number that only a rejected calibrant would vouch for.
  claim every found in result.findings {
    if found.concentration is some(value) {
      (any at, lower in injections {
        result.findings[at].status == :used
          and lower.role is :calibrant(some(known))
          and at_most(known, value)
      })
        and any at, higher in injections {
          result.findings[at].status == :used
            and higher.role is :calibrant(some(known))
            and at_most(value, known)
        }
    }
  }

  // Nobody is given a number for a peak that's smaller or larger than all of the used calibrants'.
  claim every at, injection in injections {
    if result.findings[at].concentration is not none {
      (any other, lower in injections {
        result.findings[other].status == :used and has_ratio_at_most(lower, injection)
      })
        and any other, higher in injections {
          result.findings[other].status == :used and has_ratio_at_most(injection, higher)
        }
    }
  }

  // Nobody is given a result, not even "too low", from either side of a control that didn't pass,
  // whether it failed or was excluded.
  claim every at, injection in injections {
    every other, control in injections {
      if injection.role is :sample
          and is_control(control)
          and result.findings[other].status != :passed
          and has_no_control(injections, min(at, other) + 1, max(at, other)) {
        result.findings[at].status == :invalid and result.findings[at].concentration is none
      }
    }
  }

  Calibrated { calibration, is_used } = calibrate(injections, method)
  readings = injections.map(injection => measure(injection, calibration))
  (before, after) = (controls.nearest_before(injections), controls.nearest_after(injections))
  findings = List.filled_by(injections.size, at => match injections[at].role {
    :calibrant(known) => finding.of_calibrant(injections[at], known, is_used[at])
    :control(known) => finding.of_control(readings[at], known, tolerance_percent)
    :sample => finding.of_sample(
      readings[at],
      bracket(before[at], injections, readings, tolerance_percent),
      bracket(after[at], injections, readings, tolerance_percent),
    )
    :excluded(exclusion) => finding.of_excluded(exclusion.reason)
  })

  prove every at, injection in injections { readings[at] == measure(injection, calibration) }
  prove every at, found in findings { (found.status == :used) == is_used[at] }
  prove every at, found in findings {
    if found.concentration is some(value) { readings[at] == :in_range(value) }
  }

  prove every at, injection in injections {
    if is_control(injection) {
      match bracket(at, injections, readings, tolerance_percent) {
        :passed => findings[at].status == :passed and injection.role is :control(_)
        :failed(position) => position == at and findings[at].status == :failed
        :excluded(position) => position == at and findings[at].status == :excluded
        :missing => false
      }
    }
  }

  Analysis { method, calibration, findings }
}

pub fn Analysis.withholds_a_sample(self, injections: [Injection]) -> Bool {
  require @findings.size == injections.size
  claim result == any at, injection in injections {
    injection.role.vial_type() == :sample and @findings[at].concentration is none
  }

  for at, injection in injections {
    if injection.role.vial_type() == :sample and @findings[at].concentration is none { return true }
  }

  false
}

fn bracket(
  nearest: Size?,
  injections: [Injection],
  readings: [Reading],
  tolerance_percent: Fraction,
) -> Bracket {
  at = nearest else return :missing
  if injections[at].role is :excluded(_) { return :excluded(at) }
  is_passed = injections[at].role is :control(some(known))
    and controls.passes(readings[at], known, tolerance_percent)
  if is_passed { :passed } else { :failed(at) }
}
