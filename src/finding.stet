// What's reported for one injection, and why.
import ./calibration
import ./controls
import ./fraction { Fraction }
import ./injection { Injection }
import ./reading { Reading, Unreadable }
import ./tolerance

pub table Status | label: Str | is_rejection: Bool {
  // For a sample
  valid          | "valid"    | false
  too_low        | "too low"  | true
  too_high       | "too high" | true
  invalid        | "invalid"  | true
  // For a control
  passed         | "pass"     | false
  failed         | "fail"     | true
  // For a calibrant
  used           | "used"     | false
  left_out       | "left out" | true
  rejected       | "rejected" | true
  // For any vial
  excluded       | "excluded" | true
}

pub type Side = before | after

pub type Cause =
  | unreadable(Unreadable)
  | too_low
  | too_high
  | no_known
  | known_is_zero
  | outside_tolerance
  | outside_calibrant_tolerance
  | no_control(Side)
  | control_failed(Side, position: Size)
  | control_excluded(Side, position: Size)
  | excluded(reason: Text)

pub type Finding {
  pub readonly status: Status,
  pub readonly concentration: Fraction?,
  pub readonly causes: List<Cause>,
}
  // Every rejection states its cause.
  claim if @status.is_rejection { @causes.size > 0 }

// The nearest control on one side of a sample.
pub type Bracket = passed | failed(position: Size) | excluded(position: Size) | missing

pub fn of_calibrant(injection: Injection, known: Fraction?, is_used: Bool) -> Finding {
  proved require injection.role == :calibrant(known)
  proved require if is_used { calibration.is_usable(injection) }
  claim result.concentration is none
  claim result.status
    == if is_used {
      :used
    } else if calibration.is_usable(injection) {
      :rejected
    } else {
      :left_out
    }

  claim every cause: Cause {
    result.causes.has(cause) == is_calibrant_fault(cause, injection, is_used)
  }

  if is_used {
    return Finding { status: :used, concentration: none, causes: [] }
  }

  cause: Cause = if not injection.has_standard() {
    :unreadable(:no_standard)
  } else if known is none {
    :no_known
  } else if known is some(level) and not level.is_positive() {
    :known_is_zero
  } else if not injection.has_peak() {
    :unreadable(:no_peak)
  } else {
    return Finding {
      status: :rejected,
      concentration: none,
      causes: [:outside_calibrant_tolerance],
    }
  }

  Finding { status: :left_out, concentration: none, causes: [cause] }
}

pub fn of_control(reading: Reading, known: Fraction?, tolerance_percent: Fraction) -> Finding {
  claim result.status is :passed | :failed
  claim (result.status == :passed)
    == (known is some(level) and controls.reads_within(reading, level, tolerance_percent))
  claim if result.concentration is some(value) { reading == :in_range(value) }
  claim if reading is :in_range(_) { result.concentration is not none }
  claim every cause: Cause {
    result.causes.has(cause) == is_control_fault(cause, reading, known, tolerance_percent)
  }

  var causes = causes_of(reading)
  if known is some(level) and controls.passes(reading, level, tolerance_percent) {
    return Finding { status: :passed, concentration: number_of(reading), causes }
  }

  if known is none {
    causes.push(:no_known)
  } else if reading is not :unreadable(_) {
    causes.push(:outside_tolerance)
  }

  Finding { status: :failed, concentration: number_of(reading), causes }
}

pub fn of_sample(reading: Reading, before: Bracket, after: Bracket) -> Finding {
  claim (result.concentration is not none)
    == (reading is :in_range(_) and before == :passed and after == :passed)
  claim if result.concentration is some(value) { reading == :in_range(value) }
  claim (result.concentration is none) == (result.causes.size > 0)
  claim is_sample_status(result.status, reading, before == :passed and after == :passed)
  claim every cause: Cause {
    result.causes.has(cause) == match cause {
      :no_control(:before) => before == :missing
      :no_control(:after) => after == :missing
      :control_failed(:before, position) => before == :failed(position)
      :control_failed(:after, position) => after == :failed(position)
      :control_excluded(:before, position) => before == :excluded(position)
      :control_excluded(:after, position) => after == :excluded(position)
      else => is_reading_fault(cause, reading)
    }
  }

  bracket_causes = before.causes(:before) + after.causes(:after)
  causes = causes_of(reading) + bracket_causes
  if not bracket_causes.is_empty() {
    return Finding { status: :invalid, concentration: none, causes }
  }

  status: Status = match reading {
    :in_range(_) => :valid
    :too_low(_) | :unreadable(:no_peak) => :too_low
    :too_high(_) => :too_high
    :unreadable(:no_standard) | :unreadable(:no_line(_)) => :invalid
  }

  Finding { status, concentration: number_of(reading), causes }
}

pub fn of_excluded(reason: Str) -> Finding {
  Finding { status: :excluded, concentration: none, causes: [:excluded(reason)] }
}

// "Too low" is a result that people act on, so it needs passing controls just as a number does.
pub spec fn is_sample_status(status: Status, reading: Reading, is_bracketed: Bool) -> Bool {
  match status {
    :valid => is_bracketed and reading is :in_range(_)
    :too_low => is_bracketed and reading is :too_low(_) | :unreadable(:no_peak)
    :too_high => is_bracketed and reading is :too_high(_)
    :invalid => not is_bracketed or reading is :unreadable(:no_standard) | :unreadable(:no_line(_))
    :passed | :failed | :used | :left_out | :rejected | :excluded => false
  }
}

pub spec fn is_reading_fault(cause: Cause, reading: Reading) -> Bool {
  match cause {
    :unreadable(reason) => reading == :unreadable(reason)
    :too_low => reading is :too_low(_)
    :too_high => reading is :too_high(_)
    else => false
  }
}

// A calibrant has one cause at most, which is the first of these that applies.
pub spec fn is_calibrant_fault(cause: Cause, injection: Injection, is_used: Bool) -> Bool {
  if injection.standard_area.top() <= 0 { return cause == :unreadable(:no_standard) }
  :calibrant(some(known)) = injection.role else return cause == :no_known
  if known.top() <= 0 { return cause == :known_is_zero }
  if injection.area.top() <= 0 { return cause == :unreadable(:no_peak) }
  cause == :outside_calibrant_tolerance and not is_used
}

pub spec fn is_control_fault(
  cause: Cause,
  reading: Reading,
  known: Fraction?,
  tolerance_percent: Fraction,
) -> Bool {
  match cause {
    :no_known => known is none
    :outside_tolerance => known is some(level)
      and reading is :in_range(value) | :too_low(value) | :too_high(value)
      and not tolerance.is_within(value, level, tolerance_percent)
    else => is_reading_fault(cause, reading)
  }
}

fn number_of(reading: Reading) -> Fraction? {
  if reading is :in_range(value) { value } else { none }
}

fn causes_of(reading: Reading) -> List<Cause> {
  match reading {
    :in_range(_) => []
    :too_low(_) => [:too_low]
    :too_high(_) => [:too_high]
    :unreadable(reason) => [:unreadable(reason)]
  }
}

fn Bracket.causes(self, side: Side) -> List<Cause> {
  match self {
    :passed => []
    :failed(position) => [:control_failed(side, position)]
    :excluded(position) => [:control_excluded(side, position)]
    :missing => [:no_control(side)]
  }
}
