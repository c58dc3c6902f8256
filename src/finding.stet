// What's reported for one injection, and why.
import ./calibration
import ./controls
import ./fraction { Fraction }
import ./injection { Injection }
import ./reading { Reading, Unreadable }

// The first four are for samples, the next two for controls, and the last two for calibrants.
pub table Status | label: Str | is_rejection: Bool {
  valid          | "valid"    | false
  too_low        | "too low"  | true
  too_high       | "too high" | true
  invalid        | "invalid"  | true
  passed         | "pass"     | false
  failed         | "fail"     | true
  used           | "used"     | false
  left_out       | "left out" | true
}

pub type Side = before | after

pub type Cause =
  | unreadable(Unreadable)
  | too_low
  | too_high
  | no_known
  | outside_tolerance
  | no_control(Side)
  | control_failed(Side, position: Size)

pub type Finding {
  pub readonly status: Status,
  pub readonly concentration: Fraction?,
  pub readonly causes: List<Cause>,
}
  // Every rejection states its cause.
  claim if @status.is_rejection { @causes.size > 0 }

// The nearest control on one side of a sample.
pub type Bracket = passed | failed(position: Size) | missing

pub fn of_calibrant(injection: Injection, known: Fraction?) -> Finding {
  claim result.concentration is none
  claim result.status == if calibration.is_usable(injection) { :used } else { :left_out }

  if calibration.point(injection) is not none {
    return Finding { status: :used, concentration: none, causes: [] }
  }

  cause: Cause = if not injection.has_standard() {
    :unreadable(:no_standard)
  } else if known is none {
    :no_known
  } else {
    :unreadable(:no_peak)
  }

  Finding { status: :left_out, concentration: none, causes: [cause] }
}

pub fn of_control(reading: Reading, known: Fraction?, tolerance_percent: Fraction) -> Finding {
  claim (result.status == :passed)
    == (known is some(level) and controls.reads_within(reading, level, tolerance_percent))
  claim if result.concentration is some(value) { reading == :in_range(value) }
  claim marks_range(result, reading)

  var causes = causes_of(reading)
  if known is some(level) and controls.passes(reading, level, tolerance_percent) {
    return Finding { status: :passed, concentration: number_of(reading), causes }
  }

  if known is none {
    causes.push(:no_known)
  } else if reading is not :unreadable(_) {
    causes.push(:outside_tolerance)
  }

  Finding { status: :failed, concentration: number_of(reading), causes }
}

pub fn of_sample(reading: Reading, before: Bracket, after: Bracket) -> Finding {
  claim (result.concentration is not none)
    == (reading is :in_range(_) and before == :passed and after == :passed)
  claim if result.concentration is some(value) { reading == :in_range(value) }
  claim marks_range(result, reading)
  claim is_sample_status(result.status, reading, before == :passed and after == :passed)

  bracket_causes = before.causes(:before) + after.causes(:after)
  causes = causes_of(reading) + bracket_causes
  if not bracket_causes.is_empty() {
    return Finding { status: :invalid, concentration: none, causes }
  }

  status: Status = match reading {
    :in_range(_) => :valid
    :too_low(_) | :unreadable(:no_peak) => :too_low
    :too_high(_) => :too_high
    :unreadable(:no_standard) | :unreadable(:no_line(_)) => :invalid
  }

  Finding { status, concentration: number_of(reading), causes }
}

// "Too low" is a result that people act on, so it needs passing controls just as a number does.
pub spec fn is_sample_status(status: Status, reading: Reading, is_bracketed: Bool) -> Bool {
  match status {
    :valid => is_bracketed and reading is :in_range(_)
    :too_low => is_bracketed and reading is :too_low(_) | :unreadable(:no_peak)
    :too_high => is_bracketed and reading is :too_high(_)
    :invalid => not is_bracketed or reading is :unreadable(:no_standard) | :unreadable(:no_line(_))
    :passed | :failed | :used | :left_out => false
  }
}

pub spec fn marks_range(finding: Finding, reading: Reading) -> Bool {
  finding.causes.has(:too_low) == (reading is :too_low(_))
    and finding.causes.has(:too_high) == (reading is :too_high(_))
}

fn number_of(reading: Reading) -> Fraction? {
  if reading is :in_range(value) { value } else { none }
}

fn causes_of(reading: Reading) -> List<Cause> {
  match reading {
    :in_range(_) => []
    :too_low(_) => [:too_low]
    :too_high(_) => [:too_high]
    :unreadable(reason) => [:unreadable(reason)]
  }
}

fn Bracket.causes(self, side: Side) -> List<Cause> {
  match self {
    :passed => []
    :failed(position) => [:control_failed(side, position)]
    :missing => [:no_control(side)]
  }
}
