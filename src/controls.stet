// Decides whether a control passes, and finds the controls on each side of an injection.
import ./fraction { Fraction }
import ./injection { Injection }
import ./reading { Reading }
import ./tolerance { is_close, is_within }

pub spec fn reads_within(reading: Reading, known: Fraction, percent: Fraction) -> Bool {
  reading is :in_range(value) | :too_low(value) | :too_high(value)
    and is_within(value, known, percent)
}

pub fn passes(reading: Reading, known: Fraction, tolerance_percent: Fraction) -> Bool {
  claim result == reads_within(reading, known, tolerance_percent)

  match reading {
    :in_range(value) | :too_low(value) | :too_high(value) =>
      is_close(value, known, tolerance_percent)
    :unreadable(_) => false
  }
}

// A control that's excluded is still one.
pub spec fn is_control(injection: Injection) -> Bool {
  injection.role is :control(_)
    or (injection.role is :excluded(exclusion) and exclusion.vial_type == :control)
}

pub spec fn has_no_control(injections: [Injection], from: Int, to: Int) -> Bool {
  every at, injection in injections {
    if from <= at < to { not is_control(injection) }
  }
}

pub spec fn is_nearest_before(injections: [Injection], at: Int, found: Size?) -> Bool {
  control = found else return has_no_control(injections, 0, at)
  control < at <= injections.size
    and is_control(injections[control])
    and has_no_control(injections, control + 1, at)
}

pub spec fn is_nearest_after(injections: [Injection], at: Int, found: Size?) -> Bool {
  control = found else return has_no_control(injections, at + 1, injections.size)
  at < control < injections.size
    and is_control(injections[control])
    and has_no_control(injections, at + 1, control)
}

// Returns, for each injection, the position of the nearest control before it.
pub fn nearest_before(injections: [Injection]) -> List<Size?> {
  claim result.size == injections.size
  claim every at, found in result { is_nearest_before(injections, at, found) }

  var positions = List<Size?>(), latest: Size? = none
  for at, injection in injections {
    positions.push(latest)
    if injection.role.vial_type() == :control { latest = at }
  }

  positions
}

// Returns, for each injection, the position of the nearest control after it.
pub fn nearest_after(injections: [Injection]) -> List<Size?> {
  claim result.size == injections.size
  claim every at, found in result { is_nearest_after(injections, at, found) }

  var positions = List<Size?>.filled(injections.size, none), next: Size? = none
  for at, injection in reverse injections {
    invariant positions.size == injections.size and is_nearest_after(injections, at - 1, next)

    positions[at] = next
    if injection.role.vial_type() == :control { next = at }
  }

  positions
}
