// Turns one injection's areas into a concentration, before any control is considered.
import ./calibration { Calibration, FitProblem, Line, exact_ratio, is_usable, usable_level }
import ./fraction { Fraction }
import ./injection { Injection }
import ./rational

// Why an injection's areas give no concentration at all.
pub type Unreadable = no_standard | no_line(FitProblem) | no_peak

// A reading is too low or too high if its value is outside the range, or else if its ratio is
// outside the calibrants'. Its value is then kept only so that a control can be judged by it.
pub type Reading =
  | in_range(Fraction)
  | too_low(Fraction)
  | too_high(Fraction)
  | unreadable(Unreadable)

// Whether the line has area / standard_area at this concentration.
pub spec fn is_on_line(line: Line, concentration: Fraction, injection: Injection) -> Bool {
  line.has_ratio_at(
    concentration,
    injection.area.top() * injection.standard_area.bottom(),
    injection.area.bottom() * injection.standard_area.top(),
  )
}

pub spec fn is_reading_of(
  reading: Reading,
  injection: Injection,
  calibration: Calibration,
) -> Bool {
  if injection.standard_area.top() <= 0 { return reading == :unreadable(:no_standard) }
  match calibration {
    :unfit(problem) => reading == :unreadable(:no_line(problem))
    :fitted(_) if injection.area.top() <= 0 => reading == :unreadable(:no_peak)
    :fitted(line) => match reading {
      :in_range(value) => is_on_line(line, value, injection)
        and line.range.covers(rational.of(value))
        and line.ratios.covers(exact_ratio(injection))
      :too_low(value) => is_on_line(line, value, injection)
        and if line.range.covers(rational.of(value)) {
          line.ratios.starts_above(exact_ratio(injection))
        } else {
          line.range.starts_above(rational.of(value))
        }
      :too_high(value) => is_on_line(line, value, injection)
        and if line.range.covers(rational.of(value)) {
          line.ratios.ends_below(exact_ratio(injection))
        } else {
          line.range.ends_below(rational.of(value))
        }
      :unreadable(_) => false
    }
  }
}

pub fn measure(injection: Injection, calibration: Calibration) -> Reading {
  claim is_reading_of(result, injection, calibration)

  ratio = injection.ratio() else return :unreadable(:no_standard)
  match calibration {
    :unfit(problem) => :unreadable(:no_line(problem))
    // A line with a negative intercept would otherwise find a compound that isn't there.
    :fitted(_) if not injection.has_peak() => :unreadable(:no_peak)
    :fitted(line) => place_in_range(ratio, line)
  }
}

// Returns how far a used or rejected calibrant reads from its known concentration, in percent.
pub fn deviation(injection: Injection, calibration: Calibration) -> Fraction? {
  claim (result is not none) == (is_usable(injection) and calibration is :fitted(_))

  // percent / 100 * known == value - known, with the denominators cleared.
  claim if result is some(percent) {
    injection.role is :calibrant(some(known))
      and measure(injection, calibration) is :in_range(value) | :too_low(value) | :too_high(value)
      and percent.top() * known.top() * value.bottom()
        == 100 * (value.top() * known.bottom() - known.top() * value.bottom()) * percent.bottom()
  }

  :fitted(line) = calibration else return none
  known = try usable_level(injection)
  value = line.concentration(try injection.ratio())
  value.minus(known).times(Fraction.of(100)).over(known)
}

fn place_in_range(ratio: Fraction, line: Line) -> Reading {
  value = line.concentration(ratio)
  if value.is_below(line.range.low) { return :too_low(value) }
  if line.range.high.is_below(value) { return :too_high(value) }

  // A line that fits one end badly can put a ratio inside the range that no calibrant came near.
  if ratio.is_below(line.ratios.low) { return :too_low(value) }
  if line.ratios.high.is_below(ratio) { return :too_high(value) }
  :in_range(value)
}
