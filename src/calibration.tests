import ./calibrants { Method, calibrate }
import ./helpers { calibrant, control, describe, injection, number, sample }

fn line_for(injections: [Injection]) -> Text { describe(calibrate(injections).calibration) }

test "the line is fitted to ratios, in any order" {
  injections = [calibrant("3", "50", "10"), calibrant("1", "40", "20"), calibrant("2", "15", "5")]
  expect line_for(injections) == "1.5 0.333333 1 3"
}

test "an unusable calibrant, a control or a sample changes neither the line nor the range" {
  other = each(
    calibrant("100", "7", "0"),
    calibrant("100", "0"),
    injection(:calibrant(none), "7"),
    control("100", "7"),
    sample("7"),
  )
  expect line_for([calibrant("1", "2"), other, calibrant("10", "20")]) == "2 0 1 10"
}

test "a blank has no part in the line or the range, and isn't one of its two concentrations" {
  blank = calibrant(each("0", "0.00", ".0", "0e3", "0E-999"), each("0", "7"))
  expect line_for([blank, calibrant("1", "2"), calibrant("10", "20")]) == "2 0 1 10"
  expect line_for([blank, calibrant("10", "20")]) == "too_few_levels"
}

test "the smallest concentration above 0 isn't a blank" {
  expect calibrate([calibrant("1e-999", "1"), calibrant("10", "20")]).calibration is :fitted(line)
    and line.range.low.equals(number("1e-999"))
}

test "a line needs two concentrations" {
  expect line_for([]) == "too_few_levels"
  expect line_for([calibrant("1", "2")]) == "too_few_levels"
  expect line_for([calibrant("1", "2"), calibrant("1.0", "3")]) == "too_few_levels"
}

test "a line has to rise" {
  expect line_for([calibrant("1", "5"), calibrant("2", each("5", "4"))]) == "not_rising"
}

// These two equations define the least-squares line, and don't share the code's formula.
test "the weighted residuals sum to 0, alone and times concentration" (rows: List<(u8, u16, u8)>) {
  set_time_limit(120s)
  (weight, power) = each((Weight.equal, 0), (Weight.inverse, 1), (Weight.inverse_square, 2))
  injections =
    rows.map(((known, area, standard)) => calibrant("{known}e-1", "{area}", "{standard}"))
  :fitted(line) = calibrate(injections, Method { weight }).calibration else return
  var plain = Fraction.of(0), weighted = Fraction.of(0)
  for (known, area, standard) in rows {
    if standard == 0 or area == 0 or known == 0 { continue }
    (x, y) = (number("{known}e-1"), Fraction.of(area).over(Fraction.of(standard)))
    var residual = y.minus(line.slope.times(x).plus(line.intercept))
    for _ in 0..power { residual = residual.over(x) }
    plain = plain.plus(residual)
    weighted = weighted.plus(residual.times(x))
    expect not x.is_below(line.range.low) and not line.range.high.is_below(x)
  }

  expect plain.equals(Fraction.of(0)) and weighted.equals(Fraction.of(0))
}
