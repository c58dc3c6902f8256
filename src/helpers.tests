import ./calibration { Calibration }
import ./fraction { Fraction }
import ./injection { Injection, Role }
import ./numbers

pub fn number(text: Str) -> Fraction {
  numbers.parse(text) else panic("the test's number is valid")
}

pub fn injection(role: Role, area: Str, standard_area: Str = "1") -> Injection {
  Injection {
    line_number: 0,
    vial: "",
    role,
    area: number(area),
    standard_area: number(standard_area),
  }
}

pub fn calibrant(known: Str, area: Str, standard_area: Str = "1") -> Injection {
  injection(:calibrant(number(known)), area, standard_area)
}

pub fn control(known: Str, area: Str, standard_area: Str = "1") -> Injection {
  injection(:control(number(known)), area, standard_area)
}

pub fn sample(area: Str, standard_area: Str = "1") -> Injection {
  injection(:sample, area, standard_area)
}

// Returns the line's slope, intercept and range, or the reason for having none.
pub fn describe(calibration: Calibration) -> Text {
  match calibration {
    :fitted(line) => [line.slope, line.intercept, line.range.low, line.range.high]
      .map(each => numbers.text(each))
      .join(" ")
    :unfit(problem) => problem.name
  }
}
