// Decides which of a run's calibrants are used, and calibrates with those.
import ./calibration { Calibration, point }
import ./fraction { Fraction }
import ./injection { Injection }
import ./rejection { Screening }
import ./weight { Weight }

// How the analyst wants the line to be fitted. The tolerance is in percent.
pub data Method { weight: Weight = :equal, calibrant_tolerance: Fraction? = none }

// `is_used` says, for each injection, whether it's a calibrant that's usable and isn't rejected.
pub data Calibrated { calibration: Calibration, is_used: List<Bool> }

pub fn calibrate(injections: [Injection], method: Method = Method {}) -> Calibrated {
  points = injections.filter_map(each => point(each, method.weight))
  Screening { calibration, rejected } = rejection.screen(points, method.calibrant_tolerance)

  var is_used = List<Bool>(), position = 0
  for injection in injections {
    is_point = point(injection, method.weight) is not none
    is_used.push(is_point and not rejected.has(position))
    if is_point { position += 1 }
  }

  Calibrated { calibration, is_used }
}
