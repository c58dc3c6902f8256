import ./fraction { Fraction }

pub type VialType = calibrant | control | sample

// A vial's part in the run. A calibrant or a control holds the compound's known concentration, if
// the file gives it.
pub type Role =
  | calibrant(known: Fraction?)
  | control(known: Fraction?)
  | sample
  | excluded(Exclusion)

// An excluded vial's areas are never used, but an excluded control keeps its place as a control.
pub data Exclusion { vial_type: VialType, known: Fraction?, reason: Text }

pub fn Role.vial_type(self) -> VialType {
  match self {
    :calibrant(_) => :calibrant
    :control(_) => :control
    :sample => :sample
    :excluded(exclusion) => exclusion.vial_type
  }
}

pub fn Role.known(self) -> Fraction? {
  match self {
    :calibrant(known) | :control(known) => known
    :sample => none
    :excluded(exclusion) => exclusion.known
  }
}

// What one vial showed for one compound. A missing peak has an area of 0.
pub data Injection {
  line_number: Int,
  vial: Text,
  role: Role,
  area: Fraction,
  standard_area: Fraction,
}

pub fn Injection.has_peak(self) -> Bool { @area.is_positive() }

pub fn Injection.has_standard(self) -> Bool { @standard_area.is_positive() }

// Returns the compound's area divided by the internal standard's.
pub fn Injection.ratio(self) -> Fraction? {
  claim (result is not none) == (@standard_area.top() > 0)

  if @has_standard() { @area.over(@standard_area) } else { none }
}
