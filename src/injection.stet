import ./fraction { Fraction }

// A calibrant or a control holds the compound's known concentration, if the file gives it.
pub type Role = calibrant(known: Fraction?) | control(known: Fraction?) | sample

// What one vial showed for one compound. A missing peak has an area of 0.
pub data Injection {
  line_number: Int,
  vial: Text,
  role: Role,
  area: Fraction,
  standard_area: Fraction,
}

pub fn Injection.has_peak(self) -> Bool { @area.is_positive() }

pub fn Injection.has_standard(self) -> Bool { @standard_area.is_positive() }

// Returns the compound's area divided by the internal standard's.
pub fn Injection.ratio(self) -> Fraction? {
  claim (result is not none) == (@standard_area.top() > 0)

  if @has_standard() { @area.over(@standard_area) } else { none }
}
