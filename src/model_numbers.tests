// The model's own numbers, which share no code with fraction.stet or numbers.stet.
import big { Integer }

// top / bottom, where bottom is above 0.
pub data Quotient { top: Integer, bottom: Integer }

pub fn whole(n: Int) -> Quotient {
  Quotient { top: Integer.from_int(n), bottom: Integer.from_int(1) }
}

pub fn Quotient.add(self, other: Quotient) -> Quotient {
  top = @top.mul(other.bottom).add(other.top.mul(@bottom))
  Quotient { top, bottom: @bottom.mul(other.bottom) }
}

pub fn Quotient.sub(self, other: Quotient) -> Quotient { @add(other.mul(whole(-1))) }

pub fn Quotient.mul(self, other: Quotient) -> Quotient {
  Quotient { top: @top.mul(other.top), bottom: @bottom.mul(other.bottom) }
}

pub fn Quotient.div(self, positive: Quotient) -> Quotient {
  @mul(Quotient { top: positive.bottom, bottom: positive.top })
}

pub fn Quotient.squared(self) -> Quotient { @mul(self) }
pub fn Quotient.sign(self) -> Int { @top.sign() }
pub fn Quotient.abs(self) -> Quotient { @mul(whole(@sign())) }
pub fn Quotient.is_under(self, other: Quotient) -> Bool { @sub(other).sign() < 0 }

pub fn sum(terms: [Quotient]) -> Quotient {
  var total = whole(0)
  for term in terms { total = total.add(term) }
  total.reduced()
}

// Long numbers would make the model slow.
pub fn Quotient.reduced(self) -> Quotient {
  common = @top.magnitude.gcd(@bottom.magnitude).to_integer()
  [top, bottom] = [@top, @bottom].filter_map(each => each.div_rounded(common, :half_even))
    else panic("bottom is above 0")
  Quotient { top, bottom }
}

// Rounds a value that's 0 or more to some significant digits, with a tie going to the even digit.
pub fn Quotient.rounded(self, digits: Int) -> Amount {
  if @sign() == 0 { return Amount { units: 0 } }
  var scaled = copy self, exponent = 0
  while scaled.is_under(whole(10.pow(digits - 1))) {
    scaled = scaled.mul(whole(10))
    exponent -= 1
  }

  while not scaled.is_under(whole(10.pow(digits))) {
    scaled = scaled.div(whole(10))
    exponent += 1
  }

  Amount { units: scaled.nearest_whole(), exponent }
}

pub fn Quotient.in_tenths(self) -> Text {
  tenths = @abs().mul(whole(10)).nearest_whole()
  "{if @sign() < 0 and tenths > 0 { "-" } else { "" }}{tenths / 10}.{tenths % 10}"
}

fn Quotient.nearest_whole(self) -> Int {
  division = @top.div_rem_floor(@bottom) else panic("bottom is above 0")
  units = division.quotient.to_int() else panic("there are few digits")
  versus_half = division.remainder.mul_int(2).compare(@bottom)
  rounds_up = versus_half > 0 or (versus_half == 0 and units % 2 == 1)
  if rounds_up { units + 1 } else { units }
}

// units * 10^exponent
pub data Amount { units: Int, exponent: Int = 0 }

pub fn Amount.value(self) -> Quotient {
  var value = whole(@units)
  for _ in 0..@exponent { value = value.mul(whole(10)) }
  for _ in @exponent..0 { value = value.div(whole(10)) }
  value
}

// Writes it with no exponent and no trailing zeros.
pub fn Amount.plain(self) -> Text {
  if @units == 0 { return "0" }
  if @exponent >= 0 { return "{@units}{"0".repeat(@exponent)}" }
  if @units % 10 == 0 {
    return Amount { units: @units / 10, exponent: @exponent + 1 }.plain()
  }

  digits = @units.zero_pad(1 - @exponent)
  "{digits[..digits.size + @exponent]}.{digits[digits.size + @exponent..]}"
}

test "the model rounds and writes numbers as NOTES.md says" {
  expect whole(2).div(whole(300)).rounded(6).plain() == "0.00666667"
  expect whole(12_345_650).rounded(6).plain() == "12345600"
  expect Amount { units: 9_999_995, exponent: -6 }.value().rounded(6).plain() == "10"
}
