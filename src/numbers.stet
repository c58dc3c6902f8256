// Reads and prints fractions as decimal numbers.
import big { Integer, Nat }
import system
import ./fraction { Fraction }

// A few characters of exponent could otherwise ask for a number that fills the memory.
const max_exponent = 999

const usual_digits = 6

// Reads a number that's 0 or more, such as 12, 0.5, .5 or 1.2E+06.
pub fn parse(text: Str) -> Fraction? {
  lower = text.lower_ascii()
  (mantissa, exponent_text) = lower.cut('e')
  exponent = try (exponent_text else "0").to_int()
  if not (-max_exponent <= exponent <= max_exponent) { return none }

  (whole, after_point) = mantissa.cut('.')
  decimals = after_point else ""
  units = try Nat.parse_decimal("{whole}{decimals}", system.no_limit)
  Fraction.of_integer(units.to_integer()).times(power_of_ten(exponent - decimals.size))
}

// Prints a value to six significant digits.
pub fn text(value: Fraction) -> Text { round(value, usual_digits).text() }

// Prints every digit of a value that came from `parse`.
pub fn exact_text(value: Fraction) -> Text { round(value, value.numerator.decimal().size).text() }

// Prints a value with exactly one decimal place. One that rounds to 0 has no sign.
pub fn text_in_tenths(value: Fraction) -> Text { round_at(value, -1).fixed_text() }

// Prints a value to six significant digits, or to more if rounding would take it outside `low` to
// `high`. Those two have to come from `parse`, so that some number of digits is enough.
pub fn text_within(value: Fraction, low: Fraction, high: Fraction) -> Text {
  require not value.is_below(low), not high.is_below(value)

  usual = round(value, usual_digits)
  if usual.is_within(low, high) { return usual.text() }
  longer = usual.lengthen(value, low, high)
  if not longer.is_within(low, high) { panic("it's lengthened until it's inside the range") }
  longer.text()
}

// The number `units` * 10^`exponent`.
type Rounded { units: Integer, exponent: Int }

fn round(value: Fraction, digits: Int) -> Rounded {
  if value.numerator.is_zero() { return Rounded { units: Integer.from_int(0), exponent: 0 } }
  round_at(value, leading_place(value.abs()) - (digits - 1))
}

fn round_at(value: Fraction, exponent: Int) -> Rounded {
  scaled = value.times(power_of_ten(-exponent))
  units = scaled.numerator.div_rounded(scaled.denominator, :half_even)
    else panic("a denominator is above 0")
  Rounded { units, exponent }
}

fn Rounded.value(self) -> Fraction { Fraction.of_integer(@units).times(power_of_ten(@exponent)) }

fn Rounded.is_within(self, low: Fraction, high: Fraction) -> Bool {
  shown = @value()
  not shown.is_below(low) and not high.is_below(shown)
}

// Rounds `value` to one more digit at a time, until that's between `low` and `high`. It's a long
// division, since starting again for each digit would take minutes on a long number.
fn Rounded.lengthen(self, value: Fraction, low: Fraction, high: Fraction) -> Rounded {
  [step, exact, bottom, top] = scale_to_whole_numbers([power_of_ten(@exponent), value, low, high])
    else panic("there's one for each fraction")
  var units = @units, exponent = @exponent

  // `rest` is what rounding took off, and has to be from `least` to `most`. All three grow tenfold
  // with each digit, so that `step` is always the worth of the last one.
  var rest = exact.sub(units.mul(step)), least = exact.sub(top), most = exact.sub(bottom)
  while rest.compare(least) < 0 or rest.compare(most) > 0 {
    (rest, least, most) = (rest.mul_int(10), least.mul_int(10), most.mul_int(10))

    // This is from -5 to 5, and is even exactly when the new last digit is.
    change = rest.div_rounded(step, :half_even) else panic("a power of ten is above 0")
    rest = rest.sub(change.mul(step))
    units = units.mul_int(10).add(change)
    exponent -= 1
  }

  Rounded { units, exponent }
}

// Multiplies each fraction by the product of all their denominators.
fn scale_to_whole_numbers(fractions: [Fraction]) -> List<Integer> {
  List.filled_by(fractions.size, at => {
    var product = fractions[at].numerator
    for other_at, other in fractions {
      if other_at != at { product = product.mul(other.denominator) }
    }

    product
  })
}

fn Rounded.text(self) -> Text { @fixed_text().without_trailing_zeros() }

fn Rounded.fixed_text(self) -> Text {
  sign = if @units.negative { "-" } else { "" }
  digits = @units.magnitude.decimal()
  if @exponent >= 0 { return "{sign}{digits}{"0".repeat(@exponent)}" }

  padded = digits.pad_start(1 - @exponent, '0')
  point = padded.size + @exponent
  "{sign}{padded[..point]}.{padded[point..]}"
}

// Returns the place of a positive value's first digit: 0 for units, 1 for tens, -1 for tenths.
fn leading_place(value: Fraction) -> Int {
  // A bit is about 0.30103 of a digit, so the loops only have to correct this by a step or two.
  bits = value.numerator.magnitude.bit_length() - value.denominator.magnitude.bit_length()
  var place = bits * 30_103 / 100_000
  while value.is_below(power_of_ten(place)) { place -= 1 }
  while not value.is_below(power_of_ten(place + 1)) { place += 1 }
  place
}

fn power_of_ten(exponent: Int) -> Fraction {
  power = Fraction.of_integer(Integer.from_int(10).pow(exponent.abs()))
  if exponent >= 0 { power } else { Fraction.of(1).over(power) }
}
