import ./helpers { number }

test "each way to write a number gives the same value" {
  written = each("1250", "1250.", "01250.00", "1.25e3", "1.25E+03", ".125e4", "12500e-1")
  expect number(written).equals(Fraction.of(1250))
}

test "anything else isn't a number" {
  expect parse(each("", ".", "-1", "+1", "1,5", "1 000", "1.2.3", "e3", "1e", "1e1.5")) is none
  expect parse(each("NaN", "inf", "n.d.", "0x10", "1_0", "1e1000", "1e-1000", "١")) is none
}

test "a value is printed to six significant digits" {
  expect text(number("0.000")) == "0"
  expect text(number("100")) == "100"
  expect text(number("12.50")) == "12.5"
  expect text(number("123456789")) == "123457000"
  expect text(number("1.23456789e-7")) == "0.000000123457"
  expect text(number("9.999996")) == "10"
  expect text(Fraction.of(-2).over(Fraction.of(3))) == "-0.666667"
}

test "a tie is rounded to the even digit" {
  expect text(number("1.000005")) == "1"
  expect text(number("1.000015")) == "1.00002"
}

test "tenths always have one place, with a tie going to the even digit, and 0 has no sign" {
  (thousandths, shown) = each(
    (3_249, "3.2"),
    (3_250, "3.2"),
    (3_251, "3.3"),
    (3_350, "3.4"),
    (-14_000, "-14.0"),
    (99_950, "100.0"),
    (0, "0.0"),
    (-50, "0.0"),
    (-51, "-0.1"),
    (-150, "-0.2"),
    (-250, "-0.2"),
  )
  expect text_in_tenths(Fraction.of(thousandths).over(Fraction.of(1000))) == shown
}

test "rounding never takes a value outside its range" {
  (low, high) = (number("1.0000004"), number("9.9999996"))
  expect text_within(number("1.00000041"), low, high) == "1.0000004"
  expect text_within(number("9.99999951"), low, high) == "9.9999995"
  expect text_within(number("5.12345678"), low, high) == "5.12346"
}

// These digits make ties and carries, and the ends of the range begin with the value's digits.
type Digit = Int where it is 0 | 4 | 5 | 9
type Digits = List<Digit> where it.size <= 8

test "a value gets the fewest digits, from six up, that round it inside its range" (
  start: Digit,
  middle: Digits,
  ends: (Digits, Digits, Digits),
  exponent: i8,
  is_recurring: Bool,
) {
  var numbers = [ends.0, ends.1, ends.2].map(end => {
    digits = (middle + end).map(digit => "{digit}").join("")
    number("{"{start}".repeat(5)}.{digits}e{exponent}")
  })

  numbers.sort_with((a, b) => a.is_below(b))
  [low, inside, high] = numbers else panic("there are three")
  value = if is_recurring { inside.plus(high.minus(inside).over(Fraction.of(3))) } else { inside }

  var digits = 6
  while round(value, digits).value().is_below(low) or high.is_below(round(value, digits).value()) {
    digits += 1
  }

  expect text_within(value, low, high) == round(value, digits).text()
}

test "exact text reads back as the same value" (units: u64, exponent: i8) {
  value = number("{units}e{exponent}")
  expect number(exact_text(value)).equals(value)
}

test "printed text is within five parts in a million" (top: u64, bottom: u32, exponent: i8) {
  value = number("{top}e{exponent}").over(Fraction.of(Int(bottom) + 1))
  error = number(text(value)).minus(value).abs()
  expect not value.times(number("5e-6")).is_below(error)
}
