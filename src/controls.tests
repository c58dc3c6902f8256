import ./helpers { calibrant, control, number, sample }

fn passes_at(value: Str, known: Str, percent: Str) -> Bool {
  passes(:in_range(number(value)), number(known), number(percent))
}

test "a control passes up to and at the tolerance, on either side" {
  expect passes_at(each("0.255", "0.3", "0.345"), "0.3", "15")
  expect not passes_at(each("0.25499999999999999999", "0.34500000000000000001"), "0.3", "15")
}

test "a tolerance of 0 passes only an exact reading" {
  expect passes_at("5.0", "5", "0")
  expect not passes_at("5.000001", "5", "0")
}

test "a control outside the range is still judged by the tolerance" {
  expect passes(:too_high(number("101")), number("100"), number("15"))
  expect not passes(:too_low(number("0.5")), number("1"), number("15"))
}

test "a control that can't be read fails at any tolerance" {
  expect not passes(:unreadable(each(:no_standard, :no_peak)), number("1"), number("1000"))
}

test "the nearest controls are found past samples and calibrants" {
  (qc, unknown) = (control("1", "1"), sample("1"))
  injections = [unknown, qc, qc, calibrant("1", "1"), unknown, qc, unknown]
  expect nearest_before(injections) == [none, none, 1, 2, 2, 2, 5]
  expect nearest_after(injections) == [1, 2, 5, 5, 5, none, none]
}
