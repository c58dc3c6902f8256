import ./helpers { calibrant, injection, number }

// A finding's status, whether it has a number, and its causes.
fn Finding.summary(self) -> (Status, Bool, List<Cause>) {
  (@status, @concentration is not none, @causes)
}

test "a calibrant that's left out says why" {
  one = number("1")
  expect of_calibrant(calibrant("1", "2"), one, true).summary() == (:used, false, [])
  expect of_calibrant(calibrant("1", "2"), one, false).summary()
    == (:rejected, false, [:outside_calibrant_tolerance])
  expect of_calibrant(calibrant("1", "2", "0"), one, false).summary()
    == (:left_out, false, [:unreadable(:no_standard)])
  expect of_calibrant(calibrant("1", "0"), one, false).summary()
    == (:left_out, false, [:unreadable(:no_peak)])
  expect of_calibrant(injection(:calibrant(none), "2"), none, false).summary()
    == (:left_out, false, [:no_known])
}

test "a blank is left out with or without a peak, and lists only its first cause" {
  (zero, area) = (number("0"), each("0", "2"))
  expect of_calibrant(calibrant("0", area), zero, false).summary()
    == (:left_out, false, [:known_is_zero])
  expect of_calibrant(calibrant("0", area, "0"), zero, false).summary()
    == (:left_out, false, [:unreadable(:no_standard)])
}

test "a control shows its reading only inside the range" {
  (ten, eleven, twelve) = (number("10"), number("11"), number("12"))
  expect of_control(:in_range(eleven), ten, ten).summary() == (:passed, true, [])
  expect of_control(:in_range(twelve), ten, ten).summary() == (:failed, true, [:outside_tolerance])
  expect of_control(:too_high(eleven), ten, ten).summary() == (:passed, false, [:too_high])
  expect of_control(:too_high(twelve), ten, ten).summary()
    == (:failed, false, [:too_high, :outside_tolerance])
}

test "a control that can't be judged fails" {
  ten = number("10")
  expect of_control(:in_range(ten), none, ten).summary() == (:failed, true, [:no_known])
  expect of_control(:unreadable(:no_standard), ten, ten).summary()
    == (:failed, false, [:unreadable(:no_standard)])
}

fn bracketed(reading: Reading) -> (Status, Bool, List<Cause>) {
  of_sample(reading, :passed, :passed).summary()
}

test "between passing controls, a sample's status comes from its reading" {
  one = number("1")
  expect bracketed(:in_range(one)) == (:valid, true, [])
  expect bracketed(:too_low(one)) == (:too_low, false, [:too_low])
  expect bracketed(:too_high(one)) == (:too_high, false, [:too_high])
  expect bracketed(:unreadable(:no_peak)) == (:too_low, false, [:unreadable(:no_peak)])
  expect bracketed(:unreadable(:no_standard)) == (:invalid, false, [:unreadable(:no_standard)])
}

test "a sample with several faults lists them all" {
  expect of_sample(:too_low(number("1")), :failed(3), :missing).summary()
    == (:invalid, false, [:too_low, :control_failed(:before, 3), :no_control(:after)])
}
