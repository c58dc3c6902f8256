import ./calibrants { calibrate }
import ./helpers { calibrant, number, sample }

// The line is ratio = concentration / 3, from 0.1 to 0.7. No float holds any of these numbers.
fn thirds() -> Calibration {
  calibrate([calibrant("0.1", "1", "30"), calibrant("0.7", "7", "30")]).calibration
}

test "a concentration comes from the ratio, and not from the area" {
  expect measure(each(sample("1", "10"), sample("500", "5000")), thirds()) is :in_range(value)
    and value.equals(number("0.3"))
}

test "both ends of the range are inside it" {
  expect measure(sample(each("1", "7"), "30"), thirds()) is :in_range(_)
  expect measure(sample("0.99999999999999999999", "30"), thirds()) is :too_low(_)
  expect measure(sample("7.00000000000000000001", "30"), thirds()) is :too_high(_)
}

test "nothing is read without an internal standard or a line" {
  expect measure(sample(each("0", "3"), "0"), thirds()) == :unreadable(:no_standard)
  expect measure(sample("3"), calibrate([]).calibration) == :unreadable(:no_line(:too_few_levels))
}

test "no peak gives no concentration, even where the line crosses 0 inside the range" {
  curved = calibrate([calibrant("1", "1"), calibrant("2", "1"), calibrant("3", "100")]).calibration
  expect measure(sample("0.001"), curved) is :too_low(value) and number("1").is_below(value)
  expect measure(sample("0"), curved) == :unreadable(:no_peak)
}
