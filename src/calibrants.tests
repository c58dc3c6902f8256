import ./helpers { calibrant, describe, number }

// Takes calibrants as "KNOWN:RATIO ...". Returns an x for each that isn't used and a dot for each
// that is, and then the line's slope, intercept and range.
fn screened(run: Str, percent: Str, weight: Weight = :equal) -> Text {
  injections = run.words().map(word => {
    (known, ratio) = word.cut(':')
    calibrant(known, ratio else panic("each has a ratio"))
  })

  calibrated = calibrate(injections, Method { weight, calibrant_tolerance: number(percent) })
  marks = calibrated.is_used.map(is_used => if is_used { "." } else { "x" }).join("")
  "{marks} {describe(calibrated.calibration)}"
}

test "a rejection at an end narrows the range" {
  expect screened("1:3 2:2 5:5 10:10 20:20", "15", :inverse) == "x.... 1 0 2 20"
  expect screened("20:8 1:1 2:2 5:5 10:10", "15", :inverse) == "x.... 1 0 1 10"
}

test "a calibrant that's exactly at the tolerance is inside it" {
  expect screened("1:1 2:2.2 2:1.8 3:3", "10") == ".... 1 0 1 3"
  expect screened("1:1 2:2.2 2:1.8 3:3", "9.99999999999999999999").starts_with(".x.. ")
}

test "of two calibrants that leave the same error, the earlier is rejected" {
  expect screened("1:1 2:2.21 2:1.79 3:3", "10") == ".x.. 1 -0.07 1 3"
  expect screened("1:1 2:1.79 2:2.21 3:3", "10") == ".x.. 1 0.07 1 3"
}

test "a quarter of the usable calibrants may be rejected, and no more" {
  seven = "1:1 2:2 5:10 10:5 20:20 50:50 100:100"
  expect screened("{seven} 200:200", "15", :inverse_square) == "..xx.... 1 0 1 200"
  expect screened("{seven} {each("200:0", "0:1")}", "15", :inverse_square)
    == "..xx...x too_many_rejected"
}

test "three levels are needed, from the start and after each rejection" {
  expect screened("", "15") == " too_few_levels_remain"
  expect screened("1:1 1.0:1 2:2 2e0:2", "15") == ".... too_few_levels_remain"
  expect screened("1:1 1:1 5:10 10:10 10:10", "15", :inverse_square)
    == "..x.. too_few_levels_remain"
}

test "the reasons for having no line are tried in order" {
  // Each removal leaves no error, and only two levels.
  expect screened("1:1 2:9 3:3", "15") == "x.. too_many_rejected"
  expect screened("1:2 2:1", "15") == ".. too_few_levels_remain"
  expect screened("1:90 2:2 3:3 4:4", "15") == ".... not_rising"
}

test "a calibrant is rejected even if the rest then don't rise" {
  expect screened("1:5 2:5 3:5 4:50", "15") == "...x not_rising"
}

test "a bad calibrant at an end of the range can stay used, as README.md warns" {
  expect screened("1:2 10:10 100:100 1000:1000", "15", :inverse_square).starts_with(".... 0.9")
}
