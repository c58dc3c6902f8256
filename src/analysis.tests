import ./finding { Cause, Status }
import ./helpers { calibrant, control, injection, number, sample }

// Analyzes these after two calibrants that make each ratio its own concentration, from 1 to 100.
fn findings_for(injections: [Injection]) -> List<Finding> {
  run = [calibrant("1", "1"), calibrant("100", "100")] + injections
  copy analyze(run, number("10")).findings[2..]
}

fn statuses(injections: [Injection]) -> Text {
  findings_for(injections).map(each => each.status.label).join(" ")
}

test "one failed control invalidates the samples on both sides, and no others" {
  (good, bad, unknown) = (control("50", "50"), control("50", "60"), sample("20"))
  expect statuses([good, unknown, good, unknown, unknown, bad, unknown, good, unknown, good])
    == "pass valid pass invalid invalid fail invalid pass valid pass"
}

test "only the nearest control counts" {
  (good, bad, unknown) = (control("50", "50"), control("50", "60"), sample("20"))
  expect statuses([bad, good, unknown, good, bad]) == "fail pass valid pass fail"
  expect statuses([good, bad, unknown, good]) == "pass fail invalid pass"
}

test "a sample needs a control on each side, and a calibrant isn't one" {
  (good, unknown) = (control("50", "50"), sample("20"))
  expect findings_for([unknown, good, unknown, calibrant("50", "50")]).map(each => each.causes)
    == [[:no_control(:before)], [], [:no_control(:after)], []]
}

test "a control with no internal standard or known concentration isn't skipped" {
  (good, unknown) = (control("50", "50"), sample("20"))
  unjudged = each(control("50", "50", "0"), injection(:control(none), "50"))
  expect findings_for([good, unknown, unjudged, good])[1].causes == [:control_failed(:after, 4)]
}

test "a calibrant with no internal standard doesn't widen the range" {
  good = control("50", "50")
  expect statuses([calibrant("500", "500", "0"), good, sample("200"), good])
    == "left out pass too high pass"
}

test "an empty run has no findings" { expect analyze([], number("10")).findings.is_empty() }
