// Compares the whole command with a slow model of the spec, which shares none of its code.
import csv
import server/scenarios { run_command }
import ./main

// Few values, so that readings often land exactly on the tolerance or an end of the range.
type Level = Int where 1 <= it <= 4
type Area = Int where 0 <= it <= 9
type Standard = Int where 0 <= it <= 3
type Kind = calibrant | control | sample
data Vial { kind: Kind, known: Level, area: Area, standard: Standard }

// Every standard divides 6, so this is the ratio in sixths.
fn Vial.ratio(self) -> Int { @area * 6 / @standard }
fn Vial.has_both_peaks(self) -> Bool { @area > 0 and @standard > 0 }

// The concentration is top / bottom, and `low` to `high` is the calibrated range.
data Estimate { top: Int, bottom: Int, low: Int, high: Int }

fn estimate(run: [Vial], vial: Vial) -> Estimate? {
  points = run.filter(each => each.kind == :calibrant and each.has_both_peaks())

  // The least-squares slope is rise / spread, summed over every pair of points.
  rise = points.sum(a => points.sum(b => (a.known - b.known) * (a.ratio() - b.ratio())))
  spread = points.sum(a => points.sum(b => (a.known - b.known).pow(2)))
  if rise <= 0 or vial.standard == 0 { return none }

  // The line goes through the points' mean.
  Estimate {
    top: points.sum(each => each.known * rise + (vial.ratio() - each.ratio()) * spread),
    bottom: points.size * rise,
    low: try points.map(each => each.known).min(),
    high: try points.map(each => each.known).max(),
  }
}

fn control_passes(run: [Vial], control: Vial, percent: Int) -> Bool {
  read = estimate(run, control) else return false
  target = control.known * read.bottom
  control.area > 0 and (read.top - target).abs() * 100 <= target * percent
}

fn expected_status(run: [Vial], at: Int, percent: Int) -> Str {
  vial = run[at]
  if vial.kind == :calibrant {
    return if vial.has_both_peaks() { "used" } else { "left out" }
  }

  if vial.kind == :control {
    return if control_passes(run, vial, percent) { "pass" } else { "fail" }
  }

  before = run[..at].last_where(each => each.kind == :control) else return "invalid"
  after = run[at..].first_where(each => each.kind == :control) else return "invalid"
  if not (control_passes(run, before, percent) and control_passes(run, after, percent)) {
    return "invalid"
  }

  read = estimate(run, vial) else return "invalid"
  if vial.area == 0 or read.top < read.low * read.bottom { return "too low" }
  if read.top > read.high * read.bottom { "too high" } else { "valid" }
}

fn expected_number(run: [Vial], at: Int, status: Str) -> F64? {
  if status is not "valid" | "pass" | "fail" or run[at].area == 0 { return none }
  read = try estimate(run, run[at])
  if not (read.low * read.bottom <= read.top <= read.high * read.bottom) { return none }
  F64(read.top) / F64(read.bottom)
}

fn expect_as_modeled(run: [Vial], percent: Int) {
  var input = "vial,type,internal standard,x area,x known\n"
  for vial in run {
    known = if vial.kind == :sample { "" } else { "{vial.known}" }
    input.add("v,{vial.kind.name},{vial.standard},{vial.area},{known}\n")
  }

  result = run_command("- --csv -t {percent}", input: input)
  rows = csv.rows(result.stdout, ',')
  expect rows.size == run.size + 1
  var exit_code = 0
  for at, row in rows[1..] {
    [_, _, _, _, _, number, status, cause] = row else panic("a row has eight cells")
    expect status == expected_status(run, at, percent)
    if expected_number(run, at, status) is some(value) {
      expect number.to_float() is some(shown) and (shown - value).abs() <= 0.0000051
    } else {
      expect number == ""
    }

    if status is "valid" | "used" {
      expect cause == ""
    } else if status != "pass" {
      expect cause != ""
    }

    if run[at].kind == :sample and status != "valid" { exit_code = 1 }
  }

  expect result.exit_code == exit_code
}

test "any run agrees with the model" (first: Vial, rest: List<Vial>, percent: u8) with scenarios {
  scenarios.run(main.main, autostart: false, () => expect_as_modeled([first] + rest, percent))
}

// Few random runs have a line and passing controls, so these are built around both.
test "a sound run with random vials in it agrees with the model" (
  gaps: (List<Vial>, List<Vial>),
  percent: u8,
) with scenarios {
  calibrants =
    [1, 4].map(level => Vial { kind: :calibrant, known: level, area: 2 * level, standard: 2 })
  control = [Vial { kind: :control, known: 2, area: 4, standard: 2 }]
  samples = List.filled_by(10, area => Vial { kind: :sample, known: 1, area, standard: 2 })
  run = calibrants + control + gaps.0 + control + samples + gaps.1 + samples + control
  scenarios.run(main.main, autostart: false, () => expect_as_modeled(run, percent))
}
