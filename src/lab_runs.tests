// Compares the command with the model on runs like a lab's: up to three compounds, each in its own
// unit, with long decimal numbers, noise, missing peaks and forgotten cells.
import csv
import random { Rng }
import server/scenarios
import ./main
import ./model { Fitting, Kind, Peak, Vial, expect_as_modeled }
import ./model_numbers { Amount }

// A known concentration has up to eight digits, which is more than a result is usually given.
const max_level = 99_999_999

// How a compound's numbers are scaled, and what share of its peaks and cells is missing.
data Assay { known_exponent: Int, area_exponent: Int, loss: F64 }

fn draw_assay(edit rng: Rng) -> Assay {
  Assay {
    known_exponent: rng.between(-12, 1),
    area_exponent: rng.between(-6, 3),
    loss: if rng.chance(0.2) { 0.4 } else { 0.03 },
  }
}

// Areas are off by up to 10%, so that controls fall on both sides of most tolerances.
fn draw_peak(edit rng: Rng, kind: Kind, standard: Int, assay: Assay) -> Peak {
  is_blank = kind == :calibrant and rng.chance(0.1)
  level = if is_blank { 0 } else { rng.between(1, max_level) }
  area = if rng.chance(assay.loss) { 0 } else { level * standard / 1000 * rng.between(900, 1100) }
  has_known = kind != :sample and not rng.chance(assay.loss)
  Peak {
    area: Amount { units: area / 1_000_000, exponent: assay.area_exponent },
    known: if has_known { Amount { units: level, exponent: assay.known_exponent } } else { none },
  }
}

fn draw_vial(edit rng: Rng, kind: Kind, assays: [Assay]) -> Vial {
  standard = rng.between(400_000, 600_000)
  peaks = assays.map(assay => draw_peak(edit rng, kind, standard, assay))
  Vial {
    kind,
    standard: Amount { units: if rng.chance(0.05) { 0 } else { standard }, exponent: -1 },
    peaks,
  }
}

fn draw_run(edit rng: Rng) -> List<Vial> {
  assays = List.filled_by(rng.between(1, 3), _ => draw_assay(edit rng))
  calibrants = List.filled_by(rng.between(2, 5), _ => draw_vial(edit rng, :calibrant, assays))
  var run = List.filled_by(rng.between(2, 4), _ => draw_vial(edit rng, :control, assays))
  var others = List.filled_by(rng.between(1, 6), _ => draw_vial(edit rng, :sample, assays))

  // If a line has two calibrants, a sample with the areas of one is exactly at an end of the range.
  peaks = calibrants[0].peaks.map(peak => Peak { area: peak.area })
  others.push(Vial { kind: :sample, standard: calibrants[0].standard, peaks })

  // Most vials go between two controls, but any of them may be first or last.
  for vial in others + calibrants {
    margin = if rng.chance(0.9) { 1 } else { 0 }
    run.insert(rng.between(margin, run.size - margin), vial)
  }

  run
}

fn check_drawn_run(seed: u64, fitting: Fitting = Fitting {}) -> Text {
  var rng = random.new(seed)
  run = draw_run(edit rng)
  expect_as_modeled(run, Amount { units: rng.between(0, 4000), exponent: -2 }, fitting)
}

test "a lab's run agrees with the model" (seed: u64) with scenarios {
  scenarios.run(main.main, autostart: false, () => { _ = check_drawn_run(seed) })
}

test "a lab's run agrees with the model under any options" (seed: u64, fitting: Fitting)
    with scenarios {
  scenarios.run(main.main, autostart: false, () => { _ = check_drawn_run(seed, fitting) })
}

// A run of one compound with up to eleven calibrants, where some vials' areas are several times
// off.
fn draw_spoiled_run(edit rng: Rng) -> List<Vial> {
  assays = [draw_assay(edit rng)]
  bracket: List<Kind> = [:control, :sample, :sample, :control]
  var run = bracket.map(kind => draw_vial(edit rng, kind, assays))
  for _ in 0..rng.between(4, 11) {
    var vial = draw_vial(edit rng, :calibrant, assays)
    if rng.chance(0.1) { vial.peaks[0].area.units *= rng.between(2, 9) }
    if rng.chance(0.1) { vial.standard.units *= rng.between(2, 9) }
    run.insert(rng.between(0, run.size), vial)
  }

  run
}

fn check_spoiled_run(seed: u64) -> Text {
  var rng = random.new(seed)
  fitting = Fitting { power: rng.between(0, 2), percent: u8(rng.between(5, 40)) }
  expect_as_modeled(draw_spoiled_run(edit rng), Amount { units: 20 }, fitting)
}

test "a run with bad calibrants agrees with the model" (seed: u64) with scenarios {
  scenarios.run(main.main, autostart: false, () => { _ = check_spoiled_run(seed) })
}

test "the runs with bad calibrants reach every way for rejection to end" with scenarios {
  scenarios.run(main.main, autostart: false, () => {
    reports = List.filled_by(60, seed => check_spoiled_run(u64(seed)))
    for count in 0..=2 {
      expect reports.any(each => each.count(",rejected,") == count and each.contains(",valid,"))
    }

    for cause in ["more than a quarter", "fewer than three", "doesn't rise"] {
      expect reports.any(each => each.contains(cause))
    }
  })
}

// Each row's number, any deviation and status, for every compound in turn.
fn results_of(run: [Vial], fitting: Fitting) -> List<List<Text>> {
  report = expect_as_modeled(run, Amount { units: 15 }, fitting)
  csv.rows(report, ',')[1..].map(row => copy row[5..row.size - 1])
}

test "a blank, whatever its areas, changes no other vial's number or status" (
  seed: u64,
  area: u32,
  standard: u32,
  fitting: Fitting,
) with scenarios {
  scenarios.run(main.main, autostart: false, () => {
    var rng = random.new(seed)
    var run = draw_run(edit rng)
    without_blank = results_of(run, fitting)

    at = rng.between(0, run.size)
    peak = Peak { area: Amount { units: area }, known: Amount { units: 0 } }
    peaks = List.filled(run[0].peaks.size, peak)
    run.insert(at, Vial { kind: :calibrant, standard: Amount { units: standard }, peaks })
    others = results_of(run, fitting)
      .chunks(run.size)
      .list()
      .flat_map(rows => copy rows[..at] + rows[at + 1..])
    expect others == without_blank
  })
}

// Excludes about a fifth of the vials, each for a reason of its own.
fn draw_run_with_exclusions(edit rng: Rng) -> List<Vial> {
  var run = if rng.chance(0.5) { draw_run(edit rng) } else { draw_spoiled_run(edit rng) }
  for at in 0..run.size {
    if rng.chance(0.2) { run[at].reason = "leak {at}" }
  }

  run
}

test "an excluded vial's areas change nothing in the report" (
  seed: u64,
  area: u32,
  standard: u32,
  fitting: Fitting,
) with scenarios {
  scenarios.run(main.main, autostart: false, () => {
    var rng = random.new(seed)
    var run = draw_run_with_exclusions(edit rng)
    report = expect_as_modeled(run, Amount { units: 15 }, fitting)

    for edit vial in run {
      if vial.reason is none { continue }
      vial.standard.units = standard
      for edit peak in vial.peaks { peak.area.units = area }
    }

    expect expect_as_modeled(run, Amount { units: 15 }, fitting) == report
  })
}

test "the other vials read as if excluded calibrants and samples were deleted" (
  seed: u64,
  fitting: Fitting,
) with scenarios {
  scenarios.run(main.main, autostart: false, () => {
    var rng = random.new(seed)
    run = draw_run_with_exclusions(edit rng)
    kept = run.filter(vial => vial.reason is none or vial.kind == :control)
    expect results_of(run, fitting).filter(cells => not cells.has("excluded"))
      == results_of(kept, fitting).filter(cells => not cells.has("excluded"))
  })
}

// An analyst mustn't be able to get a result by explaining a control away.
test "excluding a control withholds the samples beside it, and changes no other vial's result" (
  seed: u64,
  fitting: Fitting,
) with scenarios {
  scenarios.run(main.main, autostart: false, () => {
    var rng = random.new(seed)
    var run = draw_run_with_exclusions(edit rng)
    was = results_of(run, fitting)

    controls = List.filled_by(run.size, at => at).filter(at => run[at].kind == :control)
    chosen = rng.between(0, controls.size - 1)
    (previous, next) = (controls.get(chosen - 1) else -1, controls.get(chosen + 1) else run.size)
    run[controls[chosen]].reason = "no"
    for row, cells in results_of(run, fitting) {
      at = row % run.size
      if at == controls[chosen] {
        expect cells[0] == "" and cells.has("excluded")
      } else if previous < at < next and run[at].kind == :sample and run[at].reason is none {
        expect cells[0] == "" and cells.has("invalid")
      } else {
        expect cells == was[row]
      }
    }
  })
}

// Returns the outcomes that no report has. Each is written "STATUS: CAUSE", and may be cut short.
fn unreached(outcomes: [Str], reports: [Text]) -> List<Text> {
  var seen = Set<Text>()
  for report in reports {
    for row in csv.rows(report, ',') {
      [status, causes] = row.last_items(2) else panic("a row ends with its status and causes")
      for cause in causes.split(';') { seen.add("{status}: {cause.trim()}") }
    }
  }

  outcomes
    .filter(outcome => not seen.any(each => each.starts_with(outcome)))
    .map(each => Text(each))
}

// Without this, a change to the drawing could leave the tests above with only invalid samples.
test "the drawn runs reach every status and cause" with scenarios {
  scenarios.run(main.main, autostart: false, () => {
    outcomes = [
      "valid: ",
      "too low: too low",
      "too low: no peak",
      "too high: too high",
      "invalid: no internal standard",
      "invalid: no calibration (fewer",
      "invalid: no calibration (the calibrants' line",
      "invalid: control before it failed",
      "invalid: control after it failed",
      "invalid: no control before it",
      "invalid: no control after it",
      "pass: too high",
      "fail: outside the tolerance",
      "fail: no known",
      "fail: no peak",
      "used: ",
      "left out: no internal standard",
      "left out: no known",
      "left out: known concentration is 0",
      "left out: no peak",
    ]
    expect unreached(outcomes, List.filled_by(60, seed => check_drawn_run(u64(seed)))).is_empty()

    // The rest need a calibrant tolerance or an exclusion reason.
    spoiled_outcomes = [
      "rejected: outside the calibrant tolerance",
      "invalid: no calibration (more than a quarter",
      "invalid: no calibration (fewer than three",
      "excluded: excluded by the analyst",
      "invalid: control before it was excluded",
      "invalid: control after it was excluded",
    ]
    spoiled_reports = List.filled_by(60, seed => {
      var rng = random.new(u64(seed))
      run = draw_run_with_exclusions(edit rng)
      expect_as_modeled(run, Amount { units: 15 }, Fitting { percent: 15 })
    })

    expect unreached(spoiled_outcomes, spoiled_reports).is_empty()
  })
}
