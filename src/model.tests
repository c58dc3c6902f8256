// Compares the whole command with a slow model of the spec, which shares none of its code.
import csv
import server/scenarios { run_command }
import ./main
import ./model_numbers { Amount, Quotient, sum, whole }

pub type Kind = calibrant | control | sample

// A vial has a peak for each compound. It's excluded if it has a reason.
pub data Vial { kind: Kind, standard: Amount, peaks: List<Peak>, reason: Text? = none }
pub data Peak { area: Amount, known: Amount? = none }

// One compound's part of a vial, which is on this line of the file.
data Row { line: Int, kind: Kind, standard: Amount, area: Amount, known: Amount?, reason: Text? }

// A blank row follows every few vials, so that a vial's line isn't just its position.
const vials_per_block = 4

fn rows_for(run: [Vial], compound: Int) -> List<Row> {
  List.filled_by(run.size, at => {
    Peak { area, known } = run[at].peaks[compound]
    line = 2 + at + at / vials_per_block
    Row {
      line,
      kind: run[at].kind,
      standard: run[at].standard,
      area,
      known,
      reason: run[at].reason,
    }
  })
}

fn Row.name(self) -> Text { "V{@line * 7}" }
fn Row.ratio(self) -> Quotient { @area.value().div(@standard.value()) }
fn Row.level(self) -> Amount { @known else panic("it has a known concentration") }
fn Row.x(self) -> Quotient { @level().value() }

fn Row.reason_to_leave_out(self) -> Text? {
  if @standard.units == 0 { return "no internal standard peak" }
  known = @known else return "no known concentration"
  if known.units == 0 { return "known concentration is 0" }
  if @area.units == 0 { "no peak" } else { none }
}

fn Row.is_usable(self) -> Bool {
  @kind == :calibrant and @reason is none and @reason_to_leave_out() is none
}

type Fit = line(Line) | no_line(Text)
data Line { slope: Quotient, intercept: Quotient, low: Amount, high: Amount }

// The options for the fit. A calibrant's weight is 1 / x^power, and `percent` is its tolerance.
pub data Fitting { power: Power = 0, percent: u8? = none }
pub type Power = Int where 0 <= it <= 2

const weight_names: List<Text> = ["none", "1/x", "1/x^2"]

fn Fitting.options(self) -> Text {
  tolerance = @percent.map(percent => " --calibrant-tolerance {percent}") else ""
  if @power > 0 { "{tolerance} --weight {weight_names[@power]}" } else { tolerance }
}

fn Fitting.stated(self) -> Text {
  tolerance = @percent.map(percent => "calibrant tolerance: {percent}%\n") else ""
  if @power > 0 { "{tolerance}weight: {weight_names[@power]}\n" } else { tolerance }
}

fn Fitting.weighted_sum(self, rows: [Row], term: fn(Row) -> Quotient) -> Quotient {
  sum(rows.map(row => {
    var weighted = term(row)
    for _ in 0..@power { weighted = weighted.div(row.x()) }
    weighted
  }))
}

// The line goes through the points' mean, and its slope comes from their distances from it.
fn best_line(used: [Row], fitting: Fitting) -> Line {
  total = fitting.weighted_sum(used, _ => whole(1))
  mean_x = fitting.weighted_sum(used, row => row.x()).div(total)
  mean_y = fitting.weighted_sum(used, row => row.ratio()).div(total)
  rise = fitting.weighted_sum(used, row => row.x().sub(mean_x).mul(row.ratio().sub(mean_y)))
  slope = rise.div(fitting.weighted_sum(used, row => row.x().sub(mean_x).squared()))
  levels = levels_of(used)
  Line {
    slope: slope.reduced(),
    intercept: mean_y.sub(slope.mul(mean_x)).reduced(),
    low: levels[0],
    high: levels[levels.size - 1],
  }
}

// The different concentrations, from the lowest up.
fn levels_of(rows: [Row]) -> List<Amount> {
  var levels = rows.map(row => row.level())
  levels.sort_with((a, b) => a.value().is_under(b.value()))
  levels.dedup_by(level => level.plain())
  levels
}

fn Line.read(self, row: Row) -> Quotient { row.ratio().sub(@intercept).div(@slope) }

fn Line.deviation(self, row: Row) -> Quotient {
  @read(row).div(row.x()).sub(whole(1)).mul(whole(100))
}

fn refitted_error(used: [Row], fitting: Fitting) -> Quotient {
  line = best_line(used, fitting)
  fitting.weighted_sum(
    used,
    row => line.slope.mul(row.x()).add(line.intercept).sub(row.ratio()).squared(),
  )
}

// Removes the calibrants that it rejects from `used`.
fn fit(edit used: List<Row>, fitting: Fitting) -> Fit {
  usable_count = used.size
  loop {
    if usable_count - used.size > usable_count / 4 {
      return :no_line("no calibration (more than a quarter of the calibrants rejected)")
    }

    if fitting.percent is not none and levels_of(used).size < 3 {
      return :no_line("no calibration (fewer than three calibrant levels remain)")
    }

    if levels_of(used).size < 2 {
      return :no_line("no calibration (fewer than two usable calibrant levels)")
    }

    line = best_line(used, fitting)
    if line.slope.sign() <= 0 {
      return :no_line("no calibration (the calibrants' line doesn't rise)")
    }

    percent = fitting.percent else return :line(line)
    outside = used.filter(row => whole(percent).is_under(line.deviation(row).abs()))
    if outside.is_empty() { return :line(line) }

    // The sort is stable, so a tie goes to the earliest.
    var trials = outside.map(
      out => (out.line, refitted_error(used.filter(row => row.line != out.line), fitting))
    )
    trials.sort_with((a, b) => a.1.is_under(b.1))
    used.retain(row => row.line != trials[0].0)
  }
}

fn Fit.title(self) -> Text {
  match self {
    :no_line(reason) => reason
    :line(line) => {
      (slope, intercept) = (line.slope.rounded(6), line.intercept.abs().rounded(6))
      sign = if line.intercept.sign() < 0 { "-" } else { "+" }
      "ratio = {slope.plain()} * concentration {sign} {intercept.plain()}, "
        + "calibrated from {line.low.plain()} to {line.high.plain()}"
    }
  }
}

fn Fit.deviation_cell(self, row: Row) -> Text {
  if self is :line(line) and row.is_usable() { line.deviation(row).in_tenths() } else { "" }
}

// What a vial reads. `status` is what a sample that reads this gets between passing controls.
data Estimate { value: Quotient? = none, number: Text = "", status: Text, causes: List<Text> }

fn estimate(row: Row, used: [Row], fitted: Fit) -> Estimate {
  if row.standard.units == 0 {
    return Estimate { status: "invalid", causes: ["no internal standard peak"] }
  }

  :line(line) = fitted else return Estimate { status: "invalid", causes: [fitted.title()] }
  if row.area.units == 0 { return Estimate { status: "too low", causes: ["no peak"] } }
  value = line.read(row)
  if (line.outside(value) else row.beyond_all(used)) is some(status) {
    return Estimate { value, status, causes: ["{status} for the calibrated range"] }
  }

  var digits = 6
  while line.outside(value.rounded(digits).value()) is not none { digits += 1 }
  Estimate { value, number: value.rounded(digits).plain(), status: "valid", causes: [] }
}

fn Line.outside(self, value: Quotient) -> Text? {
  if value.is_under(@low.value()) { return "too low" }
  if @high.value().is_under(value) { "too high" } else { none }
}

fn Row.beyond_all(self, used: [Row]) -> Text? {
  if used.all(each => @ratio().is_under(each.ratio())) { return "too low" }
  if used.all(each => each.ratio().is_under(@ratio())) { "too high" } else { none }
}

data Outcome { number: Text = "", status: Text, causes: List<Text> }

fn control_outcome(control: Row, used: [Row], fitted: Fit, percent: Amount) -> Outcome {
  Estimate { value, number, causes, .. } = estimate(control, used, fitted)
  known = control.known
    else return Outcome { number, status: "fail", causes: causes + ["no known concentration"] }
  read = value else return Outcome { status: "fail", causes }
  error_percent = read.div(known.value()).sub(whole(1)).abs().mul(whole(100))
  if percent.value().is_under(error_percent) {
    return Outcome { number, status: "fail", causes: causes + ["outside the tolerance"] }
  }

  Outcome { number, status: "pass", causes }
}

fn outcome(rows: [Row], at: Int, used: [Row], fitted: Fit, percent: Amount) -> Outcome {
  if rows[at].reason is some(reason) {
    return Outcome { status: "excluded", causes: ["excluded by the analyst ({reason})"] }
  }

  if rows[at].kind == :control { return control_outcome(rows[at], used, fitted, percent) }
  if rows[at].kind == :calibrant {
    if used.has(rows[at]) { return Outcome { status: "used", causes: [] } }
    reason = rows[at].reason_to_leave_out()
      else return Outcome { status: "rejected", causes: ["outside the calibrant tolerance"] }
    return Outcome { status: "left out", causes: [reason] }
  }

  var faults = List<Text>()
  for (side, outward) in [("before", rows[..at].reversed()), ("after", copy rows[at..])] {
    if outward.first_where(row => row.kind == :control) is some(control) {
      if control.reason is not none {
        faults.push("control {side} it was excluded ({control.name()}, line {control.line})")
      } else if control_outcome(control, used, fitted, percent).status == "fail" {
        faults.push("control {side} it failed ({control.name()}, line {control.line})")
      }
    } else {
      faults.push("no control {side} it")
    }
  }

  Estimate { number, status, causes, .. } = estimate(rows[at], used, fitted)
  if not faults.is_empty() {
    return Outcome { status: "invalid", causes: causes + faults }
  }

  Outcome { number, status, causes }
}

// The same number is written in a different way from one line to the next.
fn spell(amount: Amount, line: Int) -> Text {
  match line % 3 {
    0 => amount.plain()
    1 => "{amount.units}e{amount.exponent}"
    else => " {amount.units}0.0E{amount.exponent - 1} "
  }
}

fn spell_area(area: Amount, line: Int) -> Text {
  if area.units == 0 and line % 2 == 0 { "" } else { spell(area, line) }
}

// Each compound's two columns are apart, and the known concentrations are in the opposite order.
fn file_for(run: [Vial]) -> Text {
  compounds = List.filled_by(run[0].peaks.size, at => at)
  areas = compounds.map(at => "c{at} area").join(",")
  knowns = compounds.reversed().map(at => "c{at} known").join(",")
  has_reasons = run.any(vial => vial.reason is not none)
  reasons = if has_reasons { "exclusion reason," } else { "" }
  var file = "type,{areas},{reasons}internal standard,{knowns},vial\n"
  for at, row in rows_for(run, 0) {
    var cells: List<Text> = [row.kind.name]
    for peak in run[at].peaks { cells.push(spell_area(peak.area, row.line)) }
    if has_reasons { cells.push(" {row.reason else ""} ") }
    cells.push(spell_area(row.standard, row.line))
    for peak in reverse run[at].peaks {
      cells.push(peak.known.map(known => spell(known, row.line + 1)) else "")
    }

    file.add("{cells.join(",")},{row.name()}\n")
    if (at + 1) % vials_per_block == 0 { file.add(",,\n") }
  }

  file
}

fn words_by_line(text: Str) -> List<Text> {
  text.lines().map(line => line.words().list().join(" "))
}

// Expects every cell of the CSV, every word of the tables, and the exit code. Returns the CSV.
pub fn expect_as_modeled(run: [Vial], percent: Amount, fitting: Fitting = Fitting {}) -> Text {
  var cells = List<List<Text>>(), exit_code = 0
  var tables: List<Text> = ["control tolerance: {percent.plain()}%\n{fitting.stated()}"]
  for compound in 0..run[0].peaks.size {
    rows = rows_for(run, compound)
    var used = rows.filter(row => row.is_usable())
    fitted = fit(edit used, fitting)
    var table_text = "c{compound}: {fitted.title()}\n"
    heading = if fitting.percent is none { "" } else { "deviation %" }
    table_text.add("line vial type known concentration {heading} status cause\n")
    for at, row in rows {
      Outcome { number, status, causes } = outcome(rows, at, used, fitted, percent)
      known = row.known.map(level => level.plain()) else ""
      var expected: List<Text> = [
        "{row.line}",
        row.name(),
        row.kind.name,
        known,
        number,
        status,
        causes.join("; "),
      ]
      if fitting.percent is not none { expected.insert(5, fitted.deviation_cell(row)) }
      cells.push(["c{compound}"] + expected)
      table_text.add("{expected.join(" ")}\n")
      if row.kind == :sample and status != "valid" { exit_code = 1 }
    }

    tables.push(table_text)
  }

  as_csv = run_command("- --csv -t {percent.plain()}{fitting.options()}", input: file_for(run))
  expect as_csv.stderr == "" and as_csv.exit_code == exit_code
  expect csv.rows(as_csv.stdout, ',')[1..] == cells
  as_tables = run_command("- -t {percent.plain()}%{fitting.options()}", input: file_for(run))
  expect as_tables.stderr == "" and as_tables.exit_code == exit_code
  expect words_by_line(as_tables.stdout) == words_by_line(tables.join("\n"))
  as_csv.stdout
}

// Few values, so that readings often land exactly on the tolerance or an end of the range.
type Level = Int where 1 <= it <= 4
type Area = Int where 0 <= it <= 9
type Standard = Int where 0 <= it <= 3
data SmallVial { kind: Kind, known: Level, area: Area, standard: Standard }

fn SmallVial.vial(self) -> Vial {
  known: Amount? = if @kind == :sample { none } else { Amount { units: @known } }
  peak = Peak { area: Amount { units: @area }, known }
  Vial { kind: @kind, standard: Amount { units: @standard }, peaks: [peak] }
}

fn expect_small_run(run: [SmallVial], percent: Int, fitting: Fitting = Fitting {}) {
  scenarios.run(main.main, autostart: false, () => {
    _ = expect_as_modeled(run.map(each => each.vial()), Amount { units: percent }, fitting)
  })
}

test "any run agrees with the model" (first: SmallVial, rest: List<SmallVial>, percent: u8)
    with scenarios {
  expect_small_run([first] + rest, percent)
}

// Few random runs have a line and passing controls, so these are built around both.
test "a sound run with random vials in it agrees with the model" (
  gaps: (List<SmallVial>, List<SmallVial>),
  percent: u8,
) with scenarios {
  calibrants =
    [1, 4].map(level => SmallVial { kind: :calibrant, known: level, area: 2 * level, standard: 2 })
  control = [SmallVial { kind: :control, known: 2, area: 4, standard: 2 }]
  samples = List.filled_by(10, area => SmallVial { kind: :sample, known: 1, area, standard: 2 })
  run = calibrants + control + gaps.0 + control + samples + gaps.1 + samples + control
  expect_small_run(run, percent)
}

type FewVials = List<SmallVial> where it.size <= 6

// Small numbers give ties between calibrants, and deviations that are exactly at the tolerance.
test "sound calibrants among random vials are screened as in the model" (
  ends: (FewVials, FewVials),
  power: Power,
  percent: u8,
) with scenarios {
  calibrants = [1, 2, 3, 4].map(level => SmallVial {
    kind: :calibrant,
    known: level,
    area: 2 * level,
    standard: 2,
  })

  expect_small_run(ends.0 + calibrants + ends.1, 25, Fitting { power, percent })
}
