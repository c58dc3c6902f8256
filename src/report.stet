// Puts a compound's findings into words.
import csv
import printf
import unicode
import ./analysis { Analysis }
import ./calibrants { Method }
import ./calibration { Calibration, FitProblem }
import ./finding { Cause, Finding }
import ./fraction { Fraction }
import ./injection { Injection }
import ./numbers
import ./reading
import ./run_file { Compound }

// Where the deviation goes in a row of the table, if it's shown.
const deviation_column = 5

fn shows_deviation(method: Method) -> Bool { method.calibrant_tolerance is not none }

fn headings(method: Method) -> List<Text> {
  var names: List<Text> = ["line", "vial", "type", "known", "concentration", "status", "cause"]
  if shows_deviation(method) { names.insert(deviation_column, "deviation %") }
  names
}

// Returns the lines that go above the tables.
pub fn settings(tolerance_percent: Fraction, method: Method) -> Text {
  var lines = "control tolerance: {numbers.exact_text(tolerance_percent)}%\n"
  if method.calibrant_tolerance is some(percent) {
    lines.add("calibrant tolerance: {numbers.exact_text(percent)}%\n")
  }

  if method.weight != :equal { lines.add("weight: {method.weight.label}\n") }
  lines
}

// Returns a line about the calibration, and then a table with a row for each vial.
pub fn as_table(compound: Compound, analysis: Analysis) -> Text {
  title = printf.replace_control_chars("{compound.name}: {calibration_text(analysis.calibration)}")
  var alignments: List<unicode.Align> = [:right, :left, :left, :right, :right]
  if shows_deviation(analysis.method) { alignments.push(:right) }
  body = unicode.format_table([headings(analysis.method)] + rows(compound, analysis), alignments)
  "{title}\n{body}"
}

pub fn csv_header(method: Method) -> Text { "compound,{headings(method).join(",")}\n" }

// Returns the table's rows, each with the compound's name. No cell can run as a formula.
pub fn as_csv(compound: Compound, analysis: Analysis) -> Text {
  var text = "", writer = csv_writer()
  for row in rows(compound, analysis) {
    cells = [compound.name] + row

    // The writer would put a whole row in quotes just for its deviation's minus sign.
    is_negative = shows_deviation(analysis.method) and row[deviation_column].starts_with("-")
    if is_negative and needs_no_escaping([compound.name] + row[..deviation_column]) {
      text.add("{writer.take_text()}{cells.join(",")}\n")
    } else {
      writer.write_row(cells)
    }
  }

  text + writer.take_text()
}

fn csv_writer() -> csv.Writer { csv.Writer.for_people(',', line_ending: :lf) }

fn needs_no_escaping(cells: [Text]) -> Bool {
  var writer = csv_writer()
  writer.write_row(cells)
  writer.take_text() == "{cells.join(",")}\n"
}

fn rows(compound: Compound, analysis: Analysis) -> List<List<Text>> {
  // No vial is left off the report, even if it's excluded.
  claim result.size == compound.injections.size
  claim every at, injection in compound.injections { result[at].get(1) == injection.vial }

  var cells = List<List<Text>>()
  for at, injection in compound.injections {
    found = analysis.findings[at]
    var row: List<Text> = [
      "{injection.line_number}",
      injection.vial,
      injection.role.vial_type().name,
      injection.role.known().map(level => numbers.exact_text(level)) else "",
      concentration_text(found, analysis.calibration),
      found.status.label,
      found.causes.map(cause => cause_text(cause, compound.injections)).join("; "),
    ]
    if shows_deviation(analysis.method) {
      deviation = reading.deviation(injection, analysis.calibration)
      row.insert(
        deviation_column,
        deviation.map(percent => numbers.text_in_tenths(percent)) else "",
      )
    }

    cells.push(row)
  }

  cells
}

fn concentration_text(found: Finding, calibration: Calibration) -> Text {
  value = found.concentration else return ""
  :fitted(line) = calibration else panic("a concentration comes from a line")
  numbers.text_within(value, line.low, line.high)
}

fn calibration_text(calibration: Calibration) -> Text {
  match calibration {
    :unfit(problem) => no_line_text(problem)
    :fitted(line) => {
      sign = if line.intercept.numerator.negative { "-" } else { "+" }
      (slope, intercept) = (numbers.text(line.slope), numbers.text(line.intercept.abs()))
      range = "{numbers.exact_text(line.low)} to {numbers.exact_text(line.high)}"
      "ratio = {slope} * concentration {sign} {intercept}, calibrated from {range}"
    }
  }
}

table no_line_text(problem: FitProblem) -> Str {
  :too_few_levels        => "no calibration (fewer than two usable calibrant levels)"
  :not_rising            => "no calibration (the calibrants' line doesn't rise)"
  :too_many_rejected     => "no calibration (more than a quarter of the calibrants rejected)"
  :too_few_levels_remain => "no calibration (fewer than three calibrant levels remain)"
}

fn cause_text(cause: Cause, injections: [Injection]) -> Text {
  match cause {
    :unreadable(:no_standard) => "no internal standard peak"
    :unreadable(:no_line(problem)) => no_line_text(problem)
    :unreadable(:no_peak) => "no peak"
    :too_low => "too low for the calibrated range"
    :too_high => "too high for the calibrated range"
    :no_known => "no known concentration"
    :known_is_zero => "known concentration is 0"
    :outside_tolerance => "outside the tolerance"
    :outside_calibrant_tolerance => "outside the calibrant tolerance"
    :no_control(side) => "no control {side.name} it"
    :control_failed(side, at) => "control {side.name} it failed ({vial_text(injections[at])})"
    :control_excluded(side, at) =>
      "control {side.name} it was excluded ({vial_text(injections[at])})"
    :excluded(reason) => "excluded by the analyst ({reason})"
  }
}

fn vial_text(injection: Injection) -> Text { "{injection.vial}, line {injection.line_number}" }
