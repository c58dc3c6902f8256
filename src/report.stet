// Puts a compound's findings into words.
import csv
import printf
import unicode
import ./analysis { Analysis }
import ./calibrants { Method }
import ./calibration { Calibration, FitProblem }
import ./finding { Cause, Finding }
import ./fraction { Fraction }
import ./injection { Injection }
import ./numbers
import ./reading
import ./run_file { Compound }

// The report's columns, from left to right.
table Column    | heading: Text   | align: unicode.Align {
  line          | "line"          | :right
  vial          | "vial"          | :left
  vial_type     | "type"          | :left
  known         | "known"         | :right
  concentration | "concentration" | :right
  deviation     | "deviation %"   | :right
  status        | "status"        | :left
  cause         | "cause"         | :left
}

fn shown_columns(method: Method) -> List<Column> {
  Column.all.filter(column => column != :deviation or method.calibrant_tolerance is not none)
}

fn headings(method: Method) -> List<Text> { shown_columns(method).map(column => column.heading) }

// Returns the lines that go above the tables.
pub fn settings(tolerance_percent: Fraction, method: Method) -> Text {
  var lines = "control tolerance: {numbers.exact_text(tolerance_percent)}%\n"
  if method.calibrant_tolerance is some(percent) {
    lines.add("calibrant tolerance: {numbers.exact_text(percent)}%\n")
  }

  if method.weight != :equal { lines.add("weight: {method.weight.label}\n") }
  lines
}

// Returns a line about the calibration, and then a table with a row for each vial.
pub fn as_table(compound: Compound, analysis: Analysis) -> Text {
  title = printf.replace_control_chars("{compound.name}: {calibration_text(analysis.calibration)}")
  alignments = shown_columns(analysis.method).map(column => column.align)
  body = unicode.format_table([headings(analysis.method)] + rows(compound, analysis), alignments)
  "{title}\n{body}"
}

pub fn csv_header(method: Method) -> Text { plain_line(["compound"] + headings(method)) }

// Returns the table's rows, each with the compound's name. No cell can run as a formula.
pub fn as_csv(compound: Compound, analysis: Analysis) -> Text {
  deviation_at = shown_columns(analysis.method).find(:deviation)
  var text = ""
  for row in rows(compound, analysis) { text.add(csv_line(compound.name, row, deviation_at)) }
  text
}

fn csv_line(name: Text, row: [Text], deviation_at: Size?) -> Text {
  // A negative deviation is only a number, but its sign would get the whole row put in quotes. So
  // if none of the other cells needs escaping, the row is written as it is.
  if deviation_at is some(at) and row[at].starts_with("-") {
    others = [name] + row[..at] + row[at + 1..]
    if escaped_line(others) == plain_line(others) { return plain_line([name] + row) }
  }

  escaped_line([name] + row)
}

fn plain_line(cells: [Text]) -> Text { "{cells.join(",")}\n" }

fn escaped_line(cells: [Text]) -> Text {
  var writer = csv.Writer.for_people(',', line_ending: :lf)
  writer.write_row(cells)
  writer.take_text()
}

fn rows(compound: Compound, analysis: Analysis) -> List<List<Text>> {
  // No vial is left off the report, even if it's excluded.
  claim result.size == compound.injections.size
  claim every at, injection in compound.injections { result[at].get(1) == injection.vial }

  columns = shown_columns(analysis.method)
  List.filled_by(
    compound.injections.size,
    at => columns.map(column => cell(column, compound.injections, analysis, at)),
  )
}

// Returns what a column shows for the vial at a position.
fn cell(column: Column, injections: [Injection], analysis: Analysis, at: Size) -> Text {
  injection = injections[at]
  found = analysis.findings[at]
  match column {
    :line => "{injection.line_number}"
    :vial => injection.vial
    :vial_type => injection.role.vial_type().name
    :known => injection.role.known().map(level => numbers.exact_text(level)) else ""
    :concentration => concentration_text(found, analysis.calibration)
    :deviation => deviation_text(injection, analysis.calibration)
    :status => found.status.label
    :cause => found.causes.map(cause => cause_text(cause, injections)).join("; ")
  }
}

fn deviation_text(injection: Injection, calibration: Calibration) -> Text {
  reading.deviation(injection, calibration).map(percent => numbers.text_in_tenths(percent)) else ""
}

fn concentration_text(found: Finding, calibration: Calibration) -> Text {
  value = found.concentration else return ""
  :fitted(line) = calibration else panic("a concentration comes from a line")
  numbers.text_within(value, line.range.low, line.range.high)
}

fn calibration_text(calibration: Calibration) -> Text {
  match calibration {
    :unfit(problem) => no_line_text(problem)
    :fitted(line) => {
      sign = if line.intercept.numerator.negative { "-" } else { "+" }
      (slope, intercept) = (numbers.text(line.slope), numbers.text(line.intercept.abs()))
      range = "{numbers.exact_text(line.range.low)} to {numbers.exact_text(line.range.high)}"
      "ratio = {slope} * concentration {sign} {intercept}, calibrated from {range}"
    }
  }
}

table no_line_text(problem: FitProblem) -> Str {
  :too_few_levels        => "no calibration (fewer than two usable calibrant levels)"
  :not_rising            => "no calibration (the calibrants' line doesn't rise)"
  :too_many_rejected     => "no calibration (more than a quarter of the calibrants rejected)"
  :too_few_levels_remain => "no calibration (fewer than three calibrant levels remain)"
}

fn cause_text(cause: Cause, injections: [Injection]) -> Text {
  match cause {
    :unreadable(:no_standard) => "no internal standard peak"
    :unreadable(:no_line(problem)) => no_line_text(problem)
    :unreadable(:no_peak) => "no peak"
    :too_low => "too low for the calibrated range"
    :too_high => "too high for the calibrated range"
    :no_known => "no known concentration"
    :known_is_zero => "known concentration is 0"
    :outside_tolerance => "outside the tolerance"
    :outside_calibrant_tolerance => "outside the calibrant tolerance"
    :no_control(side) => "no control {side.name} it"
    :control_failed(side, at) => "control {side.name} it failed ({vial_text(injections[at])})"
    :control_excluded(side, at) =>
      "control {side.name} it was excluded ({vial_text(injections[at])})"
    :excluded(reason) => "excluded by the analyst ({reason})"
  }
}

fn vial_text(injection: Injection) -> Text { "{injection.vial}, line {injection.line_number}" }
