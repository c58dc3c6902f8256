// Reads a run: a CSV file with a row for each vial, in the order that they were injected.
import csv
import unicode
import ./columns { Columns, HeaderProblem }
import ./fraction { Fraction }
import ./injection { Exclusion, Injection, Role, VialType }
import ./numbers

// Every compound has one injection for each vial.
pub data Compound { name: Text, injections: List<Injection> }

pub data BadFile { message: Text }

pub fn parse(contents: [u8]) -> List<Compound> {
  text = contents.utf8() else fail BadFile { message: "the file isn't UTF-8 text" }
  read_compounds(text) catch e {
    fail match e {
      csv.ParseError(error) => bad_line(error.line, "{error.kind.message()}")
      HeaderProblem(problem) => BadFile { message: problem.message() }
      BadFile(bad) => bad
    }
  }
}

fn read_compounds(text: Str) -> List<Compound> {
  trimmed = csv.repair(text, ',', csv.Leniency { trim_around_quotes: true })
  var reader = csv.reader(trimmed, ',')
  if not next_row(edit reader) { fail BadFile { message: "the file is empty" } }
  headings = copy reader.row
  layout = columns.find(headings)
  var compounds = layout.compounds.map(each => Compound { name: each.name, injections: [] })
  while next_row(edit reader, layout.exclusion_reason) {
    row = Row { line_number: reader.line, headings, cells: reader.row }
    row.add_to(edit compounds, layout)
  }

  if compounds[0].injections.is_empty() { fail BadFile { message: "the file has no vials" } }
  compounds
}

// Moves to the next row that isn't blank. Spreadsheets leave rows that have nothing but commas.
fn next_row(edit reader: csv.Reader, reason_column: Size? = none) -> Bool {
  while reader.next() {
    if reader.row.any(may_hide_rows) {
      fail bad_line(
        reader.line,
        "a cell has both a comma and a line break: a quote may be unclosed, and would hide the rows after it",
      )
    }

    for at, cell in reader.row {
      is_empty = if at == reason_column {
        is_empty_reason(cell)
      } else {
        unicode.trim(cell).is_empty()
      }

      if not is_empty { return true }
    }
  }

  false
}

// Two stray quotes, such as ditto marks, make one cell of all the rows between them. A name may
// have a line break or a comma, but with both it can't be told from those rows.
fn may_hide_rows(cell: Text) -> Bool { cell.has(',') and (cell.has('\n') or cell.has('\r')) }

fn is_empty_reason(cell: Str) -> Bool { unicode.trim_where(cell, is_unseen).is_empty() }

// Pasting can leave these in a cell that looks empty.
fn is_unseen(char: Char) -> Bool {
  match char {
    '\u{ad}' | '\u{feff}' => true
    '\u{200b}'..='\u{200f}' | '\u{202a}'..='\u{202e}' | '\u{2060}'..='\u{206f}' => true
    else => char.is_space()
  }
}

type Row { line_number: Int, headings: [Text], cells: [Text] }

fn Row.add_to(self, edit compounds: List<Compound>, layout: Columns) {
  if @cells.size != @headings.size {
    fail bad_line(@line_number, "a row has a different number of cells than the header")
  }

  for at, heading in @headings {
    if unicode.trim(heading).is_empty() and not @cell(at).is_empty() {
      fail bad_line(@line_number, "\"{@cell(at)}\" is in a column with no heading")
    }
  }

  vial_type = VialType.from_name(@cell(layout.vial_type).lower_ascii())
    else fail @bad_cell(layout.vial_type, "expected calibrant, control or sample")
  standard_area = @area(layout.standard_area)
  reason = if layout.exclusion_reason is some(column) { @cell(column) } else { "" }
  is_excluded = not is_empty_reason(reason)
  for at, compound in layout.compounds {
    var role = @role(vial_type, compound.known)
    if is_excluded {
      role = :excluded(Exclusion { vial_type, known: role.known(), reason })
    }

    compounds[at].injections.push(Injection {
      line_number: @line_number,
      vial: @cell(layout.vial),
      role,
      area: @area(compound.area),
      standard_area,
    })
  }
}

fn Row.role(self, vial_type: VialType, known_column: Size) -> Role {
  known = @number(known_column)
  match vial_type {
    :calibrant => :calibrant(known)
    :control if known is some(level) and not level.is_positive() => fail @bad_cell(
      known_column,
      "expected more than 0, since the tolerance is a percentage of it",
    )
    :control => :control(known)
    // This may be a control with the wrong type, whose failure would go unnoticed.
    :sample if known is not none => fail @bad_cell(known_column, "expected nothing for a sample")
    :sample => :sample
  }
}

// An empty cell and an area of 0 both mean that there was no peak.
fn Row.area(self, column: Size) -> Fraction { @number(column) else Fraction.of(0) }

// Returns none if the cell is empty.
fn Row.number(self, column: Size) -> Fraction? {
  if @cell(column).is_empty() { return none }
  number = numbers.parse(@cell(column))
    else fail @bad_cell(column, "expected a number that's 0 or more, or an empty cell")
  number
}

fn Row.cell(self, column: Size) -> Str { unicode.trim(@cells[column]) }

fn Row.bad_cell(self, column: Size, expected: Str) -> BadFile {
  bad_line(@line_number, "{unicode.trim(@headings[column])} is \"{@cell(column)}\": {expected}")
}

fn bad_line(line_number: Int, problem: Str) -> BadFile {
  BadFile { message: "line {line_number}: {problem}" }
}
