// Reads a run: a CSV file with a row for each vial, in the order that they were injected.
import csv
import unicode
import ./columns { Columns, CompoundColumns, HeaderProblem }
import ./fraction { Fraction }
import ./injection { Exclusion, Injection, Role, VialType }
import ./numbers

// Every compound has one injection for each vial.
pub data Compound { name: Text, injections: List<Injection> }

pub data BadFile { message: Text }

pub fn parse(contents: [u8]) -> List<Compound> {
  text = contents.utf8() else fail BadFile { message: "the file isn't UTF-8 text" }
  read_compounds(text) catch e {
    fail match e {
      csv.ParseError(error) => bad_line(error.line, "{error.kind.message()}")
      HeaderProblem(problem) => BadFile { message: problem.message() }
      BadFile(bad) => bad
    }
  }
}

fn read_compounds(text: Str) -> List<Compound> {
  trimmed = csv.repair(text, ',', csv.Leniency { trim_around_quotes: true })
  var reader = csv.reader(trimmed, ',')
  headings = read_headings(edit reader)
  layout = columns.find(headings)
  var compounds = layout.compounds.map(each => Compound { name: each.name, injections: [] })
  while next_row(edit reader) {
    row = Row { line_number: reader.line, headings, cells: reader.row }
    if row.is_blank(layout) { continue }
    row.check_shape()
    vial = row.vial(layout)
    for at, compound in layout.compounds {
      compounds[at].injections.push(row.injection(vial, compound))
    }
  }

  if compounds[0].injections.is_empty() { fail BadFile { message: "the file has no vials" } }
  compounds
}

// Returns the first row that isn't blank.
fn read_headings(edit reader: csv.Reader) -> List<Text> {
  while next_row(edit reader) {
    if not reader.row.all(cell => is_empty_cell(cell)) { return reader.row }
  }

  fail BadFile { message: "the file is empty" }
}

// Returns false at the end of the file.
fn next_row(edit reader: csv.Reader) -> Bool {
  if not reader.next() { return false }
  if reader.row.any(may_hide_rows) {
    fail bad_line(
      reader.line,
      "a cell has both a comma and a line break: a quote may be unclosed, and would hide the rows after it",
    )
  }

  true
}

// Two stray quotes, such as ditto marks, make one cell of all the rows between them. A name may
// have a line break or a comma, but with both it can't be told from those rows.
fn may_hide_rows(cell: Text) -> Bool { cell.has(',') and (cell.has('\n') or cell.has('\r')) }

fn is_empty_cell(cell: Str) -> Bool { unicode.trim(cell).is_empty() }

fn is_empty_reason(cell: Str) -> Bool { unicode.trim_where(cell, is_unseen).is_empty() }

// Pasting can leave these in a cell that looks empty.
fn is_unseen(char: Char) -> Bool {
  match char {
    '\u{ad}' | '\u{feff}' => true
    '\u{200b}'..='\u{200f}' | '\u{202a}'..='\u{202e}' | '\u{2060}'..='\u{206f}' => true
    else => char.is_space()
  }
}

// What a row says for every compound. The vial is excluded if it has a reason.
type Vial { name: Str, vial_type: VialType, standard_area: Fraction, exclusion_reason: Str? }

fn Vial.role(self, take known: Fraction?) -> Role {
  if @exclusion_reason is some(reason) {
    return :excluded(Exclusion { vial_type: @vial_type, known, reason })
  }

  match @vial_type {
    :calibrant => :calibrant(known)
    :control => :control(known)
    :sample => :sample
  }
}

type Row { line_number: Int, headings: [Text], cells: [Text] }

// Spreadsheets leave rows that have nothing but commas. Such a row may have any number of cells.
fn Row.is_blank(self, layout: Columns) -> Bool {
  for at, cell in @cells {
    is_empty = if at == layout.exclusion_reason {
      is_empty_reason(cell)
    } else {
      is_empty_cell(cell)
    }

    if not is_empty { return false }
  }

  true
}

fn Row.check_shape(self) {
  if @cells.size != @headings.size {
    fail bad_line(@line_number, "a row has a different number of cells than the header")
  }

  for at, heading in @headings {
    if is_empty_cell(heading) and not is_empty_cell(@cells[at]) {
      fail bad_line(@line_number, "\"{@cell(at)}\" is in a column with no heading")
    }
  }
}

fn Row.vial(self, layout: Columns) -> Vial {
  vial_type = VialType.from_name(@cell(layout.vial_type).lower_ascii())
    else fail @bad_cell(layout.vial_type, "expected calibrant, control or sample")
  Vial {
    name: @cell(layout.vial),
    vial_type,
    standard_area: @area(layout.standard_area),
    exclusion_reason: @exclusion_reason(layout),
  }
}

fn Row.exclusion_reason(self, layout: Columns) -> Str? {
  reason = @cell(try layout.exclusion_reason)
  if is_empty_reason(reason) { none } else { reason }
}

fn Row.injection(self, vial: Vial, compound: CompoundColumns) -> Injection {
  Injection {
    line_number: @line_number,
    vial: vial.name,
    role: vial.role(@known(compound.known, vial.vial_type)),
    area: @area(compound.area),
    standard_area: vial.standard_area,
  }
}

// Returns none if the cell is empty.
fn Row.known(self, column: Size, vial_type: VialType) -> Fraction? {
  known = try @number(column)
  match vial_type {
    :control if not known.is_positive() =>
      fail @bad_cell(column, "expected more than 0, since the tolerance is a percentage of it")
    :calibrant | :control => known
    // This may be a control with the wrong type, whose failure would go unnoticed.
    :sample => fail @bad_cell(column, "expected nothing for a sample")
  }
}

// An empty cell and an area of 0 both mean that there was no peak.
fn Row.area(self, column: Size) -> Fraction { @number(column) else Fraction.of(0) }

// Returns none if the cell is empty.
fn Row.number(self, column: Size) -> Fraction? {
  if @cell(column).is_empty() { return none }
  number = numbers.parse(@cell(column))
    else fail @bad_cell(column, "expected a number that's 0 or more, or an empty cell")
  number
}

fn Row.cell(self, column: Size) -> Str { unicode.trim(@cells[column]) }

fn Row.bad_cell(self, column: Size, expected: Str) -> BadFile {
  bad_line(@line_number, "{unicode.trim(@headings[column])} is \"{@cell(column)}\": {expected}")
}

fn bad_line(line_number: Int, problem: Str) -> BadFile {
  BadFile { message: "line {line_number}: {problem}" }
}
