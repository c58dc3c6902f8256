// Finds a run file's columns by their headings.
import unicode

// Each number is a column's position.
pub data Columns {
  vial: Size,
  vial_type: Size,
  standard_area: Size,
  exclusion_reason: Size? = none,
  compounds: List<CompoundColumns>,
}

pub data CompoundColumns { name: Text, area: Size, known: Size }

pub type HeaderProblem = missing(Text) | repeated(Text) | unknown(Text) | no_compounds

pub fn HeaderProblem.message(self) -> Text {
  match self {
    :missing(heading) => "there's no column \"{heading}\""
    :repeated(heading) => "there's more than one column \"{heading}\""
    :unknown(heading) => "unknown column \"{heading}\": expected vial, type, internal standard, exclusion reason, NAME area or NAME known"
    :no_compounds => "there's no compound: each needs the columns NAME area and NAME known"
  }
}

// Columns with no heading are left for the caller to check.
pub fn find(texts: [Text]) -> Columns {
  headings = texts.map(text => read_heading(text))
  var positions = Map<Text, Size>()
  for at, heading in headings {
    key = heading.key()
    if key.is_empty() { continue }
    if positions.has(key) { fail HeaderProblem.repeated(unicode.trim(texts[at])) }
    positions[key] = at
  }

  vial = position_of(:other("vial"), positions)
  vial_type = position_of(:other("type"), positions)
  standard_area = position_of(:other("internal standard"), positions)
  exclusion_reason = positions.get(Heading.other("exclusion reason").key())
  var compounds = List<CompoundColumns>()
  for _, at in positions {
    if at == vial or at == vial_type or at == standard_area or at == exclusion_reason { continue }
    match headings[at] {
      :area(name) => {
        known = position_of(:known(name), positions)
        compounds.push(CompoundColumns { name, area: at, known })
      }
      :known(name) => _ = position_of(:area(name), positions)
      :other(text) => fail HeaderProblem.unknown(text)
    }
  }

  if compounds.is_empty() { fail HeaderProblem.no_compounds }
  Columns { vial, vial_type, standard_area, exclusion_reason, compounds }
}

// The text in each case has no spaces around it.
type Heading = area(compound: Str) | known(compound: Str) | other(Str)

fn read_heading(text: Str) -> Heading {
  trimmed = unicode.trim(text)
  (rest, last_word) = unicode.split_suffix_where(trimmed, char => not char.is_space())
  name = unicode.trim(rest)
  match unicode.name_key(last_word) {
    "area" if not name.is_empty() => :area(name)
    "known" if not name.is_empty() => :known(name)
    else => :other(trimmed)
  }
}

fn Heading.text(self) -> Text {
  match self {
    :area(name) => "{name} area"
    :known(name) => "{name} known"
    :other(text) => text
  }
}

// Headings with the same key are the same column.
fn Heading.key(self) -> Text { unicode.name_key(@text()) }

fn position_of(heading: Heading, positions: Map<Text, Size>) -> Size {
  positions.get(heading.key()) else fail HeaderProblem.missing(heading.text())
}
