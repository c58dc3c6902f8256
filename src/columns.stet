// Finds a run file's columns by their headings.
import unicode

// Each number is a column's position.
pub data Columns {
  vial: Size,
  role: Size,
  standard_area: Size,
  exclusion_reason: Size? = none,
  compounds: List<CompoundColumns>,
}

pub data CompoundColumns { name: Text, area: Size, known: Size }

pub type HeaderProblem = missing(Text) | repeated(Text) | unknown(Text) | no_compounds

pub fn HeaderProblem.message(self) -> Text {
  match self {
    :missing(heading) => "there's no column \"{heading}\""
    :repeated(heading) => "there's more than one column \"{heading}\""
    :unknown(heading) => "unknown column \"{heading}\": expected vial, type, internal standard, exclusion reason, NAME area or NAME known"
    :no_compounds => "there's no compound: each needs the columns NAME area and NAME known"
  }
}

// Columns with no heading are left for the caller to check.
pub fn find(headings: [Text]) -> Columns {
  var positions = Map<Text, Size>()
  for at, heading in headings {
    key = key_of(heading)
    if key.is_empty() { continue }
    if positions.has(key) { fail HeaderProblem.repeated(unicode.trim(heading)) }
    positions[key] = at
  }

  vial = position_of("vial", positions)
  role = position_of("type", positions)
  standard_area = position_of("internal standard", positions)
  exclusion_reason = positions.get(key_of("exclusion reason"))
  var compounds = List<CompoundColumns>()
  for key, at in positions {
    if at == vial or at == role or at == standard_area or at == exclusion_reason { continue }
    heading = unicode.trim(headings[at])
    (name, _) = split_last_word(heading)
    if key.ends_with(" area") {
      known = position_of("{name} known", positions)
      compounds.push(CompoundColumns { name, area: at, known })
    } else if key.ends_with(" known") {
      _ = position_of("{name} area", positions)
    } else {
      fail HeaderProblem.unknown(heading)
    }
  }

  if compounds.is_empty() { fail HeaderProblem.no_compounds }
  Columns { vial, role, standard_area, exclusion_reason, compounds }
}

// Headings with the same key are the same column. Any spaces before "area" or "known" count as one.
fn key_of(heading: Str) -> Text {
  (name, word) = split_last_word(heading)
  unicode.name_key(
    if unicode.name_key(word) is "area" | "known" { "{name} {word}" } else { heading }
  )
}

// Neither part has spaces around it.
fn split_last_word(heading: Str) -> (Str, Str) {
  (rest, word) = unicode.split_suffix_where(unicode.trim(heading), char => not char.is_space())
  (unicode.trim(rest), word)
}

fn position_of(heading: Str, positions: Map<Text, Size>) -> Size {
  positions.get(key_of(heading)) else fail HeaderProblem.missing(heading)
}
