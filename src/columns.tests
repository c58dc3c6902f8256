fn find_in(header: Str) -> Columns { find(header.split(',').map(heading => Text(heading))) }

test "columns may be in any order and any case" {
  expect find_in("b KNOWN, Type,Vitamin A Area ,Internal Standard,vial,B area,vitamin a known,")
    == Columns {
      vial: 4,
      vial_type: 1,
      standard_area: 3,
      compounds: [
        CompoundColumns { name: "Vitamin A", area: 2, known: 6 },
        CompoundColumns { name: "B", area: 5, known: 0 },
      ],
    }
}

test "a column that's missing, repeated or unknown is refused" {
  start = "vial,type,internal standard"
  expect find_in("vial,type,a area,a known") fails :missing("internal standard")
  expect find_in("{start},a area") fails :missing("a known")
  expect find_in("{start},a area,a known,b known") fails :missing("b area")
  expect find_in("{start},a area,a known,A Area") fails :repeated("A Area")
  expect find_in("{start},a area,a known,dilution") fails :unknown("dilution")
  expect find_in("{start},area,known") fails :unknown("area")
  expect find_in(start) fails :no_compounds
}

test "there may be one column of exclusion reasons" {
  others = "vial,type,internal standard,a area,a known"
  expect find_in(others).exclusion_reason is none
  expect find_in(" EXCLUSION Reason ,{others}").exclusion_reason == 0
  expect find_in("exclusion reason,{others},Exclusion Reason") fails :repeated("Exclusion Reason")
  expect find_in("{others},exclusion") fails :unknown("exclusion")
}

const gaps: List<Text> = [" ", "  ", "   ", "\t", "\u{a0}", " \u{a0}", "\u{2003} "]

test "any spaces before area or known are read as one is" {
  name = each("a", "vitamin  C", "é", "peak  area", "known", "type")
  (before_area, before_known) = (each(gaps), each(gaps))
  header = "vial,type,internal standard,{name}{before_known}KNOWN, {name}{before_area}Area "
  expect find_in(header).compounds == [CompoundColumns { name, area: 4, known: 3 }]
}

test "headings that differ only in those spaces are one column twice" {
  heading = "a{each(gaps)}{each("area", "known")}"
  expect find_in("vial,type,internal standard,a area,a known,{heading}") fails :repeated(heading)
}

test "spaces inside a name, or inside any other heading, still count" {
  start = "vial,type,internal standard"
  expect find_in("{start},a  b  area,a b known") fails :missing("a  b known")
  expect find_in("{start},a b area,a b known,a  b area,a  b known").compounds.map(each => each.name)
    == ["a b", "a  b"]
  expect find_in("vial,type,internal  standard,a area,a known") fails :missing("internal standard")
  expect find_in("{start},a area,a known,exclusion  reason") fails :unknown("exclusion  reason")
}
