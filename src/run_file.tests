import tasks

const header = "vial,type,internal standard,a area,a known"
const hidden_rows = "a cell has both a comma and a line break: a quote may be unclosed, and would hide the rows after it"

fn describe(injection: Injection) -> Text {
  role = match injection.role {
    :calibrant(known) => "calibrant of {known.map(each => numbers.text(each)) else "?"}"
    :control(known) => "control of {known.map(each => numbers.text(each)) else "?"}"
    :sample => "sample"
    :excluded(exclusion) => "excluded {exclusion.vial_type.name} ({exclusion.reason})"
  }

  areas = "{numbers.text(injection.area)}/{numbers.text(injection.standard_area)}"
  "{injection.line_number} {injection.vial} {role} {areas}"
}

fn refusal(contents: [u8]) -> Text {
  _ = parse(contents) catch e { return e.message }
  "accepted"
}

test "each compound gets its own cells from every row" {
  compounds =
    parse("{header},b known,b area\nC1,calibrant,10,1,2,3,4\nQC,control,20,5,6,,7\nS,sample,,8,,,")
  expect compounds.map(each => each.name) == ["a", "b"]
  expect compounds[0].injections.map(describe)
    == ["2 C1 calibrant of 2 1/10", "3 QC control of 6 5/20", "4 S sample 8/0"]
  expect compounds[1].injections.map(describe)
    == ["2 C1 calibrant of 3 4/10", "3 QC control of ? 7/20", "4 S sample 0/0"]
}

test "a spreadsheet's export is read" {
  compounds = parse("\u{feff}{header},\r\n\r\n,,,,,\r\n\"Well, north\", Sample ,1.5E+03, 30 ,,\r\n")
  expect compounds[0].injections.map(describe) == ["4 Well, north sample 30/1500"]
}

test "a blank row is ignored, wherever it is and however many cells it has" {
  blank = each("", "  ", ",,", ",,,,", ", ,,,,,,\t", "\u{a0}")
  compounds = parse("{blank}\n{header}\n{blank}\nS,sample,2,1,\n{blank}")
  expect compounds[0].injections.map(describe) == ["4 S sample 1/2"]
}

test "empty columns are ignored, even if their headings are spaces" {
  expect parse("{header}, , \nS,sample,2,1,, ,")[0].injections.map(describe) == ["2 S sample 1/2"]
}

test "a file with nothing to read is refused" {
  expect refusal(each("\n", "", ",,\n \n")) == "the file is empty"
  expect refusal([0xff]) == "the file isn't UTF-8 text"
  expect refusal(header) == "the file has no vials"
  expect refusal("{header},a area") == "there's more than one column \"a area\""
  expect refusal("vial;type\n") == "there's no column \"vial\""
}

test "a row that can't be understood is refused, with its line" {
  not_a_number = "expected a number that's 0 or more, or an empty cell"
  expect refusal("{header}\nS,sample,1,1,\nQ,qc,1,1,1")
    == "line 3: type is \"qc\": expected calibrant, control or sample"
  expect refusal("{header}\nS,sample,n.d.,1,")
    == "line 2: internal standard is \"n.d.\": {not_a_number}"
  expect refusal("{header}\nS,sample,1,-1,") == "line 2: a area is \"-1\": {not_a_number}"
  expect refusal("{header}\nQ,control,1,1,x") == "line 2: a known is \"x\": {not_a_number}"
  expect refusal("{header}\nS,sample,1,1,5")
    == "line 2: a known is \"5\": expected nothing for a sample"
  expect refusal("{header}\nQ,control,1,1,0")
    == "line 2: a known is \"0\": expected more than 0, since the tolerance is a percentage of it"
  expect refusal("{header},\nS,sample,1,1,,5") == "line 2: \"5\" is in a column with no heading"
  expect refusal("{header}\n{each("S", "S,sample,1,1", "S,sample,1,1,,")}")
    == "line 2: a row has a different number of cells than the header"
  expect refusal("{header}\n\"S").starts_with("line 2: ")
}

test "a damaged file is read or refused, with no panic or hang" (position: u16, new_byte: u8?) {
  var input = copy "{header}\n\"C,1\",calibrant,1e3,2.5,1\nQ,control,9,8,7\nS,sample,,1,\n".bytes
  at = Int(position) % input.size
  if new_byte is some(byte) { input[at] = byte } else { input.truncate(at) }
  _ = tasks.isolated(
    limits: tasks.Limits { cpu: :total(1s), memory: 1 << 28 },
    () => refusal(input),
  )
}

test "ditto marks can't hide the control between them" {
  vials = """
    Tea,sample,100,30,
    ",sample,100,31,
    QC,control,100,90,5
    ",sample,100,30,
    """
  expect refusal("{header}\n{vials}") == "line 3: {hidden_rows}"
}

// The proofs start from the vials that were read, so they can't see one that's lost on the way.
test "wherever two stray quotes land and however lines end, the file is refused or has every vial" {
  lines: List<Text> = each(
    [header, "S,sample,2,1,", "Q, control ,2,1,1", " S ,sample,2,1,"],
    [
      "type,a area,a known,internal standard,vial",
      "sample,1,,2,S",
      "control,1,1,2,Q",
      "sample,1,,2, S ",
    ],
  )
  var file = copy lines[0]
  for line in lines[1..] { file.add(each("\n", "\r\n", "\r") + line) }
  for first in 0..=file.size {
    for second in first..=file.size {
      compounds = parse("{file[..first]}\"{file[first..second]}\"{file[second..]}") catch _ {
        continue
      }

      expect compounds[0].injections.map(each => each.line_number) == [2, 3, 4]
    }
  }
}

test "a name may have a line break or a comma" {
  compounds = parse("{header}\n\"Well\nnorth\",sample,2,1,\n\"Well, south\",sample,2,1,")
  expect compounds[0].injections.map(describe)
    == ["2 Well\nnorth sample 1/2", "4 Well, south sample 1/2"]
}

test "any cell that has both a comma and a line break is refused, even if it's properly quoted" {
  line_break = each("\n", "\r\n", "\r")
  cell = each("\"cracked, leaked{line_break}rerun\"", " \"{line_break},\" ")
  expect refusal("{header},exclusion reason\nS,sample,2,1,,{cell}") == "line 2: {hidden_rows}"
  expect refusal("{header}\n{cell},sample,2,1,") == "line 2: {hidden_rows}"
  expect refusal("{header},{cell}\nS,sample,2,1,,") == "line 1: {hidden_rows}"
  expect refusal("{header},exclusion reason\n\"S,1\",sample,2,1,,\"a{line_break}b\"") == "accepted"
}

test "spaces around a cell are ignored, even if it's in quotes" {
  (before, after) = (each("", " ", "\t"), each("", "  "))
  rows = [
    ["vial", "type", "internal standard", "a area", "a known"],
    ["Well,  north", "control", "2", "1", "5"],
  ]
  lines = rows.map(row => row.map(cell => "{before}\"{cell}\"{after}").join(","))
  compounds = parse(each("", "\u{feff}") + lines.join(each("\n", "\r\n")))
  expect compounds[0].injections.map(describe) == ["2 Well,  north control of 5 1/2"]
}

test "any text is a reason to exclude a vial, for every compound, and spaces aren't" {
  reason = each("cracked  cap", "no", "0", "-")
  vials = "S,sample,2,1,,\u{a0}{reason}\t,1,\nT,sample,2,1,, \u{a0},1,"
  compounds = parse("{header},exclusion reason,b area,b known\n{vials}")
  expect compounds[each(0, 1)].injections.map(describe)
    == ["2 S excluded sample ({reason}) 1/2", "3 T sample 1/2"]
}

// The characters other than spaces that README.md lists, as the first and last of each range.
const unseen: List<(Int, Int)> = [
  (0xad, 0xad),
  (0x200b, 0x200f),
  (0x202a, 0x202e),
  (0x2060, 0x206f),
  (0xfeff, 0xfeff),
]

test "a reason is empty exactly when none of it can be seen, and is otherwise kept whole" {
  (before, after) = each(("", ""), ("\u{200b} ", "\u{a0}\u{feff}"))
  for code in 0..0x1_0100 {
    char = Char.of(u32(code)) else continue
    reason = "{before}{char}{after}"
    row = "S,sample,2,1,,\"{reason.replace("\"", "\"\"")}\""
    is_empty = char.is_space() or unseen.any(((first, last)) => first <= code <= last)
    expect parse("{header},exclusion reason\n{row}")[0].injections.map(describe)
      == [if is_empty { "2 S sample 1/2" } else { "2 S excluded sample ({reason}) 1/2" }]
  }
}

test "a row with nothing but an empty reason is blank, but no other cell is read that way" {
  start = "{header},exclusion reason\nS,sample,2,1,,\n"
  expect parse("{start},,,,,\u{200b}")[0].injections.map(describe) == ["2 S sample 1/2"]
  expect refusal(start + each(",,,,,leak", "\u{200b},,,,,")).starts_with("line 3: type is ")
  expect refusal("{start}T,sample,2,\u{200b},,").starts_with("line 3: a area is ")
}

test "an excluded vial's cells are checked as any others are" {
  row = each(
    "Q,qc,1,1,1",
    "S,sample,n.d.,1,",
    "S,sample,1,-1,",
    "C,calibrant,1,1,x",
    "S,sample,1,1,5",
    "Q,control,1,1,0",
  )
  message = refusal("{header},exclusion reason\n{row},leak")
  expect message.starts_with("line 2: ") and message == refusal("{header}\n{row}")
}

test "ditto marks for a reason can't hide the control between them" {
  vials = "S,sample,1,1,,leak\nT,sample,1,1,,\"\nQ,control,1,9,5,\nU,sample,1,1,,\""
  expect refusal("{header},exclusion reason\n{vials}") == "line 3: {hidden_rows}"
}
