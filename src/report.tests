import ./analysis { analyze }
import ./helpers { number }
import ./run_file

const header = "vial,type,internal standard,a area,a known"

// Reads and analyzes these rows, which have one compound.
fn analyzed(vials: Str, method: Method, headings: Str = header) -> (Compound, Analysis) {
  compound = run_file.parse("{headings}\n{vials}")[0]
  (compound, analyze(compound.injections, number("10"), method))
}

fn table_for(vials: Str, method: Method = Method {}, headings: Str = header) -> Text {
  (compound, analysis) = analyzed(vials, method, headings)
  as_table(compound, analysis)
}

fn csv_for(vials: Str, method: Method = Method {}) -> Text {
  (compound, analysis) = analyzed(vials, method)
  as_csv(compound, analysis)
}

test "every status, and every cause but having no line, is put into words" {
  vials = """
    C1,calibrant,10,10,1
    C2,calibrant,10,190,10
    C3,calibrant,,300,20
    S1,sample,10,50,
    Q1,control,10,90,5
    S2,sample,30,100,
    S3,sample,10,9,
    S4,sample,10,191,
    S5,sample,10,,
    S6,sample,0,50,
    Q2,control,10,200,10
    S7,sample,10,50,
    Q3,control,10,110,5
    Q4,control,10,90,
    S8,sample,10,500,
    B,calibrant,10,5,0
    """
  expect table_for(vials) == """
    a: ratio = 2 * concentration - 1, calibrated from 1 to 10
    line  vial  type       known  concentration  status    cause
       2  C1    calibrant      1                 used
       3  C2    calibrant     10                 used
       4  C3    calibrant     20                 left out  no internal standard peak
       5  S1    sample                           invalid   no control before it
       6  Q1    control        5              5  pass
       7  S2    sample                  2.16667  valid
       8  S3    sample                           too low   too low for the calibrated range
       9  S4    sample                           too high  too high for the calibrated range
      10  S5    sample                           too low   no peak
      11  S6    sample                           invalid   no internal standard peak
      12  Q2    control       10                 pass      too high for the calibrated range
      13  S7    sample                           invalid   control after it failed (Q3, line 14)
      14  Q3    control        5              6  fail      outside the tolerance
      15  Q4    control                       5  fail      no known concentration
      16  S8    sample                           invalid   too high for the calibrated range; control before it failed (Q4, line 15); no control after it
      17  B     calibrant      0                 left out  known concentration is 0

    """

  // The rest need a calibrant tolerance or an exclusion reason.
  spoiled = """
    C1,calibrant,1,1,1,
    C2,calibrant,1,2,2,
    C3,calibrant,1,10,5,
    C4,calibrant,1,10,10,
    Q1,control,1,5,5,leak
    S1,sample,1,3,,
    Q2,control,1,5,5,ran dry
    """
  method = Method { calibrant_tolerance: number("15") }
  expect table_for(spoiled, method, "{header},exclusion reason") == """
    a: ratio = 1 * concentration + 0, calibrated from 1 to 10
    line  vial  type       known  concentration  deviation %  status    cause
       2  C1    calibrant      1                         0.0  used
       3  C2    calibrant      2                         0.0  used
       4  C3    calibrant      5                       100.0  rejected  outside the calibrant tolerance
       5  C4    calibrant     10                         0.0  used
       6  Q1    control        5                              excluded  excluded by the analyst (leak)
       7  S1    sample                                        invalid   control before it was excluded (Q1, line 6); control after it was excluded (Q2, line 8)
       8  Q2    control        5                              excluded  excluded by the analyst (ran dry)

    """
}

test "a compound with no line says why" {
  expect table_for("Q,control,1,1,1") == """
    a: no calibration (fewer than two usable calibrant levels)
    line  vial  type     known  concentration  status  cause
       2  Q     control      1                 fail    no calibration (fewer than two usable calibrant levels)

    """
  expect table_for("C1,calibrant,1,2,1\nC2,calibrant,1,1,2")
    .starts_with("a: no calibration (the calibrants' line doesn't rise)\n")

  method = Method { calibrant_tolerance: number("15") }
  expect table_for("C1,calibrant,1,1,1\nC2,calibrant,1,2,2", method)
    .starts_with("a: no calibration (fewer than three calibrant levels remain)\n")
  expect table_for("C1,calibrant,1,1,1\nC2,calibrant,1,9,2\nC3,calibrant,1,3,3", method)
    .starts_with("a: no calibration (more than a quarter of the calibrants rejected)\n")
}

test "a number at the end of the range isn't rounded past it" {
  vials = "C1,calibrant,1,1,1\nC2,calibrant,1,2,1.9999999\nQ,control,1,2,2"
  expect table_for(vials).lines()[4].words().list()
    == ["4", "Q", "control", "2", "1.9999999", "pass"]
}

test "a name can't add a row or control the terminal" {
  shown = table_for("\"S\n3 \u{1b}[2K\",sample,1,1,")
  expect shown.lines().size == 3 and not shown.contains("\u{1b}")
}

test "a name in the CSV can't run as a formula" {
  expect csv.rows(csv_for("=A1,calibrant,1,1,1"), ',')
    == [["a", "2", "'=A1", "calibrant", "1", "", "used", ""]]
}

test "a negative deviation doesn't put its CSV row in quotes, though a name still does" {
  vials = "C1,calibrant,1,1,1\nC2,calibrant,1,2.4,2\nC3,calibrant,1,1.8,2\n=A1,calibrant,1,1.8,2\nC5,calibrant,1,3,3"
  expect csv_for(vials, Method { calibrant_tolerance: number("20") }) == """
    a,2,C1,calibrant,1,,0.0,used,
    a,3,C2,calibrant,2,,20.0,used,
    a,4,C3,calibrant,2,,-10.0,used,
    "a","5","'=A1","calibrant","2","","-10.0","used",""
    a,6,C5,calibrant,3,,0.0,used,

    """
}
