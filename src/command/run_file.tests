// Tests which files the command reads, and which it refuses.
import server/scenarios
import ./tool { expect_refusal, expect_report, quantify, small_run }

test "a spreadsheet's export is read, and its blank rows count as lines" with scenarios {
  lines: List<Text> = [
    "\u{feff},,,,,,",
    "A KNOWN, Type ,Exclusion Reason,Vial,a Area,Internal Standard,",
    "1,Calibrant,,C1,1.0E+02,100,",
    "10,CALIBRANT,,C2,1e3,100,",
    "",
    "5,control,,Q1,500,100,",
    ",,\u{200b},,,,",
    ",sample,, \"Well, north\" ,.3e3,100.,",
    "5,control,,Q2,500,100,",
  ]
  stdout = """
    compound,line,vial,type,known,concentration,status,cause
    a,3,C1,calibrant,1,,used,
    a,4,C2,calibrant,10,,used,
    a,6,Q1,control,5,5,pass,
    a,8,"Well, north",sample,,3,valid,
    a,9,Q2,control,5,5,pass,

    """
  expect_report("--tolerance 10 --csv", lines.join("\r\n") + "\r\n", stdout, exit_code: 0)
}

test "spaces before area or known are no part of a compound's name" with scenarios {
  input = """
    vial,type,internal standard,a  area,a known,vitamin C area,vitamin C   known
    C1,calibrant,100,100,1,200,1
    C2,calibrant,100,1000,10,2000,10
    Q1,control,100,500,5,1000,5
    S1,sample,100,300,,800,
    Q2,control,100,500,5,1000,5

    """
  stdout = """
    control tolerance: 10%

    a: ratio = 1 * concentration + 0, calibrated from 1 to 10
    line  vial  type       known  concentration  status  cause
       2  C1    calibrant      1                 used
       3  C2    calibrant     10                 used
       4  Q1    control        5              5  pass
       5  S1    sample                        3  valid
       6  Q2    control        5              5  pass

    vitamin C: ratio = 2 * concentration + 0, calibrated from 1 to 10
    line  vial  type       known  concentration  status  cause
       2  C1    calibrant      1                 used
       3  C2    calibrant     10                 used
       4  Q1    control        5              5  pass
       5  S1    sample                        4  valid
       6  Q2    control        5              5  pass

    """
  expect_report("--tolerance 10", input, stdout, exit_code: 0)
}

test "one bad cell anywhere refuses the whole file, and is named" with scenarios {
  rows = small_run.lines().map(line => line.split(',').map(cell => Text(cell)))
  for bad in ["n.d.", "-1", "1,5", "1e1000"] {
    for at in 1..rows.size {
      // Any name will do for a vial, so its column is skipped.
      for column in 1..rows[0].size {
        var damaged = copy rows
        damaged[at][column] = "\"{bad}\""
        input = damaged.map(row => row.join(",")).join("\n")
        result = quantify("-t 10 --csv", input)
        expect result.exit_code == 2 and result.stdout == ""
        expect result.stderr.starts_with("quantify: line {at + 1}: {rows[0][column]} is \"{bad}\"")
      }
    }
  }
}

test "ditto marks can't hide a failed control, however the line between them ends" with scenarios {
  input = """
    vial,type,internal standard,a area,a known,exclusion reason
    C1,calibrant,100,100,1,
    C2,calibrant,100,1000,10,
    Q1,control,100,500,5,
    S1,sample,100,300,,
    S2,sample,100,300,,"{each("\r", "\n", "\r\n")}Q2,control,100,900,5,"
    Q3,control,100,500,5,

    """
  message = "line 6: a cell has both a comma and a line break: a quote may be unclosed, and would hide the rows after it"
  expect_refusal("--tolerance 10", input, message)
}

test "a cell with no heading is refused before its row's type is read" with scenarios {
  input = """
    vial,type,internal standard,a area,a known,
    C1,calibrant,100,100,1,
    Q1,qc,100,500,5,rerun

    """
  message = "line 3: \"rerun\" is in a column with no heading"
  expect_refusal("--tolerance 10", input, message)
}

test "a column is refused if only its spaces tell it from another" with scenarios {
  input = """
    vial,type,internal standard,a area,a  area,a known
    C1,calibrant,100,100,100,1

    """
  message = "there's more than one column \"a  area\""
  expect_refusal("--tolerance 10", input, message)
}
