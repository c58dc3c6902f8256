// Tests blanks, and the other calibrants that are left out.
import server/scenarios
import ./tool { expect_report }

test "a blank with a peak doesn't move the line" with scenarios {
  input = """
    vial,type,internal standard,a area,a known
    Blank,calibrant,100,90,0.0
    C1,calibrant,100,100,1
    C2,calibrant,100,1000,10
    Q1,control,100,500,5
    S,sample,100,300,
    Q2,control,100,500,5

    """
  stdout = """
    compound,line,vial,type,known,concentration,status,cause
    a,2,Blank,calibrant,0,,left out,known concentration is 0
    a,3,C1,calibrant,1,,used,
    a,4,C2,calibrant,10,,used,
    a,5,Q1,control,5,5,pass,
    a,6,S,sample,,3,valid,
    a,7,Q2,control,5,5,pass,

    """
  expect_report("--tolerance 10 --csv", input, stdout, exit_code: 0)
}

test "a blank and one other calibrant make no line" with scenarios {
  input = """
    vial,type,internal standard,a area,a known
    Blank,calibrant,100,,0
    C1,calibrant,100,1000,10
    Q1,control,100,500,5

    """
  stdout = """
    compound,line,vial,type,known,concentration,status,cause
    a,2,Blank,calibrant,0,,left out,known concentration is 0
    a,3,C1,calibrant,10,,used,
    a,4,Q1,control,5,,fail,no calibration (fewer than two usable calibrant levels)

    """
  expect_report("--tolerance 10 --csv", input, stdout, exit_code: 0)
}

test "a vial that's a blank for one compound is used for another" with scenarios {
  input = """
    vial,type,internal standard,a area,a known,b area,b known
    C1,calibrant,100,100,1,,0
    C2,calibrant,100,500,5,200,1
    C3,calibrant,100,1000,10,800,4
    Q1,control,100,500,5,400,2
    S,sample,100,300,,100,
    Q2,control,100,520,5,410,2

    """
  stdout = """
    control tolerance: 7.5%

    a: ratio = 1 * concentration + 0, calibrated from 1 to 10
    line  vial  type       known  concentration  status  cause
       2  C1    calibrant      1                 used
       3  C2    calibrant      5                 used
       4  C3    calibrant     10                 used
       5  Q1    control        5              5  pass
       6  S     sample                        3  valid
       7  Q2    control        5            5.2  pass

    b: ratio = 2 * concentration + 0, calibrated from 1 to 4
    line  vial  type       known  concentration  status    cause
       2  C1    calibrant      0                 left out  known concentration is 0
       3  C2    calibrant      1                 used
       4  C3    calibrant      4                 used
       5  Q1    control        2              2  pass
       6  S     sample                           too low   too low for the calibrated range
       7  Q2    control        2           2.05  pass

    """
  expect_report("--tolerance 7.50%", input, stdout, exit_code: 1)
}

test "a calibrant lists its first cause, and a control may pass far outside the range"
    with scenarios {
  input = """
    vial,type,internal standard,a area,a known
    B1,calibrant,,,0
    B2,calibrant,100,0,0e3
    C0,calibrant,100,,0.5
    C1,calibrant,100,100,1
    C2,calibrant,100,1000,10
    Q1,control,100,50,0.5
    S,sample,100,200,
    Q2,control,100,500000,5000

    """
  stdout = """
    compound,line,vial,type,known,concentration,status,cause
    a,2,B1,calibrant,0,,left out,no internal standard peak
    a,3,B2,calibrant,0,,left out,known concentration is 0
    a,4,C0,calibrant,0.5,,left out,no peak
    a,5,C1,calibrant,1,,used,
    a,6,C2,calibrant,10,,used,
    a,7,Q1,control,0.5,,pass,too low for the calibrated range
    a,8,S,sample,,2,valid,
    a,9,Q2,control,5000,,pass,too high for the calibrated range

    """
  expect_report("--tolerance 10 --csv", input, stdout, exit_code: 0)
}
