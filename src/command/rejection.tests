// Tests --calibrant-tolerance, and the deviations that come with it.
import csv
import server/scenarios
import ./tool { expect_report, quantify, small_run }

test "a rejection narrows one compound's range, and the vial is still used for another"
    with scenarios {
  input = """
    vial,type,internal standard,a area,a known,b area,b known
    Blank,calibrant,100,,0,,0
    C1,calibrant,100,300,1,200,1
    C2,calibrant,100,200,2,404,2
    C3,calibrant,100,500,5,980,5
    C4,calibrant,100,1000,10,2020,10
    C5,calibrant,100,2000,20,1600,20
    Q1,control,100,500,5,1000,5
    Low,sample,100,150,,300,
    High,sample,100,1500,,3000,
    Q2,control,100,500,5,1000,5

    """
  stdout = """
    control tolerance: 10%
    calibrant tolerance: 15%
    weight: 1/x

    a: ratio = 1 * concentration + 0, calibrated from 2 to 20
    line  vial   type       known  concentration  deviation %  status    cause
       2  Blank  calibrant      0                              left out  known concentration is 0
       3  C1     calibrant      1                       200.0  rejected  outside the calibrant tolerance
       4  C2     calibrant      2                         0.0  used
       5  C3     calibrant      5                         0.0  used
       6  C4     calibrant     10                         0.0  used
       7  C5     calibrant     20                         0.0  used
       8  Q1     control        5              5               pass
       9  Low    sample                                        too low   too low for the calibrated range
      10  High   sample                       15               valid
      11  Q2     control        5              5               pass

    b: ratio = 2.00439 * concentration - 0.0097561, calibrated from 1 to 10
    line  vial   type       known  concentration  deviation %  status    cause
       2  Blank  calibrant      0                              left out  known concentration is 0
       3  C1     calibrant      1                         0.3  used
       4  C2     calibrant      2                         1.0  used
       5  C3     calibrant      5                        -2.1  used
       6  C4     calibrant     10                         0.8  used
       7  C5     calibrant     20                       -60.1  rejected  outside the calibrant tolerance
       8  Q1     control        5        4.99392               pass
       9  Low    sample                  1.50158               valid
      10  High   sample                                        too high  too high for the calibrated range
      11  Q2     control        5        4.99392               pass

    """
  expect_report(
    "--tolerance 10 --calibrant-tolerance 15.0% --weight 1/x",
    input,
    stdout,
    exit_code: 1,
  )
}

test "a calibrant at the tolerance is used, and of two that tie the earlier is rejected"
    with scenarios {
  input = """
    vial,type,internal standard,a area,a known,b area,b known
    C1,calibrant,1000,1000,1,1000,1
    C2,calibrant,1000,2200,2,2210,2
    C3,calibrant,1000,1800,2,1790,2
    C4,calibrant,1000,3000,3,3000,3

    """
  stdout = """
    control tolerance: 15%
    calibrant tolerance: 10%

    a: ratio = 1 * concentration + 0, calibrated from 1 to 3
    line  vial  type       known  concentration  deviation %  status  cause
       2  C1    calibrant      1                         0.0  used
       3  C2    calibrant      2                        10.0  used
       4  C3    calibrant      2                       -10.0  used
       5  C4    calibrant      3                         0.0  used

    b: ratio = 1 * concentration - 0.07, calibrated from 1 to 3
    line  vial  type       known  concentration  deviation %  status    cause
       2  C1    calibrant      1                         7.0  used
       3  C2    calibrant      2                        14.0  rejected  outside the calibrant tolerance
       4  C3    calibrant      2                        -7.0  used
       5  C4    calibrant      3                         2.3  used

    """
  expect_report("--tolerance 15 --calibrant-tolerance 10", input, stdout, exit_code: 0)
}

test "exactly a quarter may be rejected, and calibrants after the samples count" with scenarios {
  input = """
    vial,type,internal standard,a area,a known
    C1,calibrant,100,100,1
    C2,calibrant,100,200,2
    C3,calibrant,100,250,5
    C4,calibrant,100,9000,10
    Q1,control,100,500,5
    S,sample,100,1000,
    Q2,control,100,500,5
    C5,calibrant,100,100,1
    C6,calibrant,100,200,2
    C7,calibrant,100,500,5
    C8,calibrant,100,1000,10

    """
  stdout = """
    control tolerance: 15%
    calibrant tolerance: 15%
    weight: 1/x^2

    a: ratio = 1 * concentration + 0, calibrated from 1 to 10
    line  vial  type       known  concentration  deviation %  status    cause
       2  C1    calibrant      1                         0.0  used
       3  C2    calibrant      2                         0.0  used
       4  C3    calibrant      5                       -50.0  rejected  outside the calibrant tolerance
       5  C4    calibrant     10                       800.0  rejected  outside the calibrant tolerance
       6  Q1    control        5              5               pass
       7  S     sample                       10               valid
       8  Q2    control        5              5               pass
       9  C5    calibrant      1                         0.0  used
      10  C6    calibrant      2                         0.0  used
      11  C7    calibrant      5                         0.0  used
      12  C8    calibrant     10                         0.0  used

    """
  expect_report(
    "--tolerance 15 --calibrant-tolerance 15 --weight 1/x^2",
    input,
    stdout,
    exit_code: 0,
  )
}

test "too many rejections or too few levels leave no calibration and no deviations" with scenarios {
  input = """
    vial,type,internal standard,a area,a known,b area,b known
    C1,calibrant,100,100,1,100,1
    C2,calibrant,100,200,2,100,1
    C3,calibrant,100,1000,5,1000,5
    C4,calibrant,100,500,10,1000,10
    C5,calibrant,100,2000,20,1000,10
    C6,calibrant,100,5000,50,,
    C7,calibrant,100,10000,100,,
    C8,calibrant,,20000,200,,
    Q1,control,100,500,5,500,5
    S,sample,100,300,,300,
    Q2,control,100,500,5,500,5

    """
  stdout = """
    control tolerance: 15%
    calibrant tolerance: 15%
    weight: 1/x^2

    a: no calibration (more than a quarter of the calibrants rejected)
    line  vial  type       known  concentration  deviation %  status    cause
       2  C1    calibrant      1                              used
       3  C2    calibrant      2                              used
       4  C3    calibrant      5                              rejected  outside the calibrant tolerance
       5  C4    calibrant     10                              rejected  outside the calibrant tolerance
       6  C5    calibrant     20                              used
       7  C6    calibrant     50                              used
       8  C7    calibrant    100                              used
       9  C8    calibrant    200                              left out  no internal standard peak
      10  Q1    control        5                              fail      no calibration (more than a quarter of the calibrants rejected)
      11  S     sample                                        invalid   no calibration (more than a quarter of the calibrants rejected); control before it failed (Q1, line 10); control after it failed (Q2, line 12)
      12  Q2    control        5                              fail      no calibration (more than a quarter of the calibrants rejected)

    b: no calibration (fewer than three calibrant levels remain)
    line  vial  type       known  concentration  deviation %  status    cause
       2  C1    calibrant      1                              used
       3  C2    calibrant      1                              used
       4  C3    calibrant      5                              rejected  outside the calibrant tolerance
       5  C4    calibrant     10                              used
       6  C5    calibrant     10                              used
       7  C6    calibrant                                     left out  no known concentration
       8  C7    calibrant                                     left out  no known concentration
       9  C8    calibrant                                     left out  no internal standard peak
      10  Q1    control        5                              fail      no calibration (fewer than three calibrant levels remain)
      11  S     sample                                        invalid   no calibration (fewer than three calibrant levels remain); control before it failed (Q1, line 10); control after it failed (Q2, line 12)
      12  Q2    control        5                              fail      no calibration (fewer than three calibrant levels remain)

    """
  expect_report(
    "--tolerance 15 --calibrant-tolerance 15 --weight 1/x^2",
    input,
    stdout,
    exit_code: 1,
  )
}

test "--csv has the deviations, and doesn't state the calibrant tolerance" with scenarios {
  input = """
    vial,type,internal standard,a area,a known
    C1,calibrant,100,100,1
    C2,calibrant,100,200,2
    C3,calibrant,100,1000,5
    C4,calibrant,100,1000,10
    Q1,control,100,500,5
    S,sample,100,100,
    Q2,control,100,500,5

    """
  stdout = """
    compound,line,vial,type,known,concentration,deviation %,status,cause
    a,2,C1,calibrant,1,,0.0,used,
    a,3,C2,calibrant,2,,0.0,used,
    a,4,C3,calibrant,5,,100.0,rejected,outside the calibrant tolerance
    a,5,C4,calibrant,10,,0.0,used,
    a,6,Q1,control,5,5,,pass,
    a,7,S,sample,,1,,valid,
    a,8,Q2,control,5,5,,pass,

    """
  expect_report("--tolerance 15 --calibrant-tolerance 15 --csv", input, stdout, exit_code: 0)
}

test "in CSV, a negative deviation gets no ', however long it is and whatever is beside it"
    with scenarios {
  // C2's known concentration is so small that it reads 10^22 percent under it.
  input = """
    vial,type,internal standard,a area,a known
    C1,calibrant,1,3,1
    {each("C2", "-C2", "C2;=1")},calibrant,1,1,1e-20
    C3,calibrant,1,4,2
    C4,calibrant,1,5,3
    """
  rows = csv.rows(quantify("-t 5 --calibrant-tolerance 50 --csv", input).stdout, ',')
  expect rows[2][6..8] == ["-10000000000000000000100.0", "rejected"]
}

test "in CSV, a row with a negative deviation is in quotes only if a name needs them"
    with scenarios {
  input = """
    vial,type,internal standard,a area,a known
    C1,calibrant,100,100,1
    C2,calibrant,100,260,2
    C3,calibrant,100,180,2
    =C4,calibrant,100,180,2
    "C5, rerun",calibrant,100,180,2
    C6,calibrant,100,300,3
    "Q1, low",control,100,200,2
    -S1,sample,100,250,
    Q2,control,100,200,2

    """
  stdout = """
    compound,line,vial,type,known,concentration,deviation %,status,cause
    a,2,C1,calibrant,1,,0.0,used,
    a,3,C2,calibrant,2,,30.0,used,
    a,4,C3,calibrant,2,,-10.0,used,
    "a","5","'=C4","calibrant","2","","-10.0","used",""
    "a","6","C5, rerun","calibrant","2","","-10.0","used",""
    a,7,C6,calibrant,3,,0.0,used,
    a,8,"Q1, low",control,2,2,,pass,
    "a","9","'-S1","sample","","2.5","","valid",""
    a,10,Q2,control,2,2,,pass,

    """
  expect_report("--tolerance 10 --calibrant-tolerance 30 --csv", input, stdout, exit_code: 0)
}

test "of two calibrant tolerances, the last is stated and judges the calibrants" with scenarios {
  input = "{small_run}C3,calibrant,100,20,2,40,2\nC4,calibrant,100,60,5,100,5\n"
  strict = quantify("-t 50 --calibrant-tolerance 90 --calibrant-tolerance 75e-1%", input)
  expect strict.stdout.starts_with("control tolerance: 50%\ncalibrant tolerance: 7.5%\n\na: ")
  expect strict.stdout.count("rejected") == 1
  lenient = quantify("-t 50 --calibrant-tolerance 5 --calibrant-tolerance 90", input)
  expect lenient.stdout.starts_with("control tolerance: 50%\ncalibrant tolerance: 90%\n\na: ")
  expect lenient.stdout.count("rejected") == 0
}

test "a calibrant tolerance has to be a percentage" with scenarios {
  bad = each("x", "-5", "5%%", "1,5", "")
  result = quantify("-t 15 --calibrant-tolerance={bad}", small_run)
  expect result.exit_code == 2 and result.stdout == ""
  expect result.stderr.contains("--calibrant-tolerance")
}
