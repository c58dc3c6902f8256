// Tests which causes a vial lists when several things are wrong.
import server/scenarios
import ./tool { expect_report }

test "a vial lists the first fault in its reading, and each control that failed" with scenarios {
  input = """
    vial,type,internal standard,a area,a known,b area,b known
    C1,calibrant,100,900,1,100,1
    C2,calibrant,100,100,10,1000,10
    S1,sample,100,300,,300,
    Q1,control,100,500,5,550,5
    S2,sample,100,,,,
    S3,sample,0,300,,300,
    Q2,control,100,500,5,450,5
    S4,sample,100,300,,300,
    Q3,control,100,500,5,500,
    Q4,control,100,500,5,0,5

    """
  stdout = """
    control tolerance: 10%

    a: no calibration (the calibrants' line doesn't rise)
    line  vial  type       known  concentration  status   cause
       2  C1    calibrant      1                 used
       3  C2    calibrant     10                 used
       4  S1    sample                           invalid  no calibration (the calibrants' line doesn't rise); no control before it; control after it failed (Q1, line 5)
       5  Q1    control        5                 fail     no calibration (the calibrants' line doesn't rise)
       6  S2    sample                           invalid  no calibration (the calibrants' line doesn't rise); control before it failed (Q1, line 5); control after it failed (Q2, line 8)
       7  S3    sample                           invalid  no internal standard peak; control before it failed (Q1, line 5); control after it failed (Q2, line 8)
       8  Q2    control        5                 fail     no calibration (the calibrants' line doesn't rise)
       9  S4    sample                           invalid  no calibration (the calibrants' line doesn't rise); control before it failed (Q2, line 8); control after it failed (Q3, line 10)
      10  Q3    control        5                 fail     no calibration (the calibrants' line doesn't rise)
      11  Q4    control        5                 fail     no calibration (the calibrants' line doesn't rise)

    b: ratio = 1 * concentration + 0, calibrated from 1 to 10
    line  vial  type       known  concentration  status   cause
       2  C1    calibrant      1                 used
       3  C2    calibrant     10                 used
       4  S1    sample                           invalid  no control before it
       5  Q1    control        5            5.5  pass
       6  S2    sample                           too low  no peak
       7  S3    sample                           invalid  no internal standard peak
       8  Q2    control        5            4.5  pass
       9  S4    sample                           invalid  control after it failed (Q3, line 10)
      10  Q3    control                       5  fail     no known concentration
      11  Q4    control        5                 fail     no peak

    """
  expect_report("--tolerance 10", input, stdout, exit_code: 1)
}
