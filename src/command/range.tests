// Tests which readings are too low or too high to be given a number.
import server/scenarios
import ./tool { expect_report }

test "a trace between a blank and the lowest calibrant is too low" with scenarios {
  input = """
    vial,type,internal standard,a area,a known
    Blank,calibrant,100,,0
    C1,calibrant,100,100,1
    C2,calibrant,100,1000,10
    Q1,control,100,500,5
    Trace,sample,100,0.1,
    Edge,sample,100,100,
    Q2,control,100,500,5

    """
  stdout = """
    compound,line,vial,type,known,concentration,status,cause
    a,2,Blank,calibrant,0,,left out,known concentration is 0
    a,3,C1,calibrant,1,,used,
    a,4,C2,calibrant,10,,used,
    a,5,Q1,control,5,5,pass,
    a,6,Trace,sample,,,too low,too low for the calibrated range
    a,7,Edge,sample,,1,valid,
    a,8,Q2,control,5,5,pass,

    """
  expect_report("--tolerance 10 --csv", input, stdout, exit_code: 1)
}

test "a peak smaller than every calibrant's is too low, though it reads inside the range"
    with scenarios {
  input = """
    vial,type,internal standard,a area,a known
    C1,calibrant,100,100,1
    C2,calibrant,100,1000,10
    C3,calibrant,100,10000,100
    C4,calibrant,100,104000,1000
    Q1,control,100,10000,100
    S1,sample,100,0.1,
    S2,sample,200,199.99,
    S3,sample,50,50,
    Q2,control,100,10000,100

    """
  stdout = """
    control tolerance: 10%

    a: ratio = 1.04118 * concentration - 1.43829, calibrated from 1 to 1000
    line  vial  type       known  concentration  status   cause
       2  C1    calibrant      1                 used
       3  C2    calibrant     10                 used
       4  C3    calibrant    100                 used
       5  C4    calibrant   1000                 used
       6  Q1    control      100        97.4261  pass
       7  S1    sample                           too low  too low for the calibrated range
       8  S2    sample                           too low  too low for the calibrated range
       9  S3    sample                  2.34185  valid
      10  Q2    control      100        97.4261  pass

    """
  expect_report("--tolerance 10", input, stdout, exit_code: 1)
}

test "a ratio above every used calibrant's is too high, and a control may still pass"
    with scenarios {
  input = """
    vial,type,internal standard,a area,a known,exclusion reason
    C1,calibrant,100,100,1,
    C2,calibrant,100,540,5,
    C3,calibrant,100,900,10,
    C4,calibrant,100,920,10,
    C5,calibrant,100,1000,10,leak
    Q1,control,100,500,5,
    S1,sample,100,910,,
    S2,sample,100,920,,
    S3,sample,100,921,,
    Q2,control,100,922,10,
    S4,sample,100,921,,

    """
  stdout = """
    control tolerance: 10%

    a: ratio = 0.878947 * concentration + 0.436842, calibrated from 1 to 10
    line  vial  type       known  concentration  status    cause
       2  C1    calibrant      1                 used
       3  C2    calibrant      5                 used
       4  C3    calibrant     10                 used
       5  C4    calibrant     10                 used
       6  C5    calibrant     10                 excluded  excluded by the analyst (leak)
       7  Q1    control        5        5.19162  pass
       8  S1    sample                  9.85629  valid
       9  S2    sample                  9.97006  valid
      10  S3    sample                           too high  too high for the calibrated range
      11  Q2    control       10                 pass      too high for the calibrated range
      12  S4    sample                           invalid   too high for the calibrated range; no control after it

    """
  expect_report("--tolerance 10", input, stdout, exit_code: 1)
}

test "a blank or a rejected calibrant doesn't vouch for a small ratio" with scenarios {
  input = """
    vial,type,internal standard,a area,a known
    Blank,calibrant,100,5,0
    C1,calibrant,100,108,1
    C2,calibrant,100,190,2
    C3,calibrant,100,50,4
    C4,calibrant,100,490,5
    C5,calibrant,100,1000,10
    C6,calibrant,100,2020,20
    Q1,control,100,107,1
    S1,sample,100,107,
    S2,sample,100,108,
    Q2,control,100,500,5

    """
  stdout = """
    control tolerance: 10%
    calibrant tolerance: 15%
    weight: 1/x

    a: ratio = 1.00106 * concentration + 0.00794702, calibrated from 1 to 20
    line  vial   type       known  concentration  deviation %  status    cause
       2  Blank  calibrant      0                              left out  known concentration is 0
       3  C1     calibrant      1                         7.1  used
       4  C2     calibrant      2                        -5.5  used
       5  C3     calibrant      4                       -87.7  rejected  outside the calibrant tolerance
       6  C4     calibrant      5                        -2.3  used
       7  C5     calibrant     10                        -0.2  used
       8  C6     calibrant     20                         0.9  used
       9  Q1     control        1                              pass      too low for the calibrated range
      10  S1     sample                                        too low   too low for the calibrated range
      11  S2     sample                  1.07092               valid
      12  Q2     control        5        4.98677               pass

    """
  expect_report("--tolerance 10 --weight 1/x --calibrant-tolerance 15", input, stdout, exit_code: 1)
}

test "a sample at an end of the range is inside it, and isn't rounded past it" with scenarios {
  input = """
    vial,type,internal standard,a area,a known,b area,b known
    C1,calibrant,100,90,1,100,1
    C2,calibrant,100,220,2,,
    C3,calibrant,100,290,3,299.99999,2.9999999
    Q1,control,100,200,2,200,2
    S1,sample,100,90,,299.99999,
    S2,sample,100,100,,299.999,
    S3,sample,100,290,,123.4565,
    S4,sample,100,291,,300,
    Q2,control,100,200,2,200,2

    """
  stdout = """
    compound,line,vial,type,known,concentration,status,cause
    a,2,C1,calibrant,1,,used,
    a,3,C2,calibrant,2,,used,
    a,4,C3,calibrant,3,,used,
    a,5,Q1,control,2,2,pass,
    a,6,S1,sample,,,too low,too low for the calibrated range
    a,7,S2,sample,,1,valid,
    a,8,S3,sample,,2.9,valid,
    a,9,S4,sample,,,too high,too high for the calibrated range
    a,10,Q2,control,2,2,pass,
    b,2,C1,calibrant,1,,used,
    b,3,C2,calibrant,,,left out,no known concentration
    b,4,C3,calibrant,2.9999999,,used,
    b,5,Q1,control,2,2,pass,
    b,6,S1,sample,,2.9999999,valid,
    b,7,S2,sample,,2.99999,valid,
    b,8,S3,sample,,1.23456,valid,
    b,9,S4,sample,,,too high,too high for the calibrated range
    b,10,Q2,control,2,2,pass,

    """
  expect_report("--tolerance 0 --csv", input, stdout, exit_code: 1)
}
