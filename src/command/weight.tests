// Tests --weight.
import server/scenarios
import ./tool { expect_report, quantify, small_run }

test "a weight is stated, and fits the line to the low calibrants too" with scenarios {
  input = """
    vial,type,internal standard,a area,a known
    C1,calibrant,100,100,1
    C2,calibrant,100,1000,10
    C3,calibrant,100,10400,100
    C4,calibrant,100,96000,1000
    Q1,control,100,300,3
    S,sample,100,200,
    Q2,control,100,50000,500

    """
  stdout = """
    control tolerance: 15%
    weight: 1/x^2

    a: ratio = 0.999857 * concentration + 0.000513171, calibrated from 1 to 1000
    line  vial  type       known  concentration  status  cause
       2  C1    calibrant      1                 used
       3  C2    calibrant     10                 used
       4  C3    calibrant    100                 used
       5  C4    calibrant   1000                 used
       6  Q1    control        3        2.99991  pass
       7  S     sample                  1.99977  valid
       8  Q2    control      500        500.071  pass

    """
  expect_report("--tolerance 15 --weight 1/x^2", input, stdout, exit_code: 0)
}

test "of two weights the last counts, and --csv doesn't state it" with scenarios {
  input = """
    vial,type,internal standard,a area,a known
    C1,calibrant,100,100,1
    C2,calibrant,100,300,2
    C3,calibrant,100,400,4
    Q1,control,100,230,2
    S,sample,100,300,
    Q2,control,100,230,2

    """
  stdout = """
    compound,line,vial,type,known,concentration,status,cause
    a,2,C1,calibrant,1,,used,
    a,3,C2,calibrant,2,,used,
    a,4,C3,calibrant,4,,used,
    a,5,Q1,control,2,1.99286,pass,
    a,6,S,sample,,2.64286,valid,
    a,7,Q2,control,2,1.99286,pass,

    """
  expect_report("--tolerance 15 --weight none --weight 1/x --csv", input, stdout, exit_code: 0)
}

test "a weight of none changes nothing" with scenarios {
  expect quantify("-t 5 --weight 1/x --weight none", small_run) == quantify("-t 5", small_run)
}

test "a weight has to be spelled exactly" with scenarios {
  bad = each("1/y", "1/X", "1/x2", "1/x^3", "None", "equal", "inverse", "1", "")
  result = quantify("-t 15 --weight={bad}", small_run)
  expect result.exit_code == 2 and result.stdout == "" and result.stderr.contains("--weight")
}
