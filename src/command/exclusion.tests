// Tests excluded samples, calibrants and controls, and then the reasons themselves.
import server/scenarios
import ./tool { expect_refusal, expect_report, quantify }

test "an excluded sample is withheld, and its reason is its only cause" with scenarios {
  input = """
    vial,type,internal standard,a area,a known,exclusion reason
    Cal 1,calibrant,100,200,1,
    Cal 2,calibrant,100,2000,10,
    QC 1,control,100,1000,5,
    S1,sample,100,600,, cracked cap 
    S2,sample,100,850,,
    QC 2,control,100,1040,5,
    S3,sample,,9000,,ran dry

    """
  stdout = """
    control tolerance: 10%

    a: ratio = 2 * concentration + 0, calibrated from 1 to 10
    line  vial   type       known  concentration  status    cause
       2  Cal 1  calibrant      1                 used
       3  Cal 2  calibrant     10                 used
       4  QC 1   control        5              5  pass
       5  S1     sample                           excluded  excluded by the analyst (cracked cap)
       6  S2     sample                     4.25  valid
       7  QC 2   control        5            5.2  pass
       8  S3     sample                           excluded  excluded by the analyst (ran dry)

    """
  expect_report("--tolerance 10", input, stdout, exit_code: 1)
}

test "a file whose vials are all excluded is reported, and only a sample makes it exit with 1"
    with scenarios {
  (vial_type, exit_code) = each(("calibrant", 0), ("control", 0), ("sample", 1))
  input = "exclusion reason,vial,type,internal standard,a area,a known\nleak,V,{vial_type},,,"
  stdout = """
    compound,line,vial,type,known,concentration,status,cause
    a,2,V,{vial_type},,,excluded,excluded by the analyst (leak)

    """
  expect_report("-t 10 --csv", input, stdout, exit_code: exit_code)
}

test "an excluded calibrant has no part in any compound's line or range" with scenarios {
  input = """
    vial,Exclusion Reason,type,internal standard,a area,a known,b area,b known
    Cal 1,,calibrant,100,100,1,300,1
    Cal 2,,calibrant,100,1000,10,3000,10
    Cal 3,wrong vial,calibrant,100,7000,100,21000,100
    QC 1,,control,100,500,5,1500,5
    S1,,sample,100,4000,,1200,
    QC 2,,control,100,510,5,1470,5

    """
  stdout = """
    compound,line,vial,type,known,concentration,status,cause
    a,2,Cal 1,calibrant,1,,used,
    a,3,Cal 2,calibrant,10,,used,
    a,4,Cal 3,calibrant,100,,excluded,excluded by the analyst (wrong vial)
    a,5,QC 1,control,5,5,pass,
    a,6,S1,sample,,,too high,too high for the calibrated range
    a,7,QC 2,control,5,5.1,pass,
    b,2,Cal 1,calibrant,1,,used,
    b,3,Cal 2,calibrant,10,,used,
    b,4,Cal 3,calibrant,100,,excluded,excluded by the analyst (wrong vial)
    b,5,QC 1,control,5,5,pass,
    b,6,S1,sample,,4,valid,
    b,7,QC 2,control,5,4.9,pass,

    """
  expect_report("--tolerance 10 --csv", input, stdout, exit_code: 1)
}

test "an excluded calibrant has no deviation, and doesn't count toward the quarter" with scenarios {
  input = """
    vial,type,internal standard,a area,a known,exclusion reason
    Cal 1,calibrant,100,100,1,
    Cal 2,calibrant,100,900,2,spiked twice
    Cal 3,calibrant,100,500,5,
    Cal 4,calibrant,100,1500,10,
    Cal 5,calibrant,100,2000,20,cracked cap
    Cal 6,calibrant,100,5000,50,
    QC 1,control,100,1000,10,
    S1,sample,100,3000,,
    QC 2,control,100,1050,10,

    """
  stdout = """
    control tolerance: 15%
    calibrant tolerance: 15%
    weight: 1/x

    a: ratio = 1 * concentration + 0, calibrated from 1 to 50
    line  vial   type       known  concentration  deviation %  status    cause
       2  Cal 1  calibrant      1                         0.0  used
       3  Cal 2  calibrant      2                              excluded  excluded by the analyst (spiked twice)
       4  Cal 3  calibrant      5                         0.0  used
       5  Cal 4  calibrant     10                        50.0  rejected  outside the calibrant tolerance
       6  Cal 5  calibrant     20                              excluded  excluded by the analyst (cracked cap)
       7  Cal 6  calibrant     50                         0.0  used
       8  QC 1   control       10             10               pass
       9  S1     sample                       30               valid
      10  QC 2   control       10           10.5               pass

    """
  expect_report("--tolerance 15 --weight 1/x --calibrant-tolerance 15", input, stdout, exit_code: 0)
}

test "an excluded calibrant doesn't count toward the concentrations" with scenarios {
  input = """
    vial,type,internal standard,a area,a known,exclusion reason
    Blank,calibrant,100,40,0,dirty solvent
    Cal 1,calibrant,100,100,1,
    Cal 2,calibrant,100,1000,10,evaporated
    QC 1,control,100,500,5,
    S1,sample,100,300,,
    QC 2,control,100,500,5,

    """
  stdout = """
    control tolerance: 10%

    a: no calibration (fewer than two usable calibrant levels)
    line  vial   type       known  concentration  status    cause
       2  Blank  calibrant      0                 excluded  excluded by the analyst (dirty solvent)
       3  Cal 1  calibrant      1                 used
       4  Cal 2  calibrant     10                 excluded  excluded by the analyst (evaporated)
       5  QC 1   control        5                 fail      no calibration (fewer than two usable calibrant levels)
       6  S1     sample                           invalid   no calibration (fewer than two usable calibrant levels); control before it failed (QC 1, line 5); control after it failed (QC 2, line 7)
       7  QC 2   control        5                 fail      no calibration (fewer than two usable calibrant levels)

    """
  expect_report("--tolerance 10", input, stdout, exit_code: 1)
}

test "excluding a failed control doesn't release the samples beside it" with scenarios {
  input = """
    vial,type,internal standard,a area,a known,exclusion reason
    C1,calibrant,100,100,1,
    C2,calibrant,100,1000,10,
    Q1,control,100,500,5,
    S1,sample,100,300,,
    Q2,control,100,900,5,cracked cap
    S2,sample,100,400,,
    Q3,control,100,500,5,
    S3,sample,100,600,,
    Q4,control,100,510,5,

    """
  stdout = """
    control tolerance: 10%

    a: ratio = 1 * concentration + 0, calibrated from 1 to 10
    line  vial  type       known  concentration  status    cause
       2  C1    calibrant      1                 used
       3  C2    calibrant     10                 used
       4  Q1    control        5              5  pass
       5  S1    sample                           invalid   control after it was excluded (Q2, line 6)
       6  Q2    control        5                 excluded  excluded by the analyst (cracked cap)
       7  S2    sample                           invalid   control before it was excluded (Q2, line 6)
       8  Q3    control        5              5  pass
       9  S3    sample                        6  valid
      10  Q4    control        5            5.1  pass

    """
  expect_report("--tolerance 10", input, stdout, exit_code: 1)
}

test "an excluded control withholds the samples beside it, whatever the next control does"
    with scenarios {
  // Q2 would fail, and Q4 and Q7 would pass.
  input = """
    vial,type,internal standard,a area,a known,exclusion reason
    C1,calibrant,100,100,1,
    C2,calibrant,100,1000,10,
    Q1,control,100,500,5,
    S1,sample,100,300,,
    Q2,control,100,900,5,wrong vial
    Q3,control,100,500,5,
    S2,sample,100,300,,
    Q4,control,100,500,5,cracked cap
    Q5,control,100,900,5,
    Q6,control,100,500,5,
    S3,sample,100,300,,
    Q7,control,100,500,5,leak

    """
  stdout = """
    compound,line,vial,type,known,concentration,status,cause
    a,2,C1,calibrant,1,,used,
    a,3,C2,calibrant,10,,used,
    a,4,Q1,control,5,5,pass,
    a,5,S1,sample,,,invalid,"control after it was excluded (Q2, line 6)"
    a,6,Q2,control,5,,excluded,excluded by the analyst (wrong vial)
    a,7,Q3,control,5,5,pass,
    a,8,S2,sample,,,invalid,"control after it was excluded (Q4, line 9)"
    a,9,Q4,control,5,,excluded,excluded by the analyst (cracked cap)
    a,10,Q5,control,5,9,fail,outside the tolerance
    a,11,Q6,control,5,5,pass,
    a,12,S3,sample,,,invalid,"control after it was excluded (Q7, line 13)"
    a,13,Q7,control,5,,excluded,excluded by the analyst (leak)

    """
  expect_report("-t 10 --csv", input, stdout, exit_code: 1)
}

test "an excluded control never passes, for any compound, and only the nearest counts"
    with scenarios {
  input = """
    vial,type,internal standard,a area,a known,b area,b known,exclusion reason
    C1,calibrant,100,100,1,200,1,
    C2,calibrant,100,1000,10,2000,10,
    Q0,control,100,500,5,1000,5,wrong vial
    Q1,control,100,500,5,1000,5,
    S1,sample,100,300,,600,,
    S2,sample,100,300,,600,,spilled
    Q2,control,100,500,5,1500,5,
    S3,sample,100,2000,,800,,
    Q3,control,100,500,5,1000,5,leak
    S4,sample,100,400,,800,,

    """
  stdout = """
    compound,line,vial,type,known,concentration,status,cause
    a,2,C1,calibrant,1,,used,
    a,3,C2,calibrant,10,,used,
    a,4,Q0,control,5,,excluded,excluded by the analyst (wrong vial)
    a,5,Q1,control,5,5,pass,
    a,6,S1,sample,,3,valid,
    a,7,S2,sample,,,excluded,excluded by the analyst (spilled)
    a,8,Q2,control,5,5,pass,
    "a","9","S3","sample","","","invalid","too high for the calibrated range; control after it was excluded (Q3, line 10)"
    a,10,Q3,control,5,,excluded,excluded by the analyst (leak)
    "a","11","S4","sample","","","invalid","control before it was excluded (Q3, line 10); no control after it"
    b,2,C1,calibrant,1,,used,
    b,3,C2,calibrant,10,,used,
    b,4,Q0,control,5,,excluded,excluded by the analyst (wrong vial)
    b,5,Q1,control,5,5,pass,
    b,6,S1,sample,,,invalid,"control after it failed (Q2, line 8)"
    b,7,S2,sample,,,excluded,excluded by the analyst (spilled)
    b,8,Q2,control,5,7.5,fail,outside the tolerance
    "b","9","S3","sample","","","invalid","control before it failed (Q2, line 8); control after it was excluded (Q3, line 10)"
    b,10,Q3,control,5,,excluded,excluded by the analyst (leak)
    "b","11","S4","sample","","","invalid","control before it was excluded (Q3, line 10); no control after it"

    """
  expect_report("--tolerance 10 --csv", input, stdout, exit_code: 1)
}

test "a reason of spaces excludes nothing, and only an option's last value is read" with scenarios {
  input = """
    vial,type,internal standard,a area,a known,exclusion reason
    Cal 1,calibrant,100,100,1,
    Cal 2,calibrant,100,1000,10,  
    QC 1,control,100,500,5,
    S1,sample,100,300,, 
    QC 2,control,100,500,5,

    """
  stdout = """
    control tolerance: 10%
    weight: 1/x

    a: ratio = 1 * concentration + 0, calibrated from 1 to 10
    line  vial   type       known  concentration  status  cause
       2  Cal 1  calibrant      1                 used
       3  Cal 2  calibrant     10                 used
       4  QC 1   control        5              5  pass
       5  S1     sample                        3  valid
       6  QC 2   control        5              5  pass

    """
  expect_report("--tolerance 10 --weight 1/y --weight 1/x", input, stdout, exit_code: 0)
}

test "a reason that can't be seen excludes nothing" with scenarios {
  input = """
    vial,type,internal standard,a area,a known,exclusion reason
    C1,calibrant,100,100,1,\u{feff}
    C2,calibrant,100,1000,10,
    Q1,control,100,500,5,
    S1,sample,100,300,,\u{200b}
    Q2,control,100,500,5,\u{200e} \u{ad}\u{2060}

    """
  stdout = """
    control tolerance: 10%

    a: ratio = 1 * concentration + 0, calibrated from 1 to 10
    line  vial  type       known  concentration  status  cause
       2  C1    calibrant      1                 used
       3  C2    calibrant     10                 used
       4  Q1    control        5              5  pass
       5  S1    sample                        3  valid
       6  Q2    control        5              5  pass

    """
  expect_report("--tolerance 10", input, stdout, exit_code: 0)
}

test "odd characters in a reason are printed as they are in a failed control's name"
    with scenarios {
  odd = each("a\nb", "a\tb", "\u{1b}[2K", "a\u{202e}b", "a, b", "5\"\" cap", "=A1", "a;=1", "é")
  input = """
    vial,type,internal standard,a area,a known,exclusion reason
    C1,calibrant,1,1,1,
    C2,calibrant,1,2,2,
    "{odd}",control,,1,1,
    S,sample,,1,,
    X,sample,,1,,"{odd}"
    """
  stdout = quantify("-t 10{each("", " --csv")}", input).stdout
  in_brackets = stdout.split('(').map(piece => Text(piece.cut(')').0))
  expect in_brackets.size == 3 and in_brackets[1] == "{in_brackets[2]}, line 4"
}

test "a bad number in an excluded vial refuses the file" with scenarios {
  input = """
    vial,type,internal standard,a area,a known,exclusion reason
    Cal 1,calibrant,100,100,1,
    Cal 2,calibrant,100,1000,10,
    S1,sample,100,lots,,cracked cap

    """
  message = "line 4: a area is \"lots\": expected a number that's 0 or more, or an empty cell"
  expect_refusal("--tolerance 10", input, message)
}

test "a known concentration for an excluded sample refuses the file" with scenarios {
  input = """
    vial,type,internal standard,a area,a known,exclusion reason
    C1,calibrant,100,100,1,
    S1,sample,100,300,5,leak

    """
  message = "line 3: a known is \"5\": expected nothing for a sample"
  expect_refusal("--tolerance 10", input, message)
}

test "two columns of exclusion reasons refuse the file" with scenarios {
  input = """
    vial,type,internal standard,a area,a known,exclusion reason,exclusion reason
    Cal 1,calibrant,100,100,1,,
    Cal 2,calibrant,100,1000,10,,leak

    """
  message = "there's more than one column \"exclusion reason\""
  expect_refusal("--tolerance 10", input, message)
}
