// Tests --tolerance: how it's read and how it's stated.
import server/scenarios
import ./tool { expect_report, quantify, small_run }

test "of two tolerances, the last is stated and judges the controls" with scenarios {
  (strict, lenient) =
    (quantify("-t 20 --tolerance 5", small_run), quantify("-t 5 -t 20", small_run))
  expect strict.exit_code == 1 and strict.stdout.starts_with("control tolerance: 5%\n")
  expect lenient.exit_code == 0 and lenient.stdout.starts_with("control tolerance: 20%\n")
}

test "the tolerance is stated with all its digits, no exponent and no trailing zeros"
    with scenarios {
  (given, stated) = each(
    ("0.00", "0"),
    ("100.0%", "100"),
    ("015", "15"),
    ("2.5E-7", "0.00000025"),
    ("1234567e2", "123456700"),
    ("9.99999999999999999999990", "9.9999999999999999999999"),
  )
  expect quantify("-t {given}", small_run).stdout.starts_with("control tolerance: {stated}%\n\na: ")
}

test "the tolerance is stated without its exponent, even if there's no line" with scenarios {
  input = """
    vial,type,internal standard,a area,a known
    C1,calibrant,100,100,1
    Q1,control,100,700,5

    """
  stdout = """
    control tolerance: 10%

    a: no calibration (fewer than two usable calibrant levels)
    line  vial  type       known  concentration  status  cause
       2  C1    calibrant      1                 used
       3  Q1    control        5                 fail    no calibration (fewer than two usable calibrant levels)

    """
  expect_report("--tolerance 1e1", input, stdout, exit_code: 0)
}

test "the tolerance has to be given, as a percentage" with scenarios {
  result = quantify("{each("", " -t x", " --tolerance=-5", " -t 5%%")}", small_run)
  expect result.exit_code == 2 and result.stdout == "" and result.stderr.contains("-t")
}
