// Tests both kinds of report, the exit codes, and reads and writes that fail. The tests of each
// other subject are in command/.
import server/scenarios { CommandResult, run_command, start_command }
import ./command/tool { small_run }

fn with_run_file(scene: fn()) {
  scenarios.run(main, autostart: false, files: [("run.csv", small_run)], scene)
}

test "a control that fails for one compound leaves the others valid" with scenarios {
  stdout = """
    control tolerance: 9.99%

    a: ratio = 0.1 * concentration + 0, calibrated from 1 to 10
    line  vial  type       known  concentration  status  cause
       2  C1    calibrant      1                 used
       3  C2    calibrant     10                 used
       4  Q     control        5              5  pass
       5  S     sample                      2.5  valid
       6  Q     control        5              5  pass

    b: ratio = 0.2 * concentration + 0, calibrated from 1 to 10
    line  vial  type       known  concentration  status   cause
       2  C1    calibrant      1                 used
       3  C2    calibrant     10                 used
       4  Q     control        5              5  pass
       5  S     sample                           invalid  control after it failed (Q, line 6)
       6  Q     control        5            5.5  fail     outside the tolerance

    """
  with_run_file(() => {
    expect run_command("run.csv --tolerance 9.99") == CommandResult { exit_code: 1, stdout }
    expect run_command("- -t 9.99%", input: small_run) == CommandResult { exit_code: 1, stdout }
  })
}

test "--csv prints the same rows under one header" with scenarios {
  stdout = """
    compound,line,vial,type,known,concentration,status,cause
    a,2,C1,calibrant,1,,used,
    a,3,C2,calibrant,10,,used,
    a,4,Q,control,5,5,pass,
    a,5,S,sample,,2.5,valid,
    a,6,Q,control,5,5,pass,
    b,2,C1,calibrant,1,,used,
    b,3,C2,calibrant,10,,used,
    b,4,Q,control,5,5,pass,
    b,5,S,sample,,,invalid,"control after it failed (Q, line 6)"
    b,6,Q,control,5,5.5,fail,outside the tolerance

    """
  with_run_file(() => {
    expect run_command("run.csv -t 5 --csv") == CommandResult { exit_code: 1, stdout }
  })
}

test "the exit code is 0 when every sample has its numbers" with scenarios {
  with_run_file(() => { expect run_command("run.csv --tolerance 10").exit_code == 0 })
}

test "a file that can't be read or understood gives no results" with scenarios {
  with_run_file(() => {
    expect run_command("x -t 10")
      == CommandResult { exit_code: 2, stderr: "quantify: \"x\": no such file or folder\n" }
    expect run_command("- -t 10", input: "{small_run}B,blank,1,,,,") == CommandResult {
      exit_code: 2,
      stderr: "quantify: line 7: type is \"blank\": expected calibrant, control or sample\n",
    }
  })
}

test "a reader that goes away ends the tool with 141" with scenarios {
  with_run_file(() => {
    process = start_command("run.csv -t 10")
    process.close_output()
    expect process.wait_for_exit(1m) == 141
  })
}

test "a failed read, a failed write or a kill is never taken for a whole report" with scenarios {
  with_run_file(() => {
    whole = run_command("run.csv -t 5")
    simulate(() => {
      result = run_command("run.csv -t 5")
      if result.stderr.starts_with("quantify: \"run.csv\": ") {
        expect result.exit_code == 2 and result.stdout == ""
      } else if result.stderr.starts_with("quantify: the output is incomplete: ") {
        expect result.exit_code == 3 and whole.stdout.starts_with(result.stdout)
      } else if result.exit_code == 137 {
        // The simulation killed it.
        expect result.stderr == "" and whole.stdout.starts_with(result.stdout)
      } else {
        expect result == whole
      }
    })
  })
}

const example: [u8] = embed "../examples/run.csv"
const readme: [u8] = embed "../README.md"

fn readme_shows(text: [u8]) -> Bool {
  indented = text.utf8_lossy().lines().map(line => if line.is_empty() { "" } else { "    {line}" })
  readme.contains("\n\n{indented.join("\n")}\n\n")
}

test "examples/run.csv gives its report, and README.md shows both" with scenarios {
  stdout = """
    control tolerance: 15%

    caffeine: ratio = 0.0199542 * concentration + 0.00131242, calibrated from 1 to 50
    line  vial      type       known  concentration  status    cause
       2  Cal 1     calibrant      1                 used
       3  Cal 2     calibrant     10                 used
       4  Cal 3     calibrant     50                 used
       5  QC 1      control       25        25.2417  pass
       6  Tea       sample                  32.0118  valid
       7  Espresso  sample                           too high  too high for the calibrated range
       8  QC 2      control       25        24.7109  pass
       9  Cola      sample                           invalid   no internal standard peak
      10  Cocoa     sample                  4.05956  valid
      11  QC 3      control       25        25.4153  pass

    theobromine: ratio = 0.0120054 * concentration + 0.00061455, calibrated from 1 to 50
    line  vial      type       known  concentration  status   cause
       2  Cal 1     calibrant      1                 used
       3  Cal 2     calibrant     10                 used
       4  Cal 3     calibrant     50                 used
       5  QC 1      control       25        24.7048  pass
       6  Tea       sample                  4.89792  valid
       7  Espresso  sample                           too low  too low for the calibrated range
       8  QC 2      control       25        25.3476  pass
       9  Cola      sample                           invalid  no internal standard peak; control after it failed (QC 3, line 11)
      10  Cocoa     sample                           invalid  control after it failed (QC 3, line 11)
      11  QC 3      control       25        18.2252  fail     outside the tolerance

    """
  scenarios.run(main, autostart: false, files: [("run.csv", example)], () => {
    expect run_command("run.csv --tolerance 15") == CommandResult { exit_code: 1, stdout }
  })

  expect readme_shows(example) and readme_shows(stdout)
}
