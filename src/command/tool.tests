// Runs the real main on a simulated machine. The other files in this folder each use it to test one
// subject, from the run file to the report.
import server/scenarios { CommandResult, run_command }
import ../main

// The run file is given on standard input.
pub fn quantify(options: Str, input: Str) -> CommandResult {
  var result = CommandResult {}
  scenarios.run(main.main, autostart: false, () => {
    result = run_command("- {options}", input: input)
  })

  result
}

pub fn expect_report(options: Str, input: Str, stdout: Str, exit_code: Int) {
  expect quantify(options, input) == CommandResult { exit_code, stdout }
}

pub fn expect_refusal(options: Str, input: Str, message: Str) {
  expect quantify(options, input) == CommandResult { exit_code: 2, stderr: "quantify: {message}\n" }
}
