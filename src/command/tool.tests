// Runs the real main on a simulated machine. The other files in this folder each use it to test one
// subject, from the run file to the report.
import server/scenarios { CommandResult, run_command }
import ../main

// The last control reads 10% high for b.
pub const small_run = """
  vial,type,internal standard,a area,a known,b area,b known
  C1,calibrant,100,10,1,20,1
  C2,calibrant,100,100,10,200,10
  Q,control,100,50,5,100,5
  S,sample,200,50,,300,
  Q,control,100,50,5,110,5

  """

// The run file is given on standard input.
pub fn quantify(options: Str, input: Str) -> CommandResult {
  var result = CommandResult {}
  scenarios.run(main.main, autostart: false, () => {
    result = run_command("- {options}", input: input)
  })

  result
}

pub fn expect_report(options: Str, input: Str, stdout: Str, exit_code: Int) {
  expect quantify(options, input) == CommandResult { exit_code, stdout }
}

pub fn expect_refusal(options: Str, input: Str, message: Str) {
  expect quantify(options, input) == CommandResult { exit_code: 2, stderr: "quantify: {message}\n" }
}
