// Runs the real main on a simulated machine, for the tests in commands/.
import server/scenarios { CommandResult, run_command }

pub fn with_tool(scene: fn()) {
  scenarios.run(main, autostart: false, files: [("countdown", "33\n22\n11\n")], scene)
}

// Runs one command, on a machine of its own.
pub fn flapboard(arguments: Str, input: Str = "") -> CommandResult {
  var outcome: CommandResult? = none
  with_tool(() => { outcome = run_command(arguments, input) })
  outcome else panic("the scene has run")
}

// The command succeeds, and prints exactly this.
pub fn expect_output(arguments: Str, expected: Str, input: Str = "") {
  expect flapboard(arguments, input) == CommandResult { stdout: expected }
}

pub fn refusal(exit_code: u8, message: Str) -> CommandResult {
  CommandResult { exit_code, stderr: "flapboard: {message}\n" }
}
