// Runs the real main on a simulated machine. This folder has a file of commands for each topic.
import server/scenarios { CommandResult, run_command }
import ../main

pub fn with_tool(scene: fn()) { scenarios.run(main.main, autostart: false, scene) }

pub fn run(arguments: Str) -> CommandResult {
  var result = CommandResult {}
  with_tool(() => { result = run_command(arguments) })
  result
}

// Expects the command to print just this, and to exit with 0.
pub fn expect_ladder(arguments: Str, output: Str) {
  expect run(arguments) == CommandResult { stdout: output }
}

// Expects the command to print just this, and then to say that a size is missing and exit with 1.
pub fn expect_incomplete_ladder(arguments: Str, output: Str) {
  stderr = "ladder: a target or a device has no size at all\n"
  expect run(arguments) == CommandResult { exit_code: 1, stdout: output, stderr }
}
