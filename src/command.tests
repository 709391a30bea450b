// Helpers for the tests that run the real main on a simulated machine.
import server/scenarios { CommandResult, run_command }
import ./main

pub fn with_tool(scene: fn(), files: [(Str, [u8])] = []) {
  scenarios.run(main.main, autostart: false, files: files, scene)
}

// Checks all that the command prints for this input. Most tests have no need of samples.
pub fn check_report(input: Str, expected: Str, options: Str = "--samples 0") {
  with_tool(() => {
    expect run_command(options, input: input) == CommandResult { stdout: expected }
  })
}

pub fn check_refusal(input: Str, message: Str) {
  with_tool(() => { expect run_command("", input: input) == refusal(message) })
}

pub fn refusal(message: Str) -> CommandResult {
  CommandResult { exit_code: 2, stderr: "running-orders: {message}\n" }
}
