// Helpers for main.tests and the tests in this folder, which run the real main on a simulated
// machine.
import server/scenarios { CommandResult, run_command }
import /src/main

// Each pair of these records shares a field, so they can only all agree if one has a gap.
pub const triangle = """
  record A \{ x: 8, y: 8 }
  record B \{ y: 8, z: 8 }
  record C \{ z: 8, x: 8 }
  function get_x \{ x } from \{ A, C } calls 10
  function get_y \{ y } from \{ A, B } calls 10
  function get_z \{ z } from \{ B, C }
  """

// Runs the command once, on a machine that has just these files.
pub fn run_tool(arguments: Str, input: Str = "", files: [(Str, [u8])] = []) -> CommandResult {
  var result = CommandResult {}
  scenarios.run(main.main, autostart: false, files: files, () => {
    result = run_command(arguments, input)
  })

  result
}

pub fn expect_report(input: Str, expected: Str, options: Str = "") {
  expect run_tool(options, input) == CommandResult { stdout: expected }
}

pub fn expect_kept(old_report: Str, input: Str, expected: Str, options: Str = "") {
  expect run_keeping(old_report, input, options) == CommandResult { stdout: expected }
}

pub fn run_keeping(old_report: Str, input: Str, options: Str = "") -> CommandResult {
  run_tool("--keep old.report {options}", input, [("old.report", old_report)])
}

pub fn expect_mistake(input: Str, message: Str, options: Str = "") {
  expect run_tool(options, input) == failure(1, message)
}

pub fn failure(exit_code: u8, message: Str) -> CommandResult {
  CommandResult { exit_code, stderr: "offsets: {message}\n" }
}
