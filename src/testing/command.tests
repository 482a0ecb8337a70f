// Runs the whole command on a simulated machine.
import server/scenarios { CommandResult, run_command }
import ../main

pub fn with_tool(scene: fn()) { scenarios.run(main.main, autostart: false, scene) }

// The answer has to be the same on a good network and on a bad one.
pub fn expect_answer(input: Str, exit_code: u8, lines: Str) {
  expect_output(each("", "--repeat 100", "--loss 50 --repeat 30 --seed 7"), input, exit_code, lines)
}

pub fn expect_explained(input: Str, exit_code: u8, lines: Str) {
  faults = each("", "--repeat 100", "--loss 50", "--loss 30 --repeat 30")
  expect_output("--explain {faults}", input, exit_code, lines)
}

pub fn expect_output(options: Str, input: Str, exit_code: u8, lines: Str) {
  with_tool(() => {
    expect run_command(options, input: input) == CommandResult { exit_code, stdout: "{lines}\n" }
  })
}

pub fn expect_error(input: Str, message: Str) {
  options = each("", "--trace")
  with_tool(() => {
    expect run_command(options, input: input)
      == CommandResult { exit_code: 2, stderr: "anytwo: {message}\n" }
  })
}
