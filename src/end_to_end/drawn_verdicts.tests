// The whole output for drawn scripts, against the model in testing/standstill.tests.
import server/scenarios { CommandResult, run_command }
import ../testing/command { with_tool }
import ../testing/standstill { Standstill }

// Returns the exit code.
fn check_standstill(seed: Int, faults: Str) -> u8 {
  drawn = Standstill(seed)
  input = drawn.lines.join("\n")
  options = "--seed {seed} {faults}"
  traced = run_command("--trace {options}", input: input).stdout
  stdout = drawn.expected_output(traced, is_explained: false)
  exit_code: u8 = if stdout.contains("deadlocked") {
    1
  } else if stdout.contains("no verdict") {
    3
  } else {
    0
  }

  expect run_command(options, input: input) == CommandResult { exit_code, stdout }

  // An explanation takes no extra packets.
  explained = traced.trim_suffix(stdout) + drawn.expected_output(traced, is_explained: true)
  expect run_command("--trace --explain {options}", input: input)
    == CommandResult { exit_code, stdout: explained }
  exit_code
}

test "drawn scripts that end with links cut print just what the model says" with scenarios {
  faults = each("", "--loss 40 --repeat 40")
  with_tool(() => {
    var exit_codes = Set<u8>()
    for seed in 0..200 { exit_codes.add(check_standstill(seed, faults)) }
    expect exit_codes.keys().sorted() == [0, 1, 3]
  })
}

test "a drawn script prints just what the model says, from any seed" (seed: u32) with scenarios {
  with_tool(() => { _ = check_standstill(seed, "--loss 20 --repeat 20") })
}
