// The cut links that are listed for drawn scripts, against the model in testing/holdups.tests.
import server/scenarios { run_command }
import ../network { Percent }
import ../testing/command { with_tool }
import ../testing/drawing
import ../testing/holdups

// Returns how many links each "no verdict" listed.
fn check_holdups(seed: Int, loss: Percent, repeat: Percent) -> List<Int> {
  lines = drawing.draw_lines(seed)
  options = "--trace --seed {seed} --loss {loss} --repeat {repeat}"
  result = run_command(options, input: lines.join("\n"))
  expect result.stderr == ""
  link_counts = holdups.check_output(lines, result.stdout)
  expect loss == 100 or not link_counts.has(0)
  link_counts
}

test "whenever links are cut or healed, just those in a verdict's way are listed" with scenarios {
  (loss, repeat) = each((0, 0), (40, 40), (100, 0))
  with_tool(() => {
    var link_counts = Set<Int>()
    for seed in 0..200 { link_counts.extend(check_holdups(seed, loss, repeat)) }
    expect link_counts.has_all(Set.of([1, 2, 3]))
  })
}

test "the right links are listed when losses take the clock past five digits" with scenarios {
  with_tool(() => { expect check_holdups(4, 98, 0) == [2, 3, 3] })
}

test "just the links in a verdict's way are listed, from any seed and with any faults" (
  seed: u32,
  loss: Percent,
  repeat: Percent,
) with scenarios {
  set_time_limit(120s)  // Just short of total loss, a trace has hundreds of thousands of lines.
  with_tool(() => { _ = check_holdups(seed, loss, repeat) })
}
