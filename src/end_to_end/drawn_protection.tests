// What `protect` lines may change in the output for drawn scripts, and the warnings that they add.
import random
import server/scenarios { run_command }
import ../testing/command { with_tool }
import ../testing/drawing
import ../testing/standstill { Standstill }

// Returns whether protection changed a way out. Blank lines stand in for it, to keep line numbers.
fn check_protection(seed: Int) -> Bool {
  var rng = random.stream(seed, 1), plain = Standstill(seed).lines
  names = drawing.names.filter(name => plain.any(line => line.words().has(name)))
  for _ in 0..3 { plain.insert(rng.between(0, plain.size), "") }
  protecting = plain.map(line => {
    if line.is_empty() { "protect {rng.sample(names, 2).join(" ")}" } else { copy line }
  })

  options = "--trace --explain --loss 20 --repeat 20 --seed {seed}"
  before = run_command(options, input: plain.join("\n"))
  after = run_command(options, input: protecting.join("\n"))
  expect after.exit_code == before.exit_code and after.stderr == ""
  expect without_victims(after.stdout) == without_victims(before.stdout)
  after != before
}

fn without_victims(output: Str) -> List<Text> {
  lines = output.lines().filter(line => not line.starts_with("  despite protection: "))
  lines.map(line => copy line.cut_text("way out: abort ").0)
}

test "wherever its lines stand, protection changes nothing but the victims" with scenarios {
  with_tool(() => {
    changed_count = List.filled_by(200, seed => check_protection(seed)).count(changed => changed)
    expect changed_count > 0
  })
}

// The output as it should be, going by its own lists of victims.
fn with_right_warnings(output: Str, protected_names: [Text]) -> Text {
  var text = ""
  for line in output.lines() {
    if line.contains("despite") { continue }
    text.add("{line}\n")
    victims = line.strip_prefix("  aborted: ") else line.strip_prefix("  way out: abort ") else ""
    warned = victims.split_text(", ").filter(name => protected_names.has(name))
    if not warned.is_empty() { text.add("  despite protection: {warned.join(", ")}\n") }
  }

  text
}

// Returns the output.
fn check_warnings(seed: Int) -> Text {
  var rng = random.stream(seed, 1)
  protected_count = rng.between(1, drawing.names.size)
  protected_names = rng.sample(drawing.names, protected_count)
  var lines = drawing.draw_lines(seed).filter(line => not line.starts_with("cut"))
  for edit line in lines {
    if rng.chance(0.3) { line = line.replace("investigate", "resolve") }
  }

  for name in protected_names { lines.insert(rng.between(0, lines.size), "protect {name}") }
  result = run_command(if rng.chance(0.7) { "--explain" } else { "" }, input: lines.join("\n"))
  expect result.stderr == ""
  expect result.stdout == with_right_warnings(result.stdout, protected_names)
  result.stdout
}

test "under any list of victims come just those of them that are protected" with scenarios {
  with_tool(() => {
    output = List.filled_by(300, seed => check_warnings(seed)).join("")

    // Each kind of list has been seen both with a warning and without.
    lines = output.lines()
    for label in ["  aborted:", "  way out:"] {
      warned = List
        .filled_by(lines.size - 1, at => at)
        .filter(at => lines[at].starts_with(label))
        .map(at => lines[at + 1].contains("despite"))
      expect warned.has(true) and warned.has(false)
    }
  })
}

test "just the protected victims get a warning, from any seed" (seed: u32) with scenarios {
  with_tool(() => { _ = check_warnings(seed) })
}
