// Which names a script may use. What's expected is worked out from the script's words alone.
import random { Rng }
import ./testing/errors { error_of }

const names: List<Text> = ["web", "Web", "db", "db2", "everyone", "to", "1"]

// Nobody requests twice, and no script has both cuts and aborts, so only a name can be at fault.
fn draw_lines(edit rng: Rng, has_aborts: Bool) -> List<Text> {
  var lines = List<Text>()
  for waiter in rng.sample(names, rng.below(5)) {
    helper_count = rng.between(1, 3)
    lines.push("request {waiter} 1 of {rng.sample(names, helper_count).join(" ")}")
  }

  for _ in 0..rng.below(5) {
    pair = rng.sample(names, 2)
    lines.push(match rng.below(7) {
      1 if has_aborts => "resolve {pair[0]}"
      2 if has_aborts => "abort {pair[0]}"
      0 | 1 => "investigate {pair[0]}"
      2 => "cut {pair[0]} {pair[1]}"
      3 => "heal {pair[0]} {pair[1]}"
      4 => "# request {pair[0]} 1 of {pair[1]}"
      5 => "protect {pair[0]} {pair[1]} {pair[0]}"
      else => "investigate"
    })
  }

  rng.shuffle(edit lines)
  lines
}

fn is_requested(name: Str, lines: [Text]) -> Bool {
  lines.any(line => {
    words = line.words().list()
    words[0] == "request" and (words[1] == name or words[4..].has(name))
  })
}

fn expected_error(lines: [Text]) -> Text? {
  for index, line in lines {
    words = line.words().list()
    if words[0] is "request" | "#" { continue }
    for name in words[1..] {
      if not is_requested(name, lines) { return "{index + 1}: no request names {name}" }
    }
  }

  none
}

test "a script is refused just when it uses a name that no request has, at the first of those" {
  has_aborts = each(false, true)
  var rng = random.new(1), refused_count = 0
  for _ in 0..3000 {
    lines = draw_lines(edit rng, has_aborts)
    error = error_of(lines.join("\n"))
    expect (lines, error) == (lines, expected_error(lines))
    if error is not none { refused_count += 1 }
  }

  expect 1000 < refused_count < 2000
}
