// Draws random scripts. This uses nothing of the program's.
import random { Rng }

// A drawn script first names its processes in this order, which on purpose isn't alphabetical.
pub const names: List<Text> = ["web", "auth", "queue", "db", "cache"]

// A drawn script that cuts and heals links while its requests and investigations are under way.
pub fn draw_lines(seed: Int) -> List<Text> {
  var rng = random.new(seed), lines = List<Text>()
  for waiter in names[1..] {
    if rng.chance(0.2) { continue }
    helper_count = rng.between(1, 3)
    lines.push(draw_request(waiter, rng.sample(names, helper_count), edit rng))
  }

  for _ in 0..rng.below(24) {
    pair = rng.sample(names, 2)
    lines.push(match rng.below(12) {
      0..=2 => "cut {pair[0]} {pair[1]}"
      3 | 4 => "heal {pair[0]} {pair[1]}"
      5 | 6 => "investigate {pair[0]}"
      7 => "investigate"
      8 => "wait"
      else => "wait {rng.below(30)}"
    })
  }

  rng.shuffle(edit lines)
  [draw_request(names[0], names[1..], edit rng)] + lines
}

fn draw_request(waiter: Str, helpers: [Text], edit rng: Rng) -> Text {
  "request {waiter} {rng.between(1, helpers.size)} of {helpers.join(" ")}"
}
