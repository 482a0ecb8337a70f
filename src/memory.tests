// How much memory a run takes. Freed memory counts too, so a needless copy can't hide.
import random
import sim
import ./network { Conditions }
import ./parser
import ./simulation

fn bytes_to_play(lines: [Text]) -> Int {
  parsed = parser.parse(lines.join("\n"))
  sim.bytes_allocated(() => { _ = simulation.run(parsed, Conditions {}) })
}

fn busy_server(client_count: Size) -> List<Text> {
  List.filled_by(client_count, id => {
    "request p{id} 1 of db\ninvestigate p{id}\ngrant db to p{id}\nwait"
  })
}

test "twice as many clients of one server take about twice the memory" {
  expect bytes_to_play(busy_server(2000)) < bytes_to_play(busy_server(1000)) * 5 / 2
}

fn wide_request(helper_count: Size) -> List<Text> {
  helpers = List.filled_by(helper_count, id => "p{id}")
  ["request hub 1 of {helpers.join(" ")}"]
    + helpers.map(helper => "grant {helper} to hub\nwait\ninvestigate hub")
}

test "twice as many helpers of a request that's over take about twice the memory" {
  expect bytes_to_play(wide_request(2000)) < bytes_to_play(wide_request(1000)) * 5 / 2
}

fn packet_count(lines: [Text]) -> Int {
  simulation.run(parser.parse(lines.join("\n")), Conditions { is_traced: true }).trace.size
}

const crowd_size = 600

// The hub serves some clients, and then asks a crowd of helpers. It's investigated once `arrived`
// of them have granted. Then it carries on, in case a copy was only put off.
fn check_cost(client_count: Size, needed: Size, arrived: Size) {
  served = List.filled_by(client_count, id => "request c{id} 1 of hub\ngrant hub to c{id}\nwait")
  helpers = List.filled_by(crowd_size, id => "p{id}")
  grants = helpers.map(helper => "grant {helper} to hub\nwait")
  before = served
    + ["request hub {needed} of {helpers.join(" ")}\nrequest last 1 of hub\nwait"]
    + grants[..arrived]
  after = grants[arrived..]
    + ["grant hub to last\nwait\nrequest other 1 of bystander\ninvestigate bystander"]

  plain = before + after
  investigated = before + ["investigate last\nwait"] + after
  packets = packet_count(investigated) - packet_count(plain)
  expect bytes_to_play(investigated) - bytes_to_play(plain) <= 600 * packets
}

test "an investigation takes memory for its own packets, and not for a process's past" {
  needed = each(1, crowd_size)
  arrived = each(0, 1, crowd_size - 1, crowd_size)
  check_cost(each(0, crowd_size), needed, arrived)
}

type Share = Int where 0 <= it <= crowd_size

test "an investigation takes memory only for its own packets, however many grants came before it" (
  client_count: Share,
  needed: Share,
  arrived: Share,
) {
  check_cost(client_count, max(needed, 1), arrived)
}

// d is out of reach in every round, so what's sent to it piles up.
fn flapping_link(round_count: Size, before_heal: Str) -> List<Text> {
  List.filled(
    round_count,
    "cut a d\nrequest a 2 of b c d\ngrant b to a\ngrant c to a\n{before_heal}\nheal a d",
  )
}

test "cutting and healing a link twice as often takes about twice the packets" {
  before_heal = each("investigate a", "", "investigate a\nwait", "wait")
  expect packet_count(flapping_link(400, before_heal))
    < packet_count(flapping_link(200, before_heal)) * 5 / 2
}

// Things to do while a can't reach d or e. Each leaves everyone able to proceed.
const outage_steps: List<Text> = [
  "request a 2 of b c d\ngrant b to a\ngrant c to a",
  "request d 1 of a b\ngrant b to d",
  "request b 1 of c\ngrant c to b",
  "grant a to e",
  "grant a to e delay 15",
  "grant a to e delay 1000000",
  "investigate a",
  "investigate d",
  "investigate",
  "wait 0",
  "wait 3",
  "wait",
  "heal a d\ncut d a",
  "heal e a\ngrant a to e\ncut a e",
]

// Plays one drawn round over and over, and then leaves the links healed or cut.
fn check_flapping(seed: Int) {
  var rng = random.new(seed)
  step_count = rng.between(1, 6)
  round = "cut a d\ncut a e\n{rng.sample(outage_steps, step_count).join("\n")}\nheal a d\nheal a e"
  opening = "request e 1 of a b c d\ngrant a to e\nwait {rng.below(30)}"

  // The last grants have to land first, or their luck decides how far every stalled probe goes.
  ending = "cut a d\ncut a e\nwait\n" + if rng.chance(0.5) { "heal a d\nheal a e" } else { "" }
  short = [opening] + List.filled(60, round) + [ending]
  long = [opening] + List.filled(240, round) + [ending]
  expect packet_count(long) < packet_count(short) * 5
  expect bytes_to_play(long) < bytes_to_play(short) * 5
}

test "four times as many drawn rounds of cuts and heals take about four times the work" {
  check_flapping(each(0..100))
}

test "rounds of cuts and heals take work in proportion, from any seed" (seed: u32) {
  check_flapping(seed)
}
