import random { Rng }
import ./testing/cast { a, as_stuck, waiting }
import ./testing/model { Wait }
import ./testing/small_cases { ways_to_wait }

// An investigation by the first process, where a test chooses what's delivered.
type Bench { participants: List<Participant>, in_flight: List<Signal> }

fn Bench.new(waits: [Wait]) -> Bench {
  var participants = List.filled_by(waits.size, id => {
    view = waiting(waits[id].needed, waits[id].helpers.map(helper => ProcessId(helper)))
    Participant(ProcessId(id), a, view)
  })

  in_flight = participants[0].start()
  Bench { participants, in_flight }
}

fn Bench.verdict(self) -> Verdict? { @participants[0].verdict() }

// Delivers all but `lost` in a random order, with repeats. Returns what it delivered.
fn Bench.run(edit self, edit rng: Rng, lost: Signal? = none) -> Set<Signal> {
  var delivered = Set<Signal>()
  while not @in_flight.is_empty() {
    signal = @in_flight.swap_remove(rng.below(@in_flight.size))
    if signal == lost { continue }
    if rng.chance(0.3) { @in_flight.push(signal) }
    @in_flight.append(@participants[Int(signal.recipient())].receive(signal))
    delivered.add(signal)
    if @verdict() is not none { expect @participants.all(each => each.unanswered.is_empty()) }
  }

  delivered
}

fn check_against_model(waits: [Wait], edit rng: Rng) {
  var bench = Bench(waits)
  _ = bench.run(edit rng)
  verdict = bench.verdict() else panic("no verdict")
  reached = model.reached(waits, 0)
  expect as_stuck(verdict) == model.deadlocked(waits).filter((id, _) => reached.has(id))
}

test "the verdict is right for every way that four processes can wait for each other" {
  var rng = random.new(1)
  for waits in ways_to_wait(4, may_wait_for_self: false) { check_against_model(waits, edit rng) }
}

test "the verdict is right for three processes that may also wait for themselves" {
  var rng = random.new(2)
  for waits in ways_to_wait(3, may_wait_for_self: true) { check_against_model(waits, edit rng) }
}

test "whichever probe or reply is missing, there's no verdict until it comes" (seed: u32) {
  waits = [
    Wait { needed: 2, helpers: [1, 2, 3] },
    Wait { needed: 2, helpers: [0, 2] },
    Wait { needed: 1, helpers: [1] },
    Wait {},
  ]

  var rng = random.new(seed), complete = Bench(waits)
  for signal in complete.run(edit rng) {
    var bench = Bench(waits)
    _ = bench.run(edit rng, lost: signal)
    expect bench.verdict() is none
    bench.in_flight.push(signal)
    _ = bench.run(edit rng)
    expect bench.verdict()?.size == 3 and bench.verdict() == complete.verdict()
  }
}
