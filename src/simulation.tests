import random { Rng }
import ./model { Stuck, Wait }
import ./script { Action }

// A random history, played on the simulation and on the model side by side.
type Trial {
  simulation: Simulation,
  rng: Rng,
  waits: List<Wait>,
  asked: Set<(Int, Int)> = Set(),  // Each waiter, with each helper that it has ever asked.
  cut: (ProcessId, ProcessId)? = none,
  stuck_at_start: List<Map<Int, Stuck>> = [],  // One for each investigation.
}

fn Trial.new(process_count: Size, conditions: Conditions) -> Trial {
  Trial {
    simulation: Simulation(process_count, conditions),
    rng: random.stream(conditions.seed, 1),
    waits: List.filled(process_count, Wait {}),
  }
}

fn Trial.perform(edit self, action: Action) { @simulation.perform(Step { line_number: 1, action }) }

fn Trial.take_random_step(edit self) {
  actor = @rng.below(@waits.size)
  match @rng.below(12) {
    0..=2 => @request(actor)
    3..=7 => @grant(actor)
    8 => @investigate(if @rng.chance(0.2) { none } else { ProcessId(actor) })
    9 => @cut_link(actor)
    else => @perform(:wait(@rng.below(25)))
  }
}

fn Trial.request(edit self, waiter: Int) {
  if @waits[waiter].is_blocked() { return }
  helper_count = @rng.between(1, 4)
  helpers = @rng.sample(List.filled_by(@waits.size, id => Int(id)), helper_count)
  needed = @rng.between(1, helpers.size)
  @waits[waiter] = Wait { needed, helpers }
  @asked.extend(helpers.map(helper => (waiter, helper)))
  @heal()
  @perform(:request(ProcessId(waiter), needed, Set.of(helpers.map(id => ProcessId(id)))))
}

// The grant may be a repeat, or answer a request that's over.
fn Trial.grant(edit self, helper: Int) {
  if @waits[helper].is_blocked() { return }
  (waiter, _) = @rng.choice(@asked.keys().filter(pair => pair.1 == helper)) else return
  @waits[waiter].granted.push(helper)
  delay = if @rng.chance(0.3) { @rng.below(300) } else { 0 }
  @heal()
  @perform(:grant(ProcessId(helper), ProcessId(waiter), delay))
}

fn Trial.investigate(edit self, initiator: ProcessId?) {
  @stuck_at_start.push(model.deadlocked(@waits))
  @perform(:investigate(initiator))
}

fn Trial.cut_link(edit self, one: Int) {
  @heal()
  link = (ProcessId(one), ProcessId(@rng.below(@waits.size)))
  @cut = link
  @perform(:cut(link.0, link.1))
}

// A cut lasts until the next request or grant, which might be refused otherwise.
fn Trial.heal(edit self) {
  if @cut.take() is some((one, other)) { @perform(:heal(one, other)) }
}

fn as_stuck(verdict: Verdict) -> Map<Int, Stuck> {
  Map.of_pairs(verdict.map((id, found) => {
    (Int(id), Stuck { short: found.shortfall(), lost: found.lost })
  }))
}

// Deadlocks only grow, so a verdict lies between the truth at its start and the truth now.
fn Trial.check_verdicts(self) {
  stuck_now = model.deadlocked(@waits)
  for at, outcome in @simulation.outcomes() {
    :verdict(verdict) = outcome.conclusion else continue
    named = as_stuck(verdict)
    for id, found in named {
      expect stuck_now.has(id)
      expect 1 <= found.short <= stuck_now[id].short and found.lost <= stuck_now[id].lost
    }

    investigation = @simulation.line_numbers.key_at(at)
    for id, node in @simulation.nodes {
      participant = node.investigations.get(investigation) else continue
      expect participant.unanswered.is_empty()
      before = @stuck_at_start[at].get(id) else continue
      expect named.has(id)
      expect named[id].short >= before.short and named[id].lost >= before.lost
    }
  }
}

test "verdicts match the model while requests, grants, faults and investigations overlap" {
  process_count = each(2, 3, 5, 9)
  (loss, repeat) = each((0, 0), (0, 100), (25, 25), (60, 10))
  var with_deadlock = 0, without_deadlock = 0
  for seed in 0..120 {
    var trial =
      Trial(process_count, Conditions { seed: seed + 1000 * (loss + repeat), loss, repeat })
    for _ in 0..seed {
      trial.take_random_step()
      trial.check_verdicts()
    }

    // Nothing changes from here on, so for these the two truths are the same.
    for id in 0..process_count { trial.investigate(ProcessId(id)) }
    trial.investigate(none)
    trial.heal()
    trial.perform(:wait(none))
    trial.check_verdicts()
    outcomes = trial.simulation.outcomes()
    expect outcomes.all(outcome => outcome.conclusion is :verdict(_))

    // Real grants alone decide who is running.
    for id, wait in trial.waits {
      expect trial.simulation.nodes[id].process.is_blocked() == wait.is_blocked()
    }

    stuck = model.deadlocked(trial.waits)
    expect outcomes.last()?.conclusion is some(:verdict(everyone)) and as_stuck(everyone) == stuck
    if stuck.is_empty() { without_deadlock += 1 } else { with_deadlock += 1 }
  }

  expect with_deadlock > 0 and without_deadlock > 0
}

fn refusal(text: Str) -> Text? {
  _ = run(script.parse(text), Conditions {}) catch error {
    return "{error.line_number}: {error.message}"
  }

  none
}

test "a step waits for what's in transit, and is refused if that isn't enough" {
  expect refusal("request a 1 of b\ngrant b to a delay 9000\nrequest a 1 of b") is none
  expect refusal("request a 2 of b c\ngrant b to a\ngrant b to a\nrequest a 1 of b")
    == "4: a is still waiting for grants, so it can't request or grant"
  expect refusal("request a 1 of b\nrequest b 1 of c\ngrant b to a")
    == "3: b is still waiting for grants, so it can't request or grant"
  expect refusal("request a 1 of b\ngrant c to a") == "2: a hasn't asked c"
  expect refusal("cut a b\nrequest a 1 of b\ngrant b to a") == "3: a's request can't reach b"
}
