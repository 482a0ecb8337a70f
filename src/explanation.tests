import random { Rng }
import ./testing/cast { as_numbers }
import ./testing/model { Wait }
import ./testing/small_cases { ways_to_wait }

// Reports come in any order, and so do the helpers in each.
fn verdict_on(waits: [Wait], edit rng: Rng) -> Verdict {
  var reports = List<(ProcessId, Finding)>()
  for id, stuck in model.deadlocked(waits) {
    var lost = stuck.lost.map(helper => ProcessId(helper))
    rng.shuffle(edit lost)
    asked = waits[id].helpers.size
    reports.push(
      (ProcessId(id), Finding { needed: waits[id].needed, asked, lost: Frozen.of(lost) })
    )
  }

  rng.shuffle(edit reports)
  Map.of_pairs(reports)
}

// Tries it with nobody protected, and then with some drawn share of the processes.
fn check_against_model(waits: [Wait], edit rng: Rng) {
  check_protecting([], waits, edit rng)
  protected_count = rng.between(1, waits.size)
  protected = rng.sample(List.filled_by(waits.size, id => Int(id)), protected_count)
  check_protecting(protected, waits, edit rng)
}

fn check_protecting(protected: [Int], waits: [Wait], edit rng: Rng) {
  explained = Explanation(verdict_on(waits, edit rng), Set.of(protected.map(id => ProcessId(id))))
  named = model.deadlocked(waits)
  expect explained.cores.map(core => as_numbers(core)) == model.cores(waits, named)

  victims = as_numbers(explained.victims)
  expect victims == model.victims(waits, named, protected)
  expect model.frees_all(waits, named, victims)
  for spared in victims {
    expect not model.frees_all(waits, named, victims.filter(id => id != spared))
  }

  // A protected victim would have stayed deadlocked if everyone who isn't protected were aborted.
  without_others = model.deadlocked_without(waits, id => not protected.has(id))
  expect victims.all(id => not protected.has(id) or without_others.has(id))
}

test "the explanation is right for every way that four processes can wait for each other" {
  set_time_limit(120s)
  var rng = random.new(1)
  for waits in ways_to_wait(4, may_wait_for_self: false) { check_against_model(waits, edit rng) }
}

test "the explanation is right for three processes that may also wait for themselves" {
  var rng = random.new(2)
  for waits in ways_to_wait(3, may_wait_for_self: true) { check_against_model(waits, edit rng) }
}

// Helpers are drawn from those nearby. The nearer they are, the more groups there tend to be.
fn check_drawn(seed: Int) {
  var rng = random.new(seed)
  ids = List.filled_by(rng.between(1, 24), id => Int(id))
  distance = rng.between(1, 8)
  waits = ids.map(id => {
    helper_count = rng.between(1, 4)
    helpers = rng.sample(ids.filter(other => (other - id).abs() <= distance), helper_count)
    Wait { needed: rng.between(1, helpers.size), helpers, granted: rng.sample(ids, 1) }
  })

  check_against_model(waits, edit rng)
}

test "the explanation is right for larger, drawn deadlocks" { check_drawn(each(0..500)) }

test "the explanation is right for a deadlock that's drawn from any seed" (seed: u32) {
  check_drawn(seed)
}
