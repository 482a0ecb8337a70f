import random { Rng }
import ./testing/cast { as_numbers, as_stuck }
import ./testing/errors { error_of }
import ./testing/links { Links }
import ./testing/model { Stuck, Wait }
import ./network { Percent }
import ./node { Message }
import ./script { Action }
import ./tally { Probe }

// A random history, played on the simulation and on the model side by side.
type Trial {
  simulation: Simulation,
  rng: Rng,
  waits: List<Wait>,
  protected: List<Int>,
  asked: Set<(Int, Int)> = Set(),  // Each waiter, with each helper that it has ever asked.
  cuts: Links = Links(),
  stuck_at_start: List<Map<Int, Stuck>> = [],  // One for each investigation.
  before_abort: List<Outcome> = [],            // The outcomes as they stood at the latest abort.
}

fn Trial.new(process_count: Size, conditions: Conditions) -> Trial {
  var rng = random.stream(conditions.seed, 2)
  protected_count = rng.between(0, process_count)
  protected = rng.sample(List.filled_by(process_count, id => Int(id)), protected_count)
  protected_ids = Set.of(protected.map(id => ProcessId(id)))
  Trial {
    simulation: Simulation(process_count, protected_ids, Conditions {
      ..conditions,
      is_traced: true,
    }),
    rng: random.stream(conditions.seed, 1),
    waits: List.filled(process_count, Wait {}),
    protected,
  }
}

// An investigation's line number is its position among them.
fn Trial.perform(edit self, action: Action) {
  @simulation.perform(Step { line_number: @simulation.investigations.size, action })
}

// For a request or a grant that the model allows. Returns false if it's refused, which only a cut
// can excuse.
fn Trial.attempt(edit self, action: Action) -> Bool {
  @perform(action) catch refusal {
    expect match refusal {
      :blocked(id) => {
        wait = @waits[Int(id)]
        Wait {
          ..wait,
          granted: wait.granted.filter(helper => not @cuts.has(Int(id), helper)),
        }.is_blocked()
      }
      :request_lost(waiter, helper) => @cuts.has(Int(waiter), Int(helper))
      :never_asked(_, _) | :stalled(_) => false
    }

    return false
  }

  true
}

fn Trial.take_random_step(edit self, has_aborts: Bool) {
  actor = @rng.below(@waits.size)
  match @rng.below(if has_aborts { 17 } else { 14 }) {
    0..=2 => @request(actor)
    3..=7 => @grant(actor)
    8 => @investigate(if @rng.chance(0.2) { none } else { ProcessId(actor) })
    9 => @cut_link(actor, @rng.below(@waits.size))
    10 | 11 => @heal_link()
    12 | 13 => @perform(:wait(@rng.below(25)))
    14 | 15 => @abort(actor)
    else => @resolve(if @rng.chance(0.3) { none } else { ProcessId(actor) })
  }
}

fn Trial.request(edit self, waiter: Int) {
  if @waits[waiter].is_blocked() { return }
  helper_count = @rng.between(1, 4)
  helpers = @rng.sample(List.filled_by(@waits.size, id => Int(id)), helper_count)
  @ask(waiter, @rng.between(1, helpers.size), helpers)
}

fn Trial.ask(edit self, waiter: Int, needed: Size, helpers: List<Int>) {
  var after = copy @waits
  after[waiter] = Wait { needed, helpers }

  // Most requests that would deadlock are passed over, or a history would soon stand still.
  if model.deadlocked(after).has(waiter) and @rng.chance(0.8) { return }
  ids = Set.of(helpers.map(id => ProcessId(id)))
  if not @attempt(:request(ProcessId(waiter), needed, ids)) { return }
  @waits = after
  @asked.extend(helpers.map(helper => (waiter, helper)))
}

// The grant may be a repeat, answer a request that's over, or be sent over a cut link.
fn Trial.grant(edit self, helper: Int) {
  if @waits[helper].is_blocked() { return }
  (waiter, _) = @rng.choice(@asked.keys().filter(pair => pair.1 == helper)) else return
  if @rng.chance(0.2) {
    @perform(:wait(10))  // The request may still be on its way.
    @cut_link(helper, waiter)
  }

  delay = if @rng.chance(0.3) { @rng.below(300) } else { 0 }
  if not @attempt(:grant(ProcessId(helper), ProcessId(waiter), delay)) { return }
  @waits[waiter].granted.push(helper)

  // This closes a circle that only the grant behind the cut can break.
  if @cuts.has(helper, waiter) and @rng.chance(0.5) { @ask(helper, 1, [waiter]) }
}

fn Trial.investigate(edit self, initiator: ProcessId?) {
  @stuck_at_start.push(model.deadlocked(@waits))
  @perform(:investigate(initiator))
}

fn Trial.abort(edit self, victim: Int) {
  if @attempt_after_verdicts(:abort(ProcessId(victim)), @simulation) { @waits[victim] = Wait {} }
}

fn Trial.resolve(edit self, initiator: ProcessId?) {
  @stuck_at_start.push(model.deadlocked(@waits))
  var twin = copy @simulation
  twin.perform(Step { line_number: twin.investigations.size, action: :investigate(initiator) })
  if not @attempt_after_verdicts(:resolve(initiator), twin) { return }

  outcome = @before_abort[@before_abort.size - 1]
  :verdict(verdict) = outcome.conclusion else panic("no verdict")
  named = as_stuck(verdict)
  victims = as_numbers(outcome.remedy?.explanation.victims else panic("no resolution"))
  expect victims == model.victims(@waits, named, @protected)
  expect model.frees_all(@waits, named, victims)
  for victim in victims { @waits[victim] = Wait {} }
}

// The action has to wait just as long as `twin` takes to give every verdict. Returns false if it's
// refused.
fn Trial.attempt_after_verdicts(edit self, action: Action, take twin: Simulation) -> Bool {
  while twin.first_without_verdict() is not none and twin.advance() {}
  @perform(action) catch refusal {
    expect refusal is :stalled(line_number) and twin.first_without_verdict() == line_number
    return false
  }

  expect @simulation.first_without_verdict() is none
  expect @simulation.network.now() == twin.network.now()
  expect @simulation.network.trace.size == twin.network.trace.size
  @check_verdicts()
  @before_abort = @simulation.outcomes()
  true
}

fn Simulation.first_without_verdict(self) -> Int? {
  @outcomes().find_where(outcome => outcome.conclusion is :no_verdict(_, _))
}

fn Trial.cut_link(edit self, one: Int, other: Int) {
  @cuts.add(one, other)
  @perform(:cut(ProcessId(one), ProcessId(other)))
}

// The link may be whole already.
fn Trial.heal_link(edit self) {
  (one, other) = @rng.choice(@cuts.pairs.keys()) else (0, 1)
  @cuts.remove(one, other)
  @perform(:heal(ProcessId(other), ProcessId(one)))
}

// Deadlocks only grow until the next abort, so a verdict lies between the truth at its start and
// the truth now. After that abort, it has to stay as it was.
fn Trial.check_verdicts(self) {
  stuck_now = model.deadlocked(@waits)
  for at, outcome in @simulation.outcomes() {
    if @before_abort.get(at) is some(earlier) {
      expect outcome == earlier
      continue
    }

    :verdict(verdict) = outcome.conclusion else continue
    named = as_stuck(verdict)
    for id, found in named {
      expect stuck_now.has(id)
      expect 1 <= found.short <= stuck_now[id].short
      expect Set.of(found.lost).size == found.lost.size
      expect found.lost.all(helper => stuck_now[id].lost.has(helper))
    }

    investigation = @simulation.investigations[at].id
    for id, node in @simulation.nodes {
      participant = node.investigations.get(investigation) else continue
      expect participant.unanswered.is_empty()
      before = @stuck_at_start[at].get(id) else continue
      expect named.has(id)
      expect named[id].short >= before.short
      expect before.lost.all(helper => named[id].lost.has(helper))
    }
  }
}

// Waits until nothing more can be delivered. Then goes by what the network carried, and not by what
// the nodes recorded, to see which investigations are stalled and why.
fn Trial.settle(edit self) {
  @perform(:wait(none))
  @check_verdicts()

  var has_arrived = Map<Message, Bool>()
  for entry in @simulation.network.trace {
    :message(message) = entry.packet else continue
    edit arrived = has_arrived.get_or_insert(message, false)
    arrived = arrived or entry.fate is :delivered
  }

  var unanswered = Map<InvestigationId, Set<Probe>>(), holdups = Map<InvestigationId, Set<Link>>()
  for message, arrived in has_arrived {
    expect arrived or @cuts.has(Int(message.from), Int(message.to))
    :signal(investigation, signal) = message.body else continue
    if not arrived {
      holdups.get_or_insert(investigation, Set()).add(Link(message.from, message.to))
    }

    edit probes = unanswered.get_or_insert(investigation, Set())
    match signal {
      :probe(probe) => { probes.add(probe) }
      :reply(probe) => if arrived { probes.swap_remove(probe) }
    }
  }

  for at, outcome in @simulation.outcomes() {
    investigation = @simulation.investigations[at].id
    probes = unanswered.get(investigation)?.keys() else []
    owing = probes.filter(probe => probe.from == investigation.initiator).map(probe => probe.to)
    expect match outcome.conclusion {
      :verdict(_) => probes.is_empty()
      :no_verdict(listed, cuts) =>
        holdups.get(investigation) == cuts and not owing.is_empty() and listed == Set.of(owing)
    }
  }
}

// The model, if only the grants that have arrived counted.
fn Trial.waits_without_transit(self) -> List<Wait> {
  List.filled_by(@waits.size, id => {
    pending = @simulation.nodes[id].process.view.request.pending
    Wait { ..@waits[id], granted: @waits[id].granted.filter(by => not pending.has(ProcessId(by))) }
  })
}

// What a history came to, so that a test can tell that it has tried each of these.
type Ending = deadlock | no_deadlock | stalled | several_cuts | grant_behind_cut_matters

fn play_history(
  process_count: Size,
  step_count: Int,
  conditions: Conditions,
  has_aborts: Bool,
) -> Set<Ending> {
  var trial = Trial(process_count, conditions), endings = Set<Ending>()
  for _ in 0..step_count {
    trial.take_random_step(has_aborts)
    trial.check_verdicts()
  }

  // Nothing changes from here on, so for these the two truths are the same.
  for id in 0..process_count { trial.investigate(ProcessId(id)) }
  trial.investigate(none)
  trial.settle()

  stuck = model.deadlocked(trial.waits)
  endings.add(if stuck.is_empty() { :no_deadlock } else { :deadlock })
  if trial.simulation.outcomes().any(outcome => outcome.conclusion is :no_verdict(_, _)) {
    endings.add(:stalled)
  }

  if trial.cuts.pairs.size > 1 { endings.add(:several_cuts) }
  if model.deadlocked(trial.waits_without_transit()) != stuck {
    endings.add(:grant_behind_cut_matters)
  }

  while not trial.cuts.pairs.is_empty() {
    trial.heal_link()
    trial.settle()
  }

  outcomes = trial.simulation.outcomes()
  expect outcomes.all(outcome => outcome.conclusion is :verdict(_))
  expect outcomes.last()?.conclusion is some(:verdict(everyone)) and as_stuck(everyone) == stuck

  // Real grants alone decide who is running.
  for id, wait in trial.waits {
    expect trial.simulation.nodes[id].process.is_blocked() == wait.is_blocked()
  }

  endings
}

test "verdicts match the model while requests, grants, faults and investigations overlap" {
  process_count = each(2, 3, 5, 9)
  (loss, repeat) = each((0, 0), (0, 100), (25, 25), (60, 10))
  has_aborts = each(false, true)
  var endings = Set<Ending>()
  for seed in 0..120 {
    conditions = Conditions { seed: seed + 1000 * (loss + repeat), loss, repeat }
    endings.add_all(play_history(process_count, seed, conditions, has_aborts))
  }

  expect endings == Set.of(Ending.all)
}

type Cast = Int where 2 <= it <= 7
type Loss = Int where 0 <= it <= 70

test "the verdicts of a random history match the model, from any seed" (
  cast: Cast,
  steps: u8,
  seed: u32,
  loss: Loss,
  repeat: Percent,
) {
  for has_aborts in [false, true] {
    _ = play_history(cast, steps, Conditions { seed, loss, repeat }, has_aborts)
  }
}

test "a step waits for what's in transit, and is refused if that isn't enough" {
  expect error_of("request a 1 of b\ngrant b to a delay 9000\nrequest a 1 of b") is none
  expect error_of("request a 2 of b c\ngrant b to a\ngrant b to a\nrequest a 1 of b")
    == "4: a is still waiting for grants, so it can't request or grant"
  expect error_of("request a 1 of b\nrequest b 1 of c\ngrant b to a")
    == "3: b is still waiting for grants, so it can't request or grant"
  expect error_of("request a 1 of b\ngrant c to a") == "2: a hasn't asked c"
  expect error_of("cut a b\nrequest a 1 of b\ngrant b to a") == "3: a's request can't reach b"
}

test "a grant keeps its own errors, and the first line that's refused is the one reported" {
  expect error_of("request a 1 of b\ngrant b to c") == "2: c hasn't asked b"
  expect error_of("request a 1 of b\ngrant c to a\ninvestigate c") == "2: a hasn't asked c"
  expect error_of("request a 1 of b\ninvestigate c\ngrant c to a") == "2: no request names c"
  expect error_of("cut a b\nrequest a 1 of b\nheal a B\ngrant b to a") == "3: no request names B"
}

test "an abort waits for verdicts, even for a running process, but its name is checked first" {
  stalled = "request a 1 of b\ncut a b\ninvestigate b\ninvestigate a\ninvestigate\n"
  expect error_of("{stalled}abort b") == "6: the investigation on line 4 can't finish"
  expect error_of("{stalled}abort c") == "6: no request names c"
  expect error_of("{stalled}abort a\nabort c") == "6: the investigation on line 4 can't finish"
  expect error_of("{stalled}heal a b\nabort a") is none
}

test "an abandoned request can be granted, once it has arrived" {
  expect error_of("request a 1 of b\nabort a\ngrant b to a") is none
  expect error_of("cut a b\nrequest a 1 of b\nabort a\ngrant b to a")
    == "4: a's request can't reach b"
}

test "a resolve waits for earlier verdicts and for its own" {
  cut = "request a 1 of b\ncut a b\n"
  expect error_of("{cut}resolve a") == "3: the investigation on line 3 can't finish"
  expect error_of("{cut}investigate a\nresolve {each("", "a", "b")}")
    == "4: the investigation on line 3 can't finish"
  expect error_of("{cut}investigate a\nresolve c") == "4: no request names c"
  expect error_of("{cut}resolve b") is none
}

test "those that a resolve spares still need real grants" {
  resolved = "request a 1 of b\nrequest b 1 of a\nresolve\n"
  expect error_of("{resolved}request a 1 of b")
    == "4: a is still waiting for grants, so it can't request or grant"
  expect error_of("{resolved}grant b to a\nrequest a 1 of b") is none
}

test "a protect line's names are checked in its turn, as a cut's are" {
  keyword = each("cut", "protect")
  expect error_of("{keyword} b a\nrequest a 1 of b") is none
  expect error_of("request a 1 of b\ngrant c to a\n{keyword} a c") == "2: a hasn't asked c"
  expect error_of("request a 1 of b\n{keyword} a c\ngrant c to a") == "2: no request names c"
  expect error_of("request a 1 of b\n{keyword} d c\nabort c") == "2: no request names d"
  expect error_of("{keyword} a c\nwait a bit") == "2: expected wait [TICKS]"
}

test "a heal that's followed at once by a cut releases nothing, unless a wait is between them" {
  healed = "request a 1 of b\nwait\ncut a b\ngrant b to a\nheal a b\n"
  expect error_of("{healed}cut a b\nrequest a 1 of c")
    == "7: a is still waiting for grants, so it can't request or grant"
  expect error_of("{healed}{each("wait", "wait 0", "wait 1")}\ncut a b\nrequest a 1 of c") is none
}
