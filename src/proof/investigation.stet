// One investigation as a whole, on the worst possible network. The participants are the program's
// own. Any signal that was ever sent can be delivered next, any number of times or never.
//
// The command doesn't use this module. It's here for the claims on `Investigation.verdict`, which
// watch.stet carries over to running nodes.
import ../participant { Participant, Signal, Verdict }
import ../process { View }
import ../request { ProcessId }
import ../tally { Finding, Probe, Purpose, Tally }
import ./deadlock {
  Views, awaits, can_proceed_in_order, is_deadlock, is_granted, is_short, is_update, keeps_grants,
  owed_by, pending,
}
import ./effect { Effect }

part step, replies, tallies, reach, verdicts, progress

pub type Investigation {
  pub readonly world: World,
  pub readonly delivered: Set<Signal> = Set(),
  depths: ProofOnly<SpecMap<ProcessId, Depth>>,
}
  claim @world.parts.has(@world.initiator)
  claim replies_hold(@world, @depths)
  claim tallies_hold(@world)
  claim waves_hold(@world)
  claim causes_hold(@world)
  claim is_rooted(@world)
  claim frees_no_deadlock(@world)
  claim progress_holds(@world)
  claim deliveries_hold(@world, @delivered)

// `views` has each process's view as the investigation begins.
pub fn Investigation.new(views: Views, initiator: ProcessId) -> Investigation {
  proved require views.has(initiator)
  claim identical(result.world.views, views) and result.world.initiator == initiator
  claim never panics
  claim is_just_started(result.world) and result.delivered.is_empty()

  var world = World { views, initiator, parts: participants(views, initiator), sent: Set() }
  start(edit world.parts[initiator], edit world.sent, proof_only(views))
  prove every id, part in world.parts { tally_holds(part, world.sent, views) } by {
    cases id == initiator
  }

  Investigation { world, depths: proof_only(SpecMap<ProcessId, Depth>()) }
}

pub fn Investigation.sent(self) -> List<Signal> {
  // However often signals are repeated, a process sends another at most one probe of each kind, and
  // each reply is to one of those.
  claim every one: Probe {
    every other: Probe {
      if result.has(:probe(one)) and result.has(:probe(other)) and is_same_errand(one, other) {
        one == other
      }
    }
  } by {
    sender_is_justified(@world, one)
    sender_is_justified(@world, other)
  }

  claim every probe: Probe { result.has(:probe(probe)) or not result.has(:reply(probe)) }

  @world.sent.keys()
}

// A process that no probe has reached is still free to request, grant and be granted.
pub fn Investigation.update(edit self, id: ProcessId, view: View) {
  proved require @world.parts.has(id) and not @world.is_reached(id)
  proved require keeps_grants(@world.views[id], view)
  claim never panics
  claim is_unreached_update(old @world, id, @world) and identical(@world.views[id], view)
  claim @world.is_untouched(id) and identical(@delivered, old @delivered)

  spec before = @world
  @world.update(id, view)
  proof update_is_harmless(before, id, @world, @depths)
}

pub fn Investigation.deliver(edit self, signal: Signal) {
  proved require @world.sent.has(signal), @world.parts.has(signal.recipient())
  claim identical(@world.views, old @world.views) and @world.initiator == old @world.initiator
  claim never panics
  claim has_taken_effect(old @world, signal, @world)
  claim reaches(old @world, signal, @world)
  claim every each: Signal {
    @delivered.has(each) == (each == signal or (old @delivered).has(each))
  }

  spec before = @world
  spec depths = @depths
  spec delivered = @delivered
  @world.deliver(signal)
  @delivered.add(signal)
  proof replies_are_kept(before, signal, @world, depths)
  proof tallies_are_kept(before, signal, @world)
  proof waves_are_kept(before, signal, @world, depths)
  proof causes_are_kept(before, signal, @world, depths)
  proof root_is_kept(before, signal, @world, depths)
  proof deadlocks_are_kept(before, signal, @world)
  proof progress_is_kept(before, signal, @world, depths)
  proof deliveries_are_kept(before, signal, @world, delivered, @delivered, depths)
  @depths = proof_only(next_depths(before, signal, depths))
}

pub fn Investigation.verdict(self) -> Verdict? {
  claim never panics
  claim identical(result, @world.parts[@world.initiator].verdict())

  // There's a verdict as soon as each signal has got through once.
  claim if every signal in @world.sent { @delivered.has(signal) } { result is not none }

  // Until then, some unanswered probe isn't being held by its recipient.
  claim if @world.holds_every_probe() { result is not none }

  // There's no verdict while any process has an unanswered probe.
  claim if result is not none {
    every id, part in @world.parts { part.unanswered.is_empty() }
  } by {
    is_idle_too(@world, @depths, id)
  }

  // A process that could gather enough grants is never named.
  claim every order: List<ProcessId> {
    if result is some(named) and can_proceed_in_order(@world.views, order) {
      every id in order { not named.has(id) }
    }
  }

  // Each named process is short by the replies that only other named processes could send.
  claim if result is some(named) {
    every id, finding in named { is_right(@world.views, named.keys(), id, finding) }
  }

  // It names every deadlocked process that it reached.
  claim every group: List<ProcessId> {
    if result is some(named) and @world.is_trapped(group) {
      every id in group { named.has(id) == @world.is_reached(id) }
    }
  }

  // It reaches the initiator and all that a reached process waits for, and names nobody else.
  claim if result is some(named) {
    @world.is_reached(@world.initiator)
      and @world.has_spread()
      and every id, _ in named { @world.is_reached(id) }
  }

  proof probes_are_accounted_for(self)
  proof verdict_is_due(@world, @depths)
  verdict = try @world.parts[@world.initiator].verdict()
  proof all_is_seen(@world, @depths)
  prove every id, finding in verdict { is_right(@world.views, verdict.keys(), id, finding) } by {
    finding_is_right(@world, verdict.keys(), id)
  }

  proof reached_are_polled(@world)
  prove every id: ProcessId {
    verdict.has(id) == (@world.is_reached(id) and not @world.is_free(id))
  } by {
    named_if_short(@world, id)
  }

  prove is_deadlock(@world.views, verdict.keys())
  prove every order: List<ProcessId> {
    if can_proceed_in_order(@world.views, order) {
      every id in order { not verdict.has(id) }
    }
  } by {
    deadlock.deadlocked_never_proceed(@world.views, verdict.keys(), order, order.size)
  }

  verdict
}

pub spec fn is_right(views: Views, named: [ProcessId], id: ProcessId, finding: Finding) -> Bool {
  views.has(id)
    and finding.needed == views[id].request.needed
    and finding.asked == views[id].request.asked
    and finding.lost.size == owed_by(views, named, id)
    and finding.asked - finding.lost.size < finding.needed
    and finding.lost.all_distinct(helper => helper)
    and every helper: ProcessId {
      finding.lost.has(helper)
        == (views[id].request.pending.has(helper)
          and named.has(helper)
          and not is_granted(views, helper, id))
    }
}

// This has no claims of its own, so that lemmas can compare it before and after a delivery.
pub data World {
  views: Views,
  initiator: ProcessId,
  parts: Map<ProcessId, Participant>,
  sent: Set<Signal>,
}

spec fn World.has_seen(self, probe: Probe) -> Bool {
  @parts.has(probe.to) and @parts[probe.to].seen.has(probe)
}

spec fn World.is_unanswered(self, probe: Probe) -> Bool {
  @parts.has(probe.from) and @parts[probe.from].unanswered.has(probe)
}

spec fn is_delivery(before: World, signal: Signal, after: World) -> Bool {
  me = signal.recipient()
  before.sent.has(signal)
    and before.parts.has(me)
    and after.parts.has(me)
    and after.initiator == before.initiator
    and identical(after.views, before.views)
    and (every id: ProcessId {
      id == me or identical(after.parts.get(id), before.parts.get(id))
    })
    and (every earlier in before.sent { after.sent.has(earlier) })
    and replies_step(before.parts[me], before.sent, signal, after.parts[me], after.sent)
    and waves_step(before.parts[me], before.sent, signal, after.parts[me], after.sent)
    and tally_holds(after.parts[me], after.sent, after.views)
}

spec fn is_exact_delivery(before: World, signal: Signal, after: World) -> Bool {
  me = signal.recipient()
  before.parts.has(me)
    and after.parts.has(me)
    and tally_step(before.parts[me], signal, after.parts[me])
    and probes_step(before.parts[me], before.sent, signal, after.sent)
    and progress_step(before.parts[me], signal, after.parts[me], after.sent)
}

pub spec fn World.is_untouched(self, id: ProcessId) -> Bool {
  @views.has(id) and identical(@parts.get(id), some(Participant(id, @initiator, @views[id])))
}

pub spec fn is_just_started(world: World) -> Bool {
  first = world.initiator
  world.views.has(first)
    and (every id: ProcessId { world.parts.has(id) == world.views.has(id) })
    and (every id: ProcessId { world.is_reached(id) == (id == first) })
    and (every id, _ in world.views { id == first or world.is_untouched(id) })
    and effect.of(Participant(first, first, world.views[first]), none) is some(done)
    and identical(world.parts[first], done.part)
    and every signal: Signal { world.sent.has(signal) == done.signals.has(signal) }
}

pub spec fn has_taken_effect(before: World, signal: Signal, after: World) -> Bool {
  me = signal.recipient()
  before.parts.has(me)
    and after.parts.has(me)
    and (every id: ProcessId {
      id == me or identical(after.parts.get(id), before.parts.get(id))
    })
    and effect.of(before.parts[me], signal) is some(done)
    and has_effect(done, before.sent, after.parts[me], after.sent)
}

fn World.deliver(edit self, signal: Signal) {
  proved require @sent.has(signal), @parts.has(signal.recipient())
  proved require tallies_hold(self), waves_hold(self)
  claim is_delivery(old self, signal, self)
  claim is_exact_delivery(old self, signal, self)
  claim has_taken_effect(old self, signal, self)

  proof signal_is_expected(self, signal)
  me = signal.recipient()
  spec before = self
  receive(edit @parts[me], edit @sent, signal)
  proof recipient_is_kept(before.parts[me], before.sent, signal, @parts[me], @sent, @views)
}

spec fn is_fresh(part: Participant, me: ProcessId, initiator: ProcessId, view: View) -> Bool {
  tally = part.tally
  tally.me == me
    and tally.initiator == initiator
    and identical(tally.view, view)
    and identical(tally.request, view.request)
    and not (tally.has_notified or tally.has_polled)
    and tally.waiters.is_empty()
    and tally.findings.is_empty()
    and part.seen.is_empty()
    and part.unanswered.is_empty()
    and part.held is none
}

fn participants(views: Views, initiator: ProcessId) -> Map<ProcessId, Participant> {
  claim every id: ProcessId { result.has(id) == views.has(id) }
  claim every id, part in result { is_fresh(part, id, initiator, views[id]) }
  claim every id, part in result { identical(part, Participant(id, initiator, views[id])) }

  var parts = Map<ProcessId, Participant>()
  for id, view in views { parts[id] = Participant(id, initiator, view) }
  parts
}

fn start(edit part: Participant, edit sent: Set<Signal>, views: ProofOnly<Views>) {
  proved require sent.is_empty(), views.has(part.tally.me)
  proved require is_fresh(part, part.tally.me, part.tally.me, views[part.tally.me])
  claim tally_holds(part, sent, views) and identical(part.tally.request, old part.tally.request)
  claim part.tally.me == old part.tally.me and part.is_initiator() and part.held is none
  claim every signal in sent {
    signal is :probe(probe) and probe.from == part.tally.me and part.unanswered.has(probe)
  }

  claim effect.of(old part, none) is some(done) and has_effect(done, old sent, part, sent)
  claim part.tally.waiters.is_empty() and is_at_work(part)
  claim every probe in part.unanswered { sent.has(:probe(probe)) }
  claim every probe: Probe {
    if sent.has(:probe(probe)) {
      match probe.purpose {
        :notify(_) | :poll => awaits(part.tally.view, probe.to)
        :pretend_grant | :report(_) => false
      }
    }
  }

  claim if part.tally.has_polled {
    every probe: Probe { not (sent.has(:probe(probe)) and is_first_wave(probe)) }
  }

  sent.extend(part.start())
}
