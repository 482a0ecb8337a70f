// Why a verdict has to come. No probe is sent twice, so there are only so many signals, and the
// investigation can't stand still once each of them has been delivered.
part of investigation

// What one signal does to the replies that a participant owes, and to those that it's owed.
spec fn progress_step(
  was: Participant,
  signal: Signal,
  now: Participant,
  sent: Set<Signal>,
) -> Bool {
  cause = new_probe(was, signal)
  wakes_initiator = was.is_initiator() and was.unanswered.is_empty() and cause is not none
  (every probe in now.unanswered {
    (was.unanswered.has(probe) and signal != :reply(probe)) or leads_to(was, signal, probe)
  })
    and (every probe: Probe {
      is_owed = cause == probe or (was.held == probe and not was.unanswered.is_empty())
      if is_owed { sent.has(:reply(probe)) or now.held == probe }
    })
    and if is_at_work(was) and not wakes_initiator { is_at_work(now) }
}

// A participant holds a reply back only while it waits for others. The initiator never does, and
// isn't idle until it has polled.
spec fn is_at_work(part: Participant) -> Bool {
  if part.is_initiator() {
    part.held is none and (part.tally.has_polled or not part.unanswered.is_empty())
  } else {
    part.held is none or not part.unanswered.is_empty()
  }
}

spec fn progress_holds(world: World) -> Bool {
  (every _, part in world.parts { is_at_work(part) })
    and (every id, part in world.parts {
      every probe in part.unanswered { probe.from == id and world.sent.has(:probe(probe)) }
    })
    and every probe: Probe {
      if world.has_seen(probe) {
        world.sent.has(:reply(probe)) or world.parts[probe.to].held == probe
      }
    }
}

// A signal that was delivered once has had its effect for good.
spec fn deliveries_hold(world: World, delivered: Set<Signal>) -> Bool {
  every signal in delivered {
    match signal {
      :probe(probe) => world.has_seen(probe)
      :reply(probe) => world.sent.has(:probe(probe)) and not world.is_unanswered(probe)
    }
  }
}

proof fn is_sent_once(world: World, signal: Signal, probe: Probe) {
  require tallies_hold(world), waves_hold(world), causes_hold(world)
  require world.sent.has(signal), world.parts.has(signal.recipient())
  require leads_to(world.parts[signal.recipient()], signal, probe)
  claim not world.sent.has(:probe(probe))

  signal_is_expected(world, signal)
}

proof fn progress_is_kept(
  before: World,
  signal: Signal,
  after: World,
  depths: SpecMap<ProcessId, Depth>,
) {
  require is_delivery(before, signal, after), is_exact_delivery(before, signal, after)
  require replies_hold(before, depths), tallies_hold(before), progress_holds(before)
  require before.parts.has(before.initiator)
  claim progress_holds(after)

  // An idle initiator gets no new probe, so it never has a reply to hold back.
  if before.parts[before.initiator].unanswered.is_empty() { all_is_seen(before, depths) }

  // Only the recipient's records change, and any probe that it adds to them has just been sent.
  prove every id, part in after.parts {
    every probe in part.unanswered { probe.from == id and after.sent.has(:probe(probe)) }
  } by {
    cases id == signal.recipient()
  }

  // A probe that it had seen keeps its reply, and a new one gets one.
  prove every probe: Probe {
    if after.has_seen(probe) {
      after.sent.has(:reply(probe)) or after.parts[probe.to].held == probe
    }
  } by {
    cases before.has_seen(probe)
  }
}

proof fn deliveries_are_kept(
  before: World,
  signal: Signal,
  after: World,
  delivered: Set<Signal>,
  now_delivered: Set<Signal>,
  depths: SpecMap<ProcessId, Depth>,
) {
  require is_delivery(before, signal, after), is_exact_delivery(before, signal, after)
  require replies_hold(before, depths),
    tallies_hold(before),
    waves_hold(before),
    causes_hold(before)
  require deliveries_hold(before, delivered)
  require every each in now_delivered { each == signal or delivered.has(each) }
  claim deliveries_hold(after, now_delivered)

  prove every probe: Probe {
    if leads_to(before.parts[signal.recipient()], signal, probe) {
      not before.sent.has(:probe(probe))
    }
  } by {
    is_sent_once(before, signal, probe)
  }

  prove if signal is :reply(probe) { before.sent.has(:probe(probe)) }
}

pub proof fn probes_are_accounted_for(investigation: Investigation) {
  spec world = investigation.world
  spec delivered = investigation.delivered
  claim are_accounted_for(world, delivered)
  claim if every signal in world.sent { delivered.has(signal) } { world.holds_every_probe() }

  prove every _, part in world.parts {
    every probe in part.unanswered {
      world.is_unanswered(probe) and is_accounted_for(world, delivered, probe)
    }
  } by {
    // A probe that was delivered has been seen, so its reply is either held or sent.
    prove if delivered.has(:probe(probe)) { world.has_seen(probe) }
  }
}

// A busy participant's probe would be held by a deeper one, which is busy too, and so on for ever.
proof fn is_idle_at_last(
  world: World,
  depths: SpecMap<ProcessId, Depth>,
  id: ProcessId,
  deepest: Int,
) {
  require replies_hold(world, depths), progress_holds(world), world.holds_every_probe()
  require every other, part in world.parts {
    part.is_initiator() == (other == world.initiator) and depth_of(depths, other) <= deepest
  }

  require world.parts.has(id)
  claim world.parts[id].unanswered.is_empty()
  decreases deepest - depth_of(depths, id)

  if world.parts[id].unanswered.keys().first() is some(probe) {
    is_idle_at_last(world, depths, probe.to, deepest)
  }
}

proof fn verdict_is_due(world: World, depths: SpecMap<ProcessId, Depth>) {
  require replies_hold(world, depths), tallies_hold(world), progress_holds(world)
  require world.parts.has(world.initiator)
  claim if world.holds_every_probe() { world.parts[world.initiator].unanswered.is_empty() }

  if world.holds_every_probe() {
    deepest = world.parts.keys().sum(id => depth_of(depths, id))
    is_idle_at_last(world, depths, world.initiator, deepest)
  }
}

// Each unanswered probe is being held, or else it or its reply is in transit.
pub spec fn are_accounted_for(world: World, delivered: Set<Signal>) -> Bool {
  every id, part in world.parts {
    every probe in part.unanswered {
      probe.from == id and is_accounted_for(world, delivered, probe)
    }
  }
}

pub spec fn is_accounted_for(world: World, delivered: Set<Signal>, probe: Probe) -> Bool {
  world.is_held(probe)
    or (world.sent.has(:probe(probe)) and not delivered.has(:probe(probe)))
    or (world.sent.has(:reply(probe)) and not delivered.has(:reply(probe)))
}

pub spec fn World.is_held(self, probe: Probe) -> Bool {
  @parts.has(probe.to) and @parts[probe.to].held == probe
}

pub spec fn World.holds_every_probe(self) -> Bool {
  every _, part in @parts {
    every probe in part.unanswered { @is_held(probe) }
  }
}

// Two probes of the same kind, from one process to another.
pub spec fn is_same_errand(one: Probe, other: Probe) -> Bool {
  one.from == other.from and one.to == other.to and match (one.purpose, other.purpose) {
    (:notify(_), :notify(_)) | (:report(_), :report(_)) => true
    else => one.purpose == other.purpose
  }
}
