// Why an initiator whose own probes are answered knows that everyone's are.
part of investigation

// What one signal can do to a participant's records of probes and replies.
spec fn replies_step(
  was: Participant,
  sent_before: Set<Signal>,
  signal: Signal,
  now: Participant,
  sent: Set<Signal>,
) -> Bool {
  (every probe: Probe {
    now.seen.has(probe) == (was.seen.has(probe) or signal == :probe(probe))
  })
    and (every probe in was.unanswered { signal == :reply(probe) or now.unanswered.has(probe) })
    and (every probe: Probe {
      if sent.has(:probe(probe)) and not sent_before.has(:probe(probe)) {
        probe.from == signal.recipient() and now.unanswered.has(probe)
      }
    })
    and (every probe: Probe {
      if sent.has(:reply(probe)) and not sent_before.has(:reply(probe)) {
        (signal == :probe(probe) and not was.seen.has(probe) and now.held == was.held)
          or (was.held == probe and now.held is none)
      }
    })
    and if was.unanswered.is_empty() and not now.unanswered.is_empty() {
      signal is :probe(probe) and not was.seen.has(probe) and now.held == probe
    } else {
      now.held == was.held or (now.held is none and now.unanswered.is_empty())
    }
}

// How many held replies lie between a busy participant and the initiator.
spec data Depth { value: Int }

spec fn depth_of(depths: SpecMap<ProcessId, Depth>, id: ProcessId) -> Int {
  claim result >= 0

  if depths.get(id) is some(depth) { max(depth.value, 0) } else { 0 }
}

// A probe stays unanswered at least until it's seen, and the held replies form a tree that leads
// from each busy participant to the initiator.
spec fn replies_hold(world: World, depths: SpecMap<ProcessId, Depth>) -> Bool {
  (every probe: Probe {
    if world.sent.has(:probe(probe)) { world.is_unanswered(probe) or world.has_seen(probe) }
  })
    and (every probe: Probe {
      if world.sent.has(:reply(probe)) {
        world.has_seen(probe) and world.parts[probe.to].held != probe
      }
    })
    and (every id, part in world.parts {
      if part.held is some(probe) { probe.to == id and part.seen.has(probe) }
    })
    and (every id, part in world.parts {
      if id != world.initiator and not part.unanswered.is_empty() {
        part.held is some(probe)
          and world.is_unanswered(probe)
          and depth_of(depths, probe.from) < depth_of(depths, id)
      }
    })
}

spec fn next_depths(
  before: World,
  signal: Signal,
  depths: SpecMap<ProcessId, Depth>,
) -> SpecMap<ProcessId, Depth> {
  if signal is :probe(probe)
      and before.parts.get(probe.to) is some(part)
      and part.unanswered.is_empty() {
    depths.with_entry(probe.to, Depth { value: depth_of(depths, probe.from) + 1 })
  } else {
    depths
  }
}

proof fn replies_are_kept(
  before: World,
  signal: Signal,
  after: World,
  depths: SpecMap<ProcessId, Depth>,
) {
  require is_delivery(before, signal, after), replies_hold(before, depths)
  claim replies_hold(after, next_depths(before, signal, depths))
}

proof fn is_idle_too(world: World, depths: SpecMap<ProcessId, Depth>, id: ProcessId) {
  require replies_hold(world, depths), world.parts.has(id), world.parts.has(world.initiator)
  require every probe in world.parts[world.initiator].unanswered { world.sent.has(:reply(probe)) }
  claim id == world.initiator or world.parts[id].unanswered.is_empty()
  decreases depth_of(depths, id)

  if id != world.initiator
      and not world.parts[id].unanswered.is_empty()
      and world.parts[id].held is some(probe) {
    is_idle_too(world, depths, probe.from)
  }
}

proof fn all_is_seen(world: World, depths: SpecMap<ProcessId, Depth>) {
  require replies_hold(world, depths), world.parts.has(world.initiator)
  require every probe in world.parts[world.initiator].unanswered { world.sent.has(:reply(probe)) }
  claim every probe: Probe {
    if world.sent.has(:probe(probe)) { world.has_seen(probe) }
  } by {
    if world.parts.has(probe.from) { is_idle_too(world, depths, probe.from) }
  }
}
