// Why an investigation among running nodes stays just like its twin.
part of watch

// Until a node joins, its part in the twin follows its running process.
spec fn has_same_parts(state: State, id: InvestigationId, world: World) -> Bool {
  world.initiator == id.initiator
    and state.has_started(id)
    and world.is_reached(id.initiator)
    and (every each: ProcessId {
      world.parts.has(each) == state.nodes.has(each)
        and world.views.has(each) == state.nodes.has(each)
    })
    and every each, node in state.nodes {
      identical(world.parts[each], part_of(node, id))
        and world.is_reached(each) == node.investigations.has(id)
        and identical(world.views[each], world.parts[each].tally.view)
    }
}

spec fn has_same_signals(state: State, id: InvestigationId, world: World) -> Bool {
  every message: Message {
    if state.sent.has(:message(message)) and signal_of(message, id) is some(signal) {
      world.sent.has(signal) and message.to == signal.recipient()
    }
  }
}

// Nobody has heard of an investigation before it starts, so it can't inherit another's tallies.
proof fn twins_begin_alike(before: State, id: InvestigationId, after: State, world: World) {
  require is_step(before, id.initiator, :investigate, after)
  require is_faithful_step(before, id.initiator, :investigate, after)
  require views_are_current(before), messages_hold(before), records_hold(before)
  require is_about(:investigate, before.nodes[id.initiator], id)
  require is_just_started(world),
    world.initiator == id.initiator,
    identical(world.views, before.views)
  require every each, part in world.parts { identical(world.views[each], part.tally.view) }
  claim has_same_parts(after, id, world)
  claim has_same_signals(after, id, world)

  prove not before.has_started(id)
  prove every _, node in before.nodes { not node.investigations.has(id) }
}

proof fn signal_keeps_twins(
  before: State,
  mover: ProcessId,
  move: Move,
  after: State,
  id: InvestigationId,
  was: World,
  signal: Signal,
  now: World,
) {
  require is_step(before, mover, move, after), is_faithful_step(before, mover, move, after)
  require is_about(move, before.nodes[mover], id),
    cause_of(move) == signal,
    mover == signal.recipient()
  require has_same_parts(before, id, was), has_same_signals(before, id, was)
  require has_taken_effect(was, signal, now), reaches(was, signal, now)
  require identical(now.views, was.views), now.initiator == was.initiator
  require identical(now.parts[mover].tally.view, was.parts[mover].tally.view)
  claim has_same_parts(after, id, now)
  claim has_same_signals(after, id, now)
}

proof fn other_move_keeps_twins(
  before: State,
  mover: ProcessId,
  move: Move,
  after: State,
  id: InvestigationId,
  was: World,
  now: World,
) {
  require is_step(before, mover, move, after), views_are_current(after)
  require not is_about(move, before.nodes[mover], id)
  require has_same_parts(before, id, was), has_same_signals(before, id, was)
  require follows(was, mover, after.views, now)
  claim has_same_parts(after, id, now)
  claim has_same_signals(after, id, now)
}

// The twin takes the mover's new view, unless it has frozen one.
spec fn follows(was: World, mover: ProcessId, views: Views, now: World) -> Bool {
  if was.is_reached(mover) {
    identical(now, was)
  } else {
    is_unreached_update(was, mover, now)
      and now.is_untouched(mover)
      and identical(now.views.get(mover), views.get(mover))
  }
}

// Each of the twin's signals is in a message, and was delivered if that was.
spec fn has_same_deliveries(
  state: State,
  id: InvestigationId,
  sent: Set<Signal>,
  delivered: Set<Signal>,
) -> Bool {
  (every signal in sent { is_carried(state, id, signal) }) and every message: Message {
    if state.sent.has(:receipt(message)) and signal_of(message, id) is some(signal) {
      delivered.has(signal)
    }
  }
}

spec fn is_carried(state: State, id: InvestigationId, signal: Signal) -> Bool {
  any message: Message {
    state.sent.has(:message(message)) and signal_of(message, id) == signal
  }
}

proof fn first_signals_are_sent(
  before: State,
  id: InvestigationId,
  after: State,
  world: World,
  delivered: Set<Signal>,
) {
  require is_step(before, id.initiator, :investigate, after)
  require is_faithful_step(before, id.initiator, :investigate, after)
  require views_are_current(before),
    messages_hold(before),
    records_hold(before),
    receipts_hold(before)
  require is_about(:investigate, before.nodes[id.initiator], id)
  require is_just_started(world),
    world.initiator == id.initiator,
    identical(world.views, before.views)
  claim has_same_deliveries(after, id, world.sent, delivered)

  prove not before.has_started(id)
  prove every signal in world.sent { is_carried(after, id, signal) } by {
    prove after.has_sent(id.initiator, signal.recipient(), :signal(id, signal))
  }
}

proof fn signal_keeps_deliveries(
  before: State,
  mover: ProcessId,
  move: Move,
  after: State,
  id: InvestigationId,
  was: World,
  delivered: Set<Signal>,
  signal: Signal,
  now: World,
  now_delivered: Set<Signal>,
) {
  require is_step(before, mover, move, after), is_faithful_step(before, mover, move, after)
  require is_about(move, before.nodes[mover], id),
    cause_of(move) == signal,
    mover == signal.recipient()
  require has_same_parts(before, id, was), has_same_deliveries(before, id, was.sent, delivered)
  require has_taken_effect(was, signal, now), views_are_current(before)
  require now_delivered.has(signal), every each in delivered { now_delivered.has(each) }
  claim has_same_deliveries(after, id, now.sent, now_delivered)

  prove every each in now.sent { is_carried(after, id, each) } by {
    if was.sent.has(each) {
      prove is_carried(before, id, each)
    } else {
      prove after.has_sent(mover, each.recipient(), :signal(id, each))
    }
  }
}

proof fn other_move_keeps_deliveries(
  before: State,
  mover: ProcessId,
  move: Move,
  after: State,
  id: InvestigationId,
  sent: Set<Signal>,
  delivered: Set<Signal>,
) {
  require is_step(before, mover, move, after), not is_about(move, before.nodes[mover], id)
  require has_same_deliveries(before, id, sent, delivered)
  claim has_same_deliveries(after, id, sent, delivered)
}

proof fn missing_signal_is_resent(
  state: State,
  id: InvestigationId,
  sent: Set<Signal>,
  delivered: Set<Signal>,
) {
  require messages_hold(state), has_same_deliveries(state, id, sent, delivered)
  claim (every signal in sent { delivered.has(signal) })
    or any message: Message { is_missing(state, id, message) }
}

proof fn some_probe_is_stranded(
  state: State,
  id: InvestigationId,
  world: World,
  delivered: Set<Signal>,
) {
  require has_same_parts(state, id, world), are_accounted_for(world, delivered)
  claim world.holds_every_probe() or any probe: Probe { is_stranded(state, id, probe) }

  prove every each, part in world.parts {
    every probe in part.unanswered { world.is_held(probe) or is_stranded(state, id, probe) }
  } by {
    prove probe.from == each and state.nodes.has(each)
  }
}

proof fn signal_is_undelivered(
  state: State,
  id: InvestigationId,
  sent: Set<Signal>,
  delivered: Set<Signal>,
  signal: Signal,
) {
  require messages_hold(state), has_same_deliveries(state, id, sent, delivered)
  claim if sent.has(signal) and not delivered.has(signal) { is_undelivered(state, id, signal) }
}
