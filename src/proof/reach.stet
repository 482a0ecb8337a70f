// Why a process can carry on, and change its view, until a probe first reaches it.
part of investigation

// Only the view of a process that has been reached is frozen.
pub spec fn World.is_reached(self, id: ProcessId) -> Bool {
  @parts.has(id) and @parts[id].tally.has_notified
}

spec fn World.has_seen_notice(self, waiter: ProcessId, helper: ProcessId) -> Bool {
  @views.has(waiter) and @has_seen(Probe {
    from: waiter,
    to: helper,
    purpose: :notify(@views[waiter].request.number),
  })
}

spec fn World.has_cause(self, probe: Probe) -> Bool {
  @is_reached(probe.from) and match probe.purpose {
    :notify(_) => awaits(@parts[probe.from].tally.view, probe.to)
    :pretend_grant => @has_seen_notice(probe.to, probe.from)
    :poll => true
    :report(_) => probe.to == @initiator
  }
}

// Nothing is sent by a process that hasn't been reached, and nothing is granted to one.
spec fn causes_hold(world: World) -> Bool {
  (every probe: Probe {
    if world.sent.has(:probe(probe)) { world.has_cause(probe) }
  })
    and every id, part in world.parts {
      every waiter in part.tally.waiters {
        world.has_seen_notice(waiter, id) and not is_granted(world.views, id, waiter)
      }
    }
}

proof fn causes_are_kept(
  before: World,
  signal: Signal,
  after: World,
  depths: SpecMap<ProcessId, Depth>,
) {
  require is_delivery(before, signal, after), is_exact_delivery(before, signal, after)
  require replies_hold(before, depths), tallies_hold(before), waves_hold(before)
  require causes_hold(before), before.parts.has(before.initiator)
  claim causes_hold(after)
  claim reaches(before, signal, after)

  only_a_notice_reaches(before, signal)
  signal_is_expected(before, signal)
  prove reaches(before, signal, after)
  prove every probe: Probe {
    if before.has_seen(probe) { after.has_seen(probe) }
  }

  prove every probe: Probe {
    if after.sent.has(:probe(probe)) { after.has_cause(probe) }
  } by {
    cases before.sent.has(:probe(probe))
  }
}

pub spec fn reaches(before: World, signal: Signal, after: World) -> Bool {
  every id: ProcessId {
    after.is_reached(id) == (before.is_reached(id) or id == signal.recipient())
  }
}

proof fn only_a_notice_reaches(world: World, signal: Signal) {
  require tallies_hold(world),
    waves_hold(world),
    causes_hold(world),
    world.parts.has(world.initiator)
  require world.sent.has(signal),
    every probe: Probe {
      if world.sent.has(:reply(probe)) { world.has_seen(probe) }
    }

  claim world.is_reached(signal.recipient())
    or (signal is :probe(probe) and probe.purpose is :notify(_) and not world.has_seen(probe))

  match signal {
    // A reply goes to the sender of its probe.
    :reply(probe) => { prove world.sent.has(:probe(probe)) }
    :probe(probe) => {
      sender = world.parts[probe.from].tally
      if probe.purpose is :pretend_grant {
        notice = Probe {
          from: probe.to,
          to: probe.from,
          purpose: :notify(world.views[probe.to].request.number),
        }

        prove world.sent.has(:probe(notice))
      } else if probe.purpose is :poll {
        notice = Probe { ..probe, purpose: :notify(sender.view.request.number) }
        prove world.has_seen(notice)
        prove is_handled(notice, world.parts[probe.to].tally, world.sent)
      } else if world.has_seen(probe) {
        prove is_handled(probe, world.parts[probe.to].tally, world.sent)
      }
    }
  }
}

pub spec fn is_unreached_update(before: World, id: ProcessId, after: World) -> Bool {
  before.parts.has(id)
    and after.parts.has(id)
    and not before.is_reached(id)
    and after.initiator == before.initiator
    and identical(after.sent, before.sent)
    and is_update(before.views, id, after.views)
    and is_fresh(after.parts[id], id, after.initiator, after.views[id])
    and every other: ProcessId {
      other == id or identical(after.parts.get(other), before.parts.get(other))
    }
}

fn World.update(edit self, id: ProcessId, view: View) {
  proved require @parts.has(id) and not @is_reached(id)
  proved require @views.has(id) and keeps_grants(@views[id], view)
  claim is_unreached_update(old self, id, self) and identical(@views[id], view)
  claim @is_untouched(id)

  @views[id] = view
  @parts[id] = Participant(id, @initiator, view)
}

proof fn update_is_harmless(
  before: World,
  id: ProcessId,
  after: World,
  depths: SpecMap<ProcessId, Depth>,
) {
  require is_unreached_update(before, id, after), before.parts.has(before.initiator)
  require replies_hold(before, depths), tallies_hold(before), waves_hold(before)
  require causes_hold(before), is_rooted(before), frees_no_deadlock(before), progress_holds(before)
  claim replies_hold(after, depths)
  claim tallies_hold(after)
  claim waves_hold(after)
  claim causes_hold(after)
  claim is_rooted(after)
  claim frees_no_deadlock(after)
  claim progress_holds(after)
  claim every probe: Probe { after.has_seen(probe) == before.has_seen(probe) }

  prove every probe: Probe { after.has_seen(probe) == before.has_seen(probe) } by {
    if before.has_seen(probe) { only_a_notice_reaches(before, :probe(probe)) }
  }

  prove every helper: ProcessId { not before.has_seen_notice(id, helper) } by {
    notice = Probe { from: id, to: helper, purpose: :notify(before.views[id].request.number) }
    prove not before.sent.has(:probe(notice))
  }

  prove every _, part in after.parts { tally_holds(part, after.sent, after.views) } by {
    prove has_justified_all(part.tally, after.sent, after.views)
  }

  prove every group: List<ProcessId> {
    if after.is_trapped(group) { before.is_trapped(group) }
  } by {
    was_trapped(before, id, after, group)
  }
}

pub proof fn was_trapped(before: World, id: ProcessId, after: World, group: [ProcessId]) {
  require is_unreached_update(before, id, after), after.is_trapped(group)
  claim before.is_trapped(group)

  prove every member in group {
    if before.is_reached(member) { is_short(before.views, group, member) }
  } by {
    deadlock.was_short(before.views, id, after.views, group, member)
  }
}

// No notice leads out of the group.
spec fn is_closed(sent: Set<Signal>, group: [ProcessId]) -> Bool {
  every probe: Probe {
    if sent.has(:probe(probe)) and probe.purpose is :notify(_) and group.has(probe.from) {
      group.has(probe.to)
    }
  }
}

// Notices lead from the initiator to every process that has been reached.
spec fn is_rooted(world: World) -> Bool {
  every group: List<ProcessId> {
    if group.has(world.initiator) and is_closed(world.sent, group) {
      every id: ProcessId { group.has(id) or not world.is_reached(id) }
    }
  }
}

proof fn root_is_kept(
  before: World,
  signal: Signal,
  after: World,
  depths: SpecMap<ProcessId, Depth>,
) {
  require is_delivery(before, signal, after), reaches(before, signal, after)
  require replies_hold(before, depths), tallies_hold(before), waves_hold(before)
  require causes_hold(before), before.parts.has(before.initiator), is_rooted(before)
  claim is_rooted(after)

  only_a_notice_reaches(before, signal)
  prove every group: List<ProcessId> {
    if is_closed(after.sent, group) { is_closed(before.sent, group) }
  }
}

// Whoever a reached process waits for has been reached too.
pub spec fn World.has_spread(self) -> Bool {
  every id, view in @views {
    every helper: ProcessId {
      if @is_reached(id) and awaits(view, helper) { @is_reached(helper) }
    }
  }
}

proof fn reached_are_polled(world: World) {
  require tallies_hold(world), causes_hold(world), is_rooted(world), world.is_finished()
  claim every id: ProcessId { world.is_polled(id) == world.is_reached(id) }
  claim world.has_spread()

  polled = world.parts.keys().filter(id => world.is_polled(id))
  prove every id: ProcessId { polled.has(id) == world.is_polled(id) }

  // A poll follows each notice, so no notice leads away from the polled processes.
  prove every probe: Probe {
    if world.sent.has(:probe(probe)) and probe.purpose is :notify(_) and polled.has(probe.from) {
      polled.has(probe.to)
    }
  } by {
    // A poll follows each notice that its sender had sent.
    poll_spreads(world, probe.from, probe.to)
  }

  prove is_closed(world.sent, polled)
  prove every id, view in world.views {
    every helper: ProcessId {
      if world.is_reached(id) and awaits(view, helper) { world.is_polled(helper) }
    }
  } by {
    poll_spreads(world, id, helper)
  }
}
