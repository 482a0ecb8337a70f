// Why the processes that are still short, once every probe is seen, are just the deadlocked ones.
part of investigation

spec fn World.is_finished(self) -> Bool {
  @parts.has(@initiator) and @parts[@initiator].tally.has_polled and every probe: Probe {
    if @sent.has(:probe(probe)) { @has_seen(probe) }
  }
}

spec fn World.is_named(self, id: ProcessId) -> Bool {
  @parts.has(@initiator) and @parts[@initiator].tally.findings.has(id)
}

spec fn World.is_polled(self, id: ProcessId) -> Bool {
  @parts.has(id) and @parts[id].tally.has_polled
}

spec fn World.is_free(self, id: ProcessId) -> Bool {
  @parts.has(id) and @parts[id].tally.request.is_met()
}

proof fn named_if_short(world: World, id: ProcessId) {
  require tallies_hold(world), world.is_finished()
  claim world.is_named(id) == (world.is_polled(id) and not world.is_free(id))
  claim if world.is_named(id) {
    world.parts[world.initiator].tally.findings[id] == world.parts[id].tally.finding()
  }

  initiator = world.parts[world.initiator].tally
  if initiator.findings.get(id) is some(finding) {
    report = Probe { from: id, to: world.initiator, purpose: :report(finding) }
    prove world.sent.has(:probe(report))
    prove is_justified(report, world.parts[id].tally, world.views)
  } else if world.is_polled(id) and not world.is_free(id) {
    report = Probe {
      from: id,
      to: world.initiator,
      purpose: :report(world.parts[id].tally.finding()),
    }

    prove world.sent.has(:probe(report))
    prove is_handled(report, initiator, world.sent)
  }
}

proof fn poll_spreads(world: World, waiter: ProcessId, helper: ProcessId) {
  require tallies_hold(world), world.is_finished(), world.is_polled(waiter)
  require awaits(world.parts[waiter].tally.view, helper)
  claim world.is_polled(helper)

  poll = Probe { from: waiter, to: helper, purpose: :poll }

  // Every probe has been seen, so the helper has acted on this one.
  prove is_handled(poll, world.parts[helper].tally, world.sent)
}

proof fn counted_helper_is_able(world: World, waiter: ProcessId, helper: ProcessId) {
  require tallies_hold(world), world.parts.has(waiter), pending(world.views, waiter).has(helper)
  require not world.parts[waiter].tally.request.pending.has(helper)
  claim world.is_free(helper) or is_granted(world.views, helper, waiter)

  grant = Probe { from: helper, to: waiter, purpose: :pretend_grant }
  prove world.has_seen(grant)
}

proof fn uncounted_helper_is_stuck(world: World, waiter: ProcessId, helper: ProcessId) {
  require tallies_hold(world),
    world.is_finished(),
    world.is_polled(waiter),
    not world.is_free(waiter)
  require world.parts[waiter].tally.request.pending.has(helper)
  claim world.is_named(helper) and not is_granted(world.views, helper, waiter)

  poll_spreads(world, waiter, helper)
  named_if_short(world, helper)
  notice = Probe { from: waiter, to: helper, purpose: :notify(world.views[waiter].request.number) }
  prove world.sent.has(:probe(notice))
  prove is_handled(notice, world.parts[helper].tally, world.sent)
  prove not was_sent(world.sent, helper, waiter, :pretend_grant)
}

proof fn finding_is_right(world: World, named: [ProcessId], id: ProcessId) {
  require tallies_hold(world), world.is_finished(), world.is_named(id)
  require every other: ProcessId { named.has(other) == world.is_named(other) }
  claim is_right(world.views, named, id, world.parts[world.initiator].tally.findings[id])

  named_if_short(world, id)
  left = world.parts[id].tally.request.pending
  helpers = pending(world.views, id)
  prove every helper in helpers {
    left.has(helper) == (named.has(helper) and not is_granted(world.views, helper, id))
  } by {
    named_if_short(world, helper)
    if left.has(helper) {
      uncounted_helper_is_stuck(world, id, helper)
    } else {
      counted_helper_is_able(world, id, helper)
    }
  }

  subset_size(left, world.views[id].request.pending)
  count_same(
    helpers,
    helper => left.has(helper),
    helper => named.has(helper) and not is_granted(world.views, helper, id),
  )
}

proof fn subset_size(subset: Set<ProcessId>, whole: Set<ProcessId>) {
  require every id in subset { whole.has(id) }
  claim whole.keys().count(id => subset.has(id)) == subset.size

  chosen = whole.keys().filter(id => subset.has(id))
  pigeonhole(chosen, id => id, subset.keys())
  pigeonhole(subset.keys(), id => id, chosen)
}

// The group is a deadlock, or would be if the members that haven't been reached never moved again.
pub spec fn World.is_trapped(self, group: [ProcessId]) -> Bool {
  every id in group { is_short(@views, group, id) or not @is_reached(id) }
}

spec fn frees_no_deadlock(world: World) -> Bool {
  every group: List<ProcessId> {
    if world.is_trapped(group) {
      every id in group { not (world.is_reached(id) and world.is_free(id)) }
    }
  }
}

proof fn deadlocks_are_kept(before: World, signal: Signal, after: World) {
  require is_delivery(before, signal, after), frees_no_deadlock(before)
  require tallies_hold(before), tallies_hold(after), causes_hold(before)
  require reaches(before, signal, after)
  claim frees_no_deadlock(after)

  me = signal.recipient()
  prove every group: List<ProcessId> {
    if after.is_trapped(group) {
      every id in group { not (after.is_reached(id) and after.is_free(id)) }
    }
  } by {
    prove before.is_trapped(group)
    if group.has(me) { member_stays_short(before, signal, after, group) }
  }
}

proof fn member_stays_short(before: World, signal: Signal, after: World, group: [ProcessId]) {
  require is_delivery(before, signal, after), tallies_hold(before), tallies_hold(after)
  require causes_hold(before), is_short(before.views, group, signal.recipient())
  require every id in group { not (before.is_reached(id) and before.is_free(id)) }
  claim not after.is_free(signal.recipient())

  me = signal.recipient()
  left = after.parts[me].tally.request.pending
  owing = pending(before.views, me)
    .filter(helper => group.has(helper) and not is_granted(before.views, helper, me))
  prove every helper in owing { left.has(helper) } by {
    owed_grant_stays_pending(before, signal, after, helper)
  }

  pigeonhole(owing, id => id, left.keys())
}

proof fn owed_grant_stays_pending(before: World, signal: Signal, after: World, helper: ProcessId) {
  require is_delivery(before, signal, after), tallies_hold(before), causes_hold(before)
  require pending(before.views, signal.recipient()).has(helper)
  require not (before.is_reached(helper) and before.is_free(helper))
  require not is_granted(before.views, helper, signal.recipient())
  claim after.parts[signal.recipient()].tally.request.pending.has(helper)

  me = signal.recipient()
  grant = Probe { from: helper, to: me, purpose: :pretend_grant }
  sender_is_justified(before, grant)
  prove not before.sent.has(:probe(grant))
  prove not before.has_seen(grant)
  prove not after.has_seen(grant)
}
