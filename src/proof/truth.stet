// Why views that were frozen at different moments tell the truth about the running processes.
part of watch

// A group that the frozen views show as deadlocked hasn't moved since they were frozen. The first
// member to move would have needed a grant that another had sent, and that one's view would show
// it.
spec fn trapped_are_unmoved(views: Views, world: World) -> Bool {
  every group: List<ProcessId> {
    if world.is_trapped(group) { are_unmoved(world.views, views, group) }
  }
}

// Only the frozen views can differ from the running ones.
spec fn is_current_until_frozen(views: Views, world: World) -> Bool {
  every id: ProcessId {
    world.views.has(id) == views.has(id)
      and (world.is_reached(id) or identical(world.views.get(id), views.get(id)))
  }
}

proof fn nothing_has_moved(base: Views, now: Views) {
  require every id: ProcessId { identical(now.get(id), base.get(id)) }
  claim every group: List<ProcessId> { are_unmoved(base, now, group) }
}

proof fn twin_is_current(state: State, id: InvestigationId, world: World) {
  require views_are_current(state), has_same_parts(state, id, world)
  claim is_current_until_frozen(state.views, world)
}

// A move freezes the mover's view, or finds it frozen, or else updates it.
spec fn is_view_step(was: World, mover: ProcessId, now: World) -> Bool {
  if now.is_reached(mover) {
    identical(now.views, was.views)
      and every id: ProcessId { now.is_reached(id) == (was.is_reached(id) or id == mover) }
  } else {
    is_unreached_update(was, mover, now)
  }
}

proof fn trapped_stay_unmoved(
  before: Views,
  mover: ProcessId,
  after: Views,
  was: World,
  now: World,
) {
  require is_move(before, mover, after), is_view_step(was, mover, now)
  require is_current_until_frozen(after, now), trapped_are_unmoved(before, was)
  claim trapped_are_unmoved(after, now)

  prove every group: List<ProcessId> {
    if now.is_trapped(group) { are_unmoved(now.views, after, group) }
  } by {
    if now.is_reached(mover) {
      prove was.is_trapped(group)
      moves.stays_unmoved(was.views, before, mover, after, group)
    } else {
      investigation.was_trapped(was, mover, now, group)
      prove are_unmoved(was.views, before, group)
      prove every id in group { is_unmoved(now.views, after, group, id) } by { cases id == mover }
    }
  }
}

proof fn verdict_is_true(views: Views, world: World, named: Verdict) {
  require trapped_are_unmoved(views, world)
  require every id, finding in named { is_right(world.views, named.keys(), id, finding) }
  claim every id, finding in named { is_right(views, named.keys(), id, finding) }
  claim is_deadlock(views, named.keys())
  claim every order: List<ProcessId> {
    if can_proceed_in_order(views, order) {
      every id in order { not named.has(id) }
    }
  }

  prove every id, finding in named { is_right(views, named.keys(), id, finding) } by {
    moves.is_owed_the_same(world.views, views, named.keys(), id)
  }

  prove every order: List<ProcessId> {
    if can_proceed_in_order(views, order) {
      every id in order { not named.has(id) }
    }
  } by {
    deadlock.deadlocked_never_proceed(views, named.keys(), order, order.size)
  }
}

// A deadlock from before the investigation shows in every view, whenever that was frozen.
spec fn deadlocks_last(at_start: Views, views: Views, frozen: Views) -> Bool {
  every group: List<ProcessId> {
    if is_deadlock(at_start, group) {
      are_unmoved(at_start, views, group) and are_unmoved(at_start, frozen, group)
    }
  }
}

proof fn deadlocks_still_last(
  at_start: Views,
  before: Views,
  mover: ProcessId,
  after: Views,
  was: World,
  now: World,
) {
  require is_move(before, mover, after), is_view_step(was, mover, now)
  require is_current_until_frozen(after, now), deadlocks_last(at_start, before, was.views)
  claim deadlocks_last(at_start, after, now.views)

  prove every group: List<ProcessId> {
    if is_deadlock(at_start, group) {
      are_unmoved(at_start, after, group) and are_unmoved(at_start, now.views, group)
    }
  } by {
    moves.stays_unmoved(at_start, before, mover, after, group)
  }
}

proof fn verdict_misses_nothing(
  at_start: Views,
  world: World,
  named: Verdict,
  group: [ProcessId],
  id: ProcessId,
) {
  require is_deadlock(at_start, group), are_unmoved(at_start, world.views, group)
  require if world.is_trapped(group) {
    every member in group { named.has(member) == world.is_reached(member) }
  }

  require every each, finding in named { is_right(world.views, named.keys(), each, finding) }
  require world.has_spread(), group.has(id), world.is_reached(id)
  claim named.has(id) and named[id].lost.size >= owed_by(at_start, group, id)

  moves.stays_deadlocked(at_start, world.views, group)
  moves.is_owed_the_same(at_start, world.views, group, id)
  prove world.is_trapped(group)
  prove every helper in pending(world.views, id) { world.is_reached(helper) }

  deadlock.count_implied(
    pending(world.views, id),
    helper => group.has(helper) and not is_granted(world.views, helper, id),
    helper => named.keys().has(helper) and not is_granted(world.views, helper, id),
  )
}

spec fn knots_are_deadlocks(views: Views, named: Verdict) -> Bool {
  every group: List<ProcessId> {
    is_knot(named, group) == (is_deadlock(views, group) and every id in group { named.has(id) })
  }
}

proof fn findings_show_every_deadlock(views: Views, named: Verdict) {
  require every id, finding in named { is_right(views, named.keys(), id, finding) }
  claim knots_are_deadlocks(views, named)

  prove every group: List<ProcessId> {
    every id in group {
      if every member in group { named.has(member) } {
        named[id].lost.count(helper => group.has(helper)) == owed_by(views, group, id)
      }
    }
  } by {
    finding_shows_what_is_owed(views, named, group, id)
  }
}

proof fn finding_shows_what_is_owed(
  views: Views,
  named: Verdict,
  group: [ProcessId],
  id: ProcessId,
) {
  require named.has(id), is_right(views, named.keys(), id, named[id])
  require every member in group { named.has(member) }
  claim named[id].lost.count(helper => group.has(helper)) == owed_by(views, group, id)

  listed = named[id].lost.filter(helper => group.has(helper))
  owed =
    pending(views, id).filter(helper => group.has(helper) and not is_granted(views, helper, id))

  // The two lists have the same members, with no repeats, so they're the same size.
  prove every helper in owed { views[id].request.pending.has(helper) }
  prove every helper in owed { named.keys().has(helper) }
  prove every helper in owed { named[id].lost.has(helper) }
  prove every helper: ProcessId { listed.has(helper) == owed.has(helper) }
  pigeonhole(listed, helper => helper, owed)
  pigeonhole(owed, helper => helper, listed)
}
