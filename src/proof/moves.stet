// What running processes can do to their views short of an abort, and why none of it gets them out
// of a deadlock. This calls none of the program.
import ../process { View }
import ../request { ProcessId }
import ./deadlock { Views, is_deadlock, is_granted, is_short, is_update, owed_by, pending }

pub spec fn is_blocked(view: View) -> Bool {
  view.request.asked - view.request.pending.size < view.request.needed
}

// The process has neither requested nor granted in between, though grants may have reached it.
pub spec fn has_only_waited(was: View, now: View) -> Bool {
  identical(now.granted, was.granted)
    and now.request.number == was.request.number
    and now.request.needed == was.request.needed
    and now.request.asked == was.request.asked
    and every helper in now.request.pending { was.request.pending.has(helper) }
}

// One process acts. If it's blocked, all that it can do is to count grants that were really sent.
pub spec fn is_move(before: Views, id: ProcessId, after: Views) -> Bool {
  is_update(before, id, after)
    and if is_blocked(before[id]) {
      has_only_waited(before[id], after[id]) and every helper in before[id].request.pending {
        after[id].request.pending.has(helper) or is_granted(before, helper, id)
      }
    }
}

// Since `base`, this process has only waited, and has had nothing that the group owed it.
pub spec fn is_unmoved(base: Views, now: Views, group: [ProcessId], id: ProcessId) -> Bool {
  base.has(id) == now.has(id)
    and if base.has(id) {
      has_only_waited(base[id], now[id]) and every helper in base[id].request.pending {
        now[id].request.pending.has(helper) or not group.has(helper) or is_granted(base, helper, id)
      }
    }
}

pub spec fn are_unmoved(base: Views, now: Views, group: [ProcessId]) -> Bool {
  every id in group { is_unmoved(base, now, group, id) }
}

pub proof fn is_owed_the_same(base: Views, now: Views, group: [ProcessId], id: ProcessId) {
  require are_unmoved(base, now, group), group.has(id), is_short(base, group, id)
  claim owed_by(now, group, id) == owed_by(base, group, id)
  claim is_short(now, group, id) and is_blocked(now[id])

  prove every helper in group { is_granted(now, helper, id) == is_granted(base, helper, id) }

  owed = pending(base, id).filter(helper => group.has(helper) and not is_granted(base, helper, id))
  left = pending(now, id).filter(helper => group.has(helper) and not is_granted(now, helper, id))

  // The two lists have the same members, with no repeats, so they're the same size.
  prove every helper in owed { now[id].request.pending.has(helper) }
  prove every helper in owed { pending(now, id).has(helper) }
  prove every helper in left { base[id].request.pending.has(helper) }
  prove every helper in left { pending(base, id).has(helper) }
  prove every helper: ProcessId { owed.has(helper) == left.has(helper) }
  prove owed.all_distinct(helper => helper)
  prove left.all_distinct(helper => helper)
  pigeonhole(owed, helper => helper, left)
  pigeonhole(left, helper => helper, owed)
}

// A member that's short is blocked, and the other members have sent it nothing since `base`.
pub proof fn stays_unmoved(
  base: Views,
  before: Views,
  mover: ProcessId,
  after: Views,
  group: [ProcessId],
) {
  require are_unmoved(base, before, group), is_move(before, mover, after)
  require is_short(base, group, mover) or not group.has(mover)
  claim are_unmoved(base, after, group)

  if group.has(mover) {
    is_owed_the_same(base, before, group, mover)
    prove every helper in group {
      is_granted(before, helper, mover) == is_granted(base, helper, mover)
    }
  }
}

pub proof fn stays_deadlocked(base: Views, now: Views, group: [ProcessId]) {
  require are_unmoved(base, now, group), is_deadlock(base, group)
  claim is_deadlock(now, group)
  claim every id in group { is_blocked(now[id]) }

  prove every id in group { is_short(now, group, id) and is_blocked(now[id]) } by {
    is_owed_the_same(base, now, group, id)
  }
}

pub proof fn no_move_ends_a_deadlock(before: Views, mover: ProcessId, after: Views) {
  require is_move(before, mover, after)
  claim every group: List<ProcessId> {
    if is_deadlock(before, group) {
      is_deadlock(after, group) and every id in group { is_blocked(after[id]) }
    }
  } by {
    // No member has moved, so each is owed just what it was.
    stays_unmoved(before, before, mover, after, group)
    stays_deadlocked(before, after, group)
  }
}
