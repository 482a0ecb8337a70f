// What deadlock means, given the view that each process froze. This calls none of the program.
import ../process { View }
import ../request { ProcessId }

pub type Views = Map<ProcessId, View>

// The helper has sent a grant for the waiter's request, whether or not it has arrived.
pub spec fn is_granted(views: Views, helper: ProcessId, waiter: ProcessId) -> Bool {
  views.has(helper)
    and views.has(waiter)
    and views[helper].granted.get(waiter) is some(number)
    and number >= views[waiter].request.number
}

// The helpers whose grants haven't reached this process.
pub spec fn pending(views: Views, waiter: ProcessId) -> [ProcessId] {
  if views.has(waiter) { views[waiter].request.pending.keys() } else { [] }
}

// How many of its replies a process can only get from members of the group.
pub spec fn owed_by(views: Views, group: [ProcessId], waiter: ProcessId) -> Int {
  pending(views, waiter)
    .count(helper => group.has(helper) and not is_granted(views, helper, waiter))
}

// This process can't get enough replies unless a member of the group moves first.
pub spec fn is_short(views: Views, group: [ProcessId], id: ProcessId) -> Bool {
  views.has(id) and views[id].request.asked - owed_by(views, group, id) < views[id].request.needed
}

pub spec fn is_deadlock(views: Views, group: [ProcessId]) -> Bool {
  every id in group { is_short(views, group, id) }
}

// The grants that have arrived, with those in transit and those that `running` could send, are
// enough.
pub spec fn can_gather(views: Views, running: [ProcessId], waiter: ProcessId) -> Bool {
  view = views.get(waiter) else return false
  arrived = view.request.asked - pending(views, waiter).size
  to_come =
    pending(views, waiter).count(helper => running.has(helper) or is_granted(views, helper, waiter))
  arrived + to_come >= view.request.needed
}

// These processes could proceed in this order, each with the help of those before it.
pub spec fn can_proceed_in_order(views: Views, order: [ProcessId]) -> Bool {
  every at in 0..order.size { can_gather(views, order[..at], order[at]) }
}

pub spec fn awaits(view: View, helper: ProcessId) -> Bool {
  request = view.request
  request.asked - request.pending.size < request.needed and request.pending.has(helper)
}

pub spec fn keeps_grants(was: View, now: View) -> Bool {
  every waiter: ProcessId {
    if was.granted.get(waiter) is some(number) {
      now.granted.get(waiter) is some(latest) and latest >= number
    }
  }
}

// One process has a new view, which takes back none of its grants.
pub spec fn is_update(before: Views, id: ProcessId, after: Views) -> Bool {
  before.has(id)
    and after.has(id)
    and (every other: ProcessId {
      other == id or identical(after.get(other), before.get(other))
    })
    and keeps_grants(before[id], after[id])
}

// What a waiter is owed now, it was owed before someone else's update too.
pub proof fn was_short(
  before: Views,
  id: ProcessId,
  after: Views,
  group: [ProcessId],
  waiter: ProcessId,
) {
  require is_update(before, id, after), waiter != id, is_short(after, group, waiter)
  claim is_short(before, group, waiter)

  // An update can only add grants.
  count_implied(
    pending(before, waiter),
    helper => group.has(helper) and not is_granted(after, helper, waiter),
    helper => group.has(helper) and not is_granted(before, helper, waiter),
  )
}

pub proof fn count_implied(
  ids: [ProcessId],
  strict: fn(ProcessId) -> Bool,
  loose: fn(ProcessId) -> Bool,
) {
  require every id in ids { loose(id) or not strict(id) }
  claim ids.count(strict) <= ids.count(loose)
}

// The first member to proceed would have needed a grant from an earlier one.
pub proof fn deadlocked_never_proceed(
  views: Views,
  group: [ProcessId],
  order: [ProcessId],
  count: Int,
) {
  require is_deadlock(views, group), can_proceed_in_order(views, order), 0 <= count <= order.size
  claim every at in 0..count { not group.has(order[at]) }
  decreases count

  if count > 0 {
    deadlocked_never_proceed(views, group, order, count - 1)
    waiter = order[count - 1]
    running = order[..count - 1]

    // Were it a member, some helper would be both an earlier process and one that owes it a reply.
    counts_overlap(
      pending(views, waiter),
      helper => group.has(helper) and not is_granted(views, helper, waiter),
      helper => running.has(helper) or is_granted(views, helper, waiter),
    )
  }
}
