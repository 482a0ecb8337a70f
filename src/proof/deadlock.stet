// What deadlock means, given the view that each process froze.
import ../process { View }
import ../request { ProcessId }

pub type Views = Map<ProcessId, View>

// The helper has sent a grant for the waiter's request, whether or not it has arrived.
pub spec fn is_granted(views: Views, helper: ProcessId, waiter: ProcessId) -> Bool {
  views.has(helper)
    and views.has(waiter)
    and views[helper].has_granted(waiter, views[waiter].request.number)
}
