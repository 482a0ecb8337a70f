// A process's real requests and grants, and the view of them that an investigation freezes.
import ./grants { Grants }
import ./request { ProcessId, Request, RequestNumber }

// All that an investigation needs to know about one process.
pub data View {
  // Its latest request. Before the first, and after an abort, this is one that needs nothing.
  request: Request = Request(0, 0, Set()),
  // The latest request that it has granted to each waiter, whether or not the grant has arrived.
  granted: Grants = Grants(),
}

// A grant of a later request stands for the earlier ones too, since the waiter got past those.
pub fn View.has_granted(self, waiter: ProcessId, number: RequestNumber) -> Bool {
  @granted.get(waiter) is some(latest) and latest >= number
}

pub fn View.awaited(self) -> List<ProcessId> {
  claim every id: ProcessId {
    result.has(id) == (not @request.is_met() and @request.pending.has(id))
  }

  if @request.is_met() { [] } else { @request.pending.keys() }
}

pub type Process {
  pub readonly view: View = View {},
  heard: Map<ProcessId, RequestNumber> = Map(),  // The latest request from each waiter.
}

pub fn Process.new() -> Process { Process {} }

// A blocked process can neither ask nor grant. That's what makes a deadlock last.
pub fn Process.is_blocked(self) -> Bool { not @view.request.is_met() }

pub fn Process.ask(edit self, needed: Size, helpers: Set<ProcessId>) -> RequestNumber {
  require not @is_blocked(), needed <= helpers.size
  claim result == @view.request.number and result > old @view.request.number

  @view.request = Request(@view.request.number + 1, needed, copy helpers)
  @view.request.number
}

// The request keeps its number, so a grant for it can't count for the next one.
pub fn Process.abort(edit self) {
  claim not @is_blocked()
  claim identical(@view.granted, old @view.granted)
  claim (old self).is_blocked() or identical(self, old self)

  if @is_blocked() { @view.request = Request(@view.request.number, 0, Set()) }
}

pub fn Process.has_heard(self, waiter: ProcessId, number: RequestNumber) -> Bool {
  @heard.get(waiter) is some(latest) and latest >= number
}

pub fn Process.receive_request(edit self, waiter: ProcessId, number: RequestNumber) {
  if not @has_heard(waiter, number) { @heard[waiter] = number }
}

pub fn Process.grant(edit self, waiter: ProcessId, number: RequestNumber) {
  require not @is_blocked(), @has_heard(waiter, number)

  // A grant is on record from the moment that it's sent, and no later grant erases it.
  claim @view.has_granted(waiter, number)
  claim every other: ProcessId {
    if (old @view.granted).get(other) is some(latest) { @view.has_granted(other, latest) }
  }

  if not @view.has_granted(waiter, number) { @view.granted.put(waiter, number) }
}

pub fn Process.receive_grant(edit self, helper: ProcessId, number: RequestNumber) {
  claim if number == old @view.request.number and (old self).is_blocked() {
    not @view.request.pending.has(helper)
  } else {
    identical(self, old self)
  }

  // A request that's met is left alone, or each late grant would copy it for the frozen views.
  if number == @view.request.number and @is_blocked() { @view.request.count_grant(helper) }
}
