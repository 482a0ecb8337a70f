// A script of requests, grants and investigations, as parser.stet has read it.
import ./agenda { Ticks }
import ./request { ProcessId }

pub type Action =
  | request(waiter: ProcessId, needed: Size, helpers: Set<ProcessId>)
  | grant(helper: ProcessId, waiter: ProcessId, delay: Ticks)
  | investigate(initiator: ProcessId?)  // With none, it covers every process.
  | wait(ticks: Ticks?)                 // With none, until nothing more can be delivered.
  | cut(ProcessId, ProcessId)
  | heal(ProcessId, ProcessId)
  | abort(ProcessId)
  | resolve(initiator: ProcessId?)  // Investigates, and then aborts the victims.
  | protect(names: List<Text>)  // These aren't ids, since the line doesn't count for their order.

pub data Step { line_number: Size, action: Action }

// A process's id is the position of its name.
pub data Script {
  names: Set<Text> = Set(),
  steps: List<Step> = [],
  protected: Set<ProcessId> = Set(),  // From all its `protect` lines, wherever they stand.
}

pub fn Script.name(self, id: ProcessId) -> Str { @names.key_at(Int(id)) }

pub fn Script.id(self, name: Str) -> ProcessId? { ProcessId(try @names.position(name)) }

pub spec fn Script.is_requested(self, id: ProcessId) -> Bool {
  any step in @steps {
    step.action is :request(waiter, _, helpers) and (waiter == id or helpers.has(id))
  }
}

// The waiters and helpers of all its requests.
pub fn Script.requested(self) -> Set<ProcessId> {
  claim every id: ProcessId { result.has(id) == @is_requested(id) }

  var requested = Set<ProcessId>()
  for step in @steps {
    :request(waiter, _, helpers) = step.action else continue
    requested.add(waiter)
    requested.add_all(helpers)
  }

  requested
}

// The action's first name that no request has, which is taken for a typo. A grant is left out,
// since it's refused unless its own waiter has asked its helper.
pub fn Script.first_unknown(self, action: Action, requested: Set<ProcessId>) -> Text? {
  subjects: List<ProcessId> = match action {
    :investigate(some(id)) | :resolve(some(id)) | :abort(id) => [id]
    :cut(one, other) | :heal(one, other) => [one, other]
    :protect(names) => {
      return names.first_where(name => not (@id(name) is some(id) and requested.has(id)))
    }
    :investigate(none) | :resolve(none) | :request(_, _, _) | :grant(_, _, _) | :wait(_) => []
  }

  @name(try subjects.first_where(id => not requested.has(id)))
}

pub data ScriptError { line_number: Size, message: Text }
