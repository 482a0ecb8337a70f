// Finds the names that a script uses but no request has. Those are taken for typos.
import ./request { ProcessId }
import ./script { Action, Script }

// The waiters and helpers of all its requests.
pub fn requested_in(script: Script) -> Set<ProcessId> {
  claim every id: ProcessId { result.has(id) == script.is_requested(id) }

  var requested = Set<ProcessId>()
  for step in script.steps {
    :request(waiter, _, helpers) = step.action else continue
    requested.add(waiter)
    requested.add_all(helpers)
  }

  requested
}

// A grant is left out, since it's refused unless its own waiter has asked its helper.
pub fn first_in(action: Action, script: Script, requested: Set<ProcessId>) -> Text? {
  match action {
    :investigate(some(id)) | :resolve(some(id)) | :abort(id) => first_of([id], script, requested)
    :cut(one, other) | :heal(one, other) => first_of([one, other], script, requested)
    :protect(names) =>
      names.first_where(name => not (script.id(name) is some(id) and requested.has(id)))
    :investigate(none) | :resolve(none) | :request(_, _, _) | :grant(_, _, _) | :wait(_) => none
  }
}

fn first_of(ids: [ProcessId], script: Script, requested: Set<ProcessId>) -> Text? {
  script.name(try ids.first_where(id => not requested.has(id)))
}
