// A script of requests, grants and investigations, as parser.stet has read it.
import ./agenda { Ticks }
import ./request { ProcessId }

pub type Action =
  | request(waiter: ProcessId, needed: Size, helpers: Set<ProcessId>)
  | grant(helper: ProcessId, waiter: ProcessId, delay: Ticks)
  | investigate(initiator: ProcessId?)  // With none, it covers every process.
  | wait(ticks: Ticks?)                 // With none, until nothing more can be delivered.
  | cut(ProcessId, ProcessId)
  | heal(ProcessId, ProcessId)
  | abort(ProcessId)
  | resolve(initiator: ProcessId?)  // Investigates, and then aborts the victims.
  | protect(names: List<Text>)  // These aren't ids, since the line doesn't count for their order.

pub data Step { line_number: Size, action: Action }

// A process's id is the position of its name.
pub data Script { names: Set<Text> = Set(), steps: List<Step> = [] }

pub fn Script.name(self, id: ProcessId) -> Str { @names.key_at(Int(id)) }

pub fn Script.id(self, name: Str) -> ProcessId? { ProcessId(try @names.position(name)) }

// The processes in all its `protect` lines, wherever those stand. A name that has no id is left
// out here, and is refused when its line is played, after any error above it.
pub fn Script.protected(self) -> Set<ProcessId> {
  var protected = Set<ProcessId>()
  for step in @steps {
    if step.action is :protect(names) { protected.extend(names.filter_map(name => @id(name))) }
  }

  protected
}

pub spec fn Script.is_requested(self, id: ProcessId) -> Bool {
  any step in @steps {
    step.action is :request(waiter, _, helpers) and (waiter == id or helpers.has(id))
  }
}

pub data ScriptError { line_number: Size, message: Text }
