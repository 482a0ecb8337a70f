// The processes that the unit tests use.
import ./process { View }
import ./request { ProcessId, Request }

pub const a = ProcessId(0)
pub const b = ProcessId(1)
pub const c = ProcessId(2)
pub const d = ProcessId(3)

// The view of a process that's blocked on its first request.
pub fn waiting(needed: Size, helpers: [ProcessId]) -> View {
  View { request: Request(1, needed, Set.of(helpers)) }
}
