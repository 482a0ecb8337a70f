// The processes that the unit tests use.
import ./request { ProcessId }

pub const a = ProcessId(0)
pub const b = ProcessId(1)
pub const c = ProcessId(2)
pub const d = ProcessId(3)
