// The processes that the unit tests use.
import ./model { Stuck }
import ../node { Message }
import ../participant { Verdict }
import ../process { View }
import ../request { ProcessId, Request }

pub const a = ProcessId(0)
pub const b = ProcessId(1)
pub const c = ProcessId(2)
pub const d = ProcessId(3)

pub fn numbered(number: Size) -> Message { Message { from: a, to: b, body: :request(number) } }

// The view of a process that's blocked on its first request.
pub fn waiting(needed: Size, helpers: [ProcessId]) -> View {
  View { request: Request(1, needed, Set.of(helpers)) }
}

pub fn as_numbers(ids: [ProcessId]) -> List<Int> { ids.map(id => Int(id)) }

// A verdict in the model's terms.
pub fn as_stuck(verdict: Verdict) -> Map<Int, Stuck> {
  Map.of_pairs(verdict.map((id, found) => {
    (Int(id), Stuck { short: found.shortfall(), lost: as_numbers(found.lost).sorted() })
  }))
}
