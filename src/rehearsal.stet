// Works out, from a verdict alone, who would stay deadlocked if some of its processes were aborted.
//
// Choosing victims tries thousands of aborts, so each is undone rather than made on a copy, and
// processes go by their positions in the verdict.
import ./participant { Verdict }
import ./request { ProcessId }

type Position = Size

pub type Rehearsal {
  pub readonly verdict: Verdict,
  waiters: List<List<Position>>,  // For each process, those whose findings list it.
  stuck: List<Bool>,
  shortfalls: List<Int>,  // What each would still lack, once all who aren't stuck had granted.
}

// The processes that an abort set free.
pub type Freed { positions: List<Position> }

pub fn Rehearsal.new(verdict: Verdict) -> Rehearsal {
  Rehearsal {
    verdict,
    waiters: find_waiters(verdict),
    stuck: List.filled(verdict.size, true),
    shortfalls: List.filled_by(verdict.size, at => verdict.value_at(at).shortfall()),
  }
}

fn find_waiters(verdict: Verdict) -> List<List<Position>> {
  var waiters = List.filled(verdict.size, List<Position>())
  for waiter in 0..verdict.size {
    for helper in verdict.value_at(waiter).lost.value {
      waiters[position_in(verdict, helper)].push(waiter)
    }
  }

  waiters
}

fn position_in(verdict: Verdict, id: ProcessId) -> Position {
  verdict.position(id) else panic("only a named process is listed or aborted")
}

pub fn Rehearsal.is_stuck(self, id: ProcessId) -> Bool {
  @verdict.position(id) is some(at) and @stuck[at]
}

// How many of the findings list this process.
pub fn Rehearsal.waiter_count(self, id: ProcessId) -> Size {
  @waiters[position_in(@verdict, id)].size
}

// Frees the victims, and then everyone who could gather enough grants.
pub fn Rehearsal.abort(edit self, victims: [ProcessId]) -> Freed {
  var ready = victims.map(id => position_in(@verdict, id)), positions = List<Position>()
  while ready.pop() is some(at) {
    if not @stuck[at] { continue }
    @free(at, edit ready)
    positions.push(at)
  }

  Freed { positions }
}

pub fn Rehearsal.undo(edit self, freed: Freed) {
  for at in freed.positions { @block(at) }
}

// Adds to `ready` each waiter that this gives just enough.
fn Rehearsal.free(edit self, helper: Position, edit ready: List<Position>) {
  @stuck[helper] = false
  for waiter in @waiters[helper] {
    @shortfalls[waiter] -= 1
    if @shortfalls[waiter] == 0 { ready.push(waiter) }
  }
}

fn Rehearsal.block(edit self, helper: Position) {
  @stuck[helper] = true
  for waiter in @waiters[helper] { @shortfalls[waiter] += 1 }
}
