// Works out, from a verdict alone, who would stay deadlocked if some of its processes were aborted.
//
// Choosing victims tries thousands of aborts, so each is undone rather than made on a copy, and
// processes go by their positions in the verdict.
import ./participant { Verdict }
import ./proof/deadlock
import ./request { ProcessId }
import ./tally { Finding }

part proof/knots

type Position = Size

pub type Rehearsal {
  pub readonly verdict: Verdict,
  waiters: List<List<Position>>,  // For each process, those whose findings list it.
  stuck: List<Bool>,
  shortfalls: List<Int>,  // What each would still lack, once all who aren't stuck had granted.
}
  claim @stuck.size == @verdict.size and @shortfalls.size == @verdict.size
  claim lists_waiters(@verdict, @waiters, @verdict.size)
  claim every at in 0..@verdict.size {
    @shortfalls[at]
      == shortfall_without(@verdict.value_at(at), id => is_marked(@verdict, @stuck, id))
  }

// How many replies a process lacks, if only these of its lost helpers never grant.
pub spec fn shortfall_without(finding: Finding, never_grants: fn(ProcessId) -> Bool) -> Int {
  finding.needed - (finding.asked - finding.lost.count(never_grants))
}

// Going by the verdict, this group would stay deadlocked with everyone outside it running.
pub spec fn is_knot(verdict: Verdict, group: [ProcessId]) -> Bool {
  every id in group {
    verdict.has(id) and shortfall_without(verdict[id], helper => group.has(helper)) > 0
  }
}

// Nobody who could proceed is left stuck.
pub spec fn Rehearsal.is_settled(self) -> Bool {
  every at in 0..@verdict.size { @shortfalls[at] > 0 or not @stuck[at] }
}

// The group is a knot of stuck processes, and none of them is a victim.
pub spec fn Rehearsal.spares(self, victims: [ProcessId], group: [ProcessId]) -> Bool {
  is_knot(@verdict, group) and every id in group { @is_stuck(id) and not victims.has(id) }
}

pub spec fn Rehearsal.is_like(self, other: Rehearsal) -> Bool {
  identical(@verdict, other.verdict) and @stuck == other.stuck and @shortfalls == other.shortfalls
}

// The processes that an abort set free.
pub type Freed { positions: List<Position> }

// Just these processes were freed in between.
pub spec fn Freed.leads(self, was: Rehearsal, now: Rehearsal) -> Bool {
  identical(now.verdict, was.verdict)
    and @can_undo(now)
    and every at in 0..now.verdict.size { was.stuck[at] == (now.stuck[at] or @positions.has(at)) }
}

pub spec fn Freed.can_undo(self, now: Rehearsal) -> Bool {
  @positions.all_distinct(at => at)
    and every at in @positions { at < now.stuck.size and not now.stuck[at] }
}

pub fn Rehearsal.new(verdict: Verdict) -> Rehearsal {
  claim identical(result.verdict, verdict)
  claim every id: ProcessId { result.is_stuck(id) == verdict.has(id) }
  claim if every _, finding in verdict { finding.shortfall() > 0 } { result.is_settled() }

  Rehearsal {
    verdict,
    waiters: find_waiters(verdict),
    stuck: List.filled(verdict.size, true),
    shortfalls: List.filled_by(verdict.size, at => verdict.value_at(at).shortfall()),
  }
}

fn find_waiters(verdict: Verdict) -> List<List<Position>> {
  claim lists_waiters(verdict, result, verdict.size)
  claim every at in 0..verdict.size {
    every helper in verdict.value_at(at).lost.value { verdict.has(helper) }
  }

  var waiters = List.filled(verdict.size, List<Position>())
  for waiter in 0..verdict.size {
    invariant lists_waiters(verdict, waiters, waiter)

    spec before = waiters
    lost = verdict.value_at(waiter).lost.value
    for done, helper in lost {
      invariant every each in lost[..done] { verdict.has(each) }
      invariant waiters.size == verdict.size and every at in 0..verdict.size {
        every other in 0..verdict.size {
          waiters[at].count_of(other)
            == if other == waiter {
              lost[..done].count_of(verdict.key_at(at))
            } else {
              before[at].count_of(other)
            }
        }
      }

      waiters[position_in(verdict, helper)].push(waiter)
    }
  }

  waiters
}

fn position_in(verdict: Verdict, id: ProcessId) -> Position {
  verdict.position(id) else panic("only a named process is listed or aborted")
}

pub fn Rehearsal.is_stuck(self, id: ProcessId) -> Bool {
  @verdict.position(id) is some(at) and @stuck[at]
}

// How many of the findings list this process.
pub fn Rehearsal.waiter_count(self, id: ProcessId) -> Size {
  @waiters[position_in(@verdict, id)].size
}

// Frees the victims, and then everyone who could gather enough grants.
pub fn Rehearsal.abort(edit self, victims: [ProcessId]) -> Freed {
  claim result.leads(old self, self)
  claim every id in victims { not @is_stuck(id) }
  claim if (old self).is_settled() { @is_settled() }

  // A knot without a victim stays stuck.
  claim every group: List<ProcessId> {
    if (old self).spares(victims, group) { @spares(victims, group) }
  }

  var ready = victims.map(id => position_in(@verdict, id)), positions = List<Position>()
  while ready.pop() is some(at) {
    invariant Freed { positions }.leads(old self, self)
    invariant every id in victims {
      @verdict.position(id) is some(each) and (ready.has(each) or not @stuck[each])
    }

    invariant if (old self).is_settled() {
      every each in 0..@verdict.size {
        @shortfalls[each] > 0 or not @stuck[each] or ready.has(each)
      }
    }

    invariant every group: List<ProcessId> {
      if (old self).spares(victims, group) { @holds_back(group, ready) }
    }

    if not @stuck[at] { continue }
    @free(at, edit ready)
    positions.push(at)
  }

  Freed { positions }
}

pub fn Rehearsal.undo(edit self, freed: Freed) {
  proved require freed.can_undo(self)
  claim freed.leads(self, old self)

  for at in freed.positions { @block(at) }
}

// Adds to `ready` each waiter that this gives just enough.
fn Rehearsal.free(edit self, helper: Position, edit ready: List<Position>) {
  require @stuck[helper]
  claim identical(@verdict, old @verdict) and @stuck == (old @stuck).with_item_at(helper, false)
  claim every at in 0..@verdict.size {
    ready.has(at) == ((old ready).has(at) or @shortfalls[at] <= 0 < (old @shortfalls)[at])
  }

  claim every group: List<ProcessId> {
    if is_knot(@verdict, group)
        and (old self).holds_back(group, old ready)
        and not group.has(@verdict.key_at(helper)) {
      @holds_back(group, ready)
    }
  } by {
    knot_is_short(self, group)
  }

  @stuck[helper] = false
  proof one_mark_counts(@verdict, old @stuck, helper, @stuck)
  for done, waiter in @waiters[helper] {
    invariant @shortfalls.size == @verdict.size and every at in 0..@verdict.size {
      @shortfalls[at] == (old @shortfalls)[at] - @waiters[helper][..done].count_of(at)
        and ready.has(at) == ((old ready).has(at) or @shortfalls[at] <= 0 < (old @shortfalls)[at])
    }

    @shortfalls[waiter] -= 1
    if @shortfalls[waiter] == 0 { ready.push(waiter) }
  }
}

fn Rehearsal.block(edit self, helper: Position) {
  require not @stuck[helper]
  claim identical(@verdict, old @verdict) and @stuck == (old @stuck).with_item_at(helper, true)

  @stuck[helper] = true
  proof one_mark_counts(@verdict, @stuck, helper, old @stuck)
  for done, waiter in @waiters[helper] {
    invariant @shortfalls.size == @verdict.size and every at in 0..@verdict.size {
      @shortfalls[at] == (old @shortfalls)[at] + @waiters[helper][..done].count_of(at)
    }

    @shortfalls[waiter] += 1
  }
}
