// Why a rehearsal's counts say just who is in a knot.
part of rehearsal

spec fn is_marked(verdict: Verdict, marks: [Bool], id: ProcessId) -> Bool {
  verdict.position(id) is some(at) and at < marks.size and marks[at]
}

// The lists have just what the first so many findings say.
spec fn lists_waiters(verdict: Verdict, waiters: [List<Position>], count: Int) -> Bool {
  waiters.size == verdict.size and every helper in 0..verdict.size {
    every waiter in 0..verdict.size {
      waiters[helper].count_of(waiter)
        == if waiter < count {
          verdict.value_at(waiter).lost.count_of(verdict.keys()[helper])
        } else {
          0
        }
    }
  }
}

// Each member is stuck, and isn't about to be freed.
spec fn Rehearsal.holds_back(self, group: [ProcessId], ready: [Position]) -> Bool {
  every id in group {
    @verdict.position(id) is some(at) and @stuck[at] and not ready.has(at)
  }
}

pub spec fn Rehearsal.still_stuck(self) -> [ProcessId] {
  claim every id: ProcessId { result.has(id) == @is_stuck(id) }

  @verdict.keys().filter(id => @is_stuck(id))
}

pub proof fn the_stuck_are_a_knot(rehearsal: Rehearsal) {
  require rehearsal.is_settled()
  claim is_knot(rehearsal.verdict, rehearsal.still_stuck())

  verdict = rehearsal.verdict
  group = rehearsal.still_stuck()
  prove every id in group {
    shortfall_without(verdict[id], helper => group.has(helper)) > 0
  } by {
    count_same(
      verdict[id].lost,
      helper => group.has(helper),
      helper => is_marked(verdict, rehearsal.stuck, helper),
    )
  }
}

proof fn knot_is_short(rehearsal: Rehearsal, group: [ProcessId]) {
  require rehearsal.spares([], group)
  claim every id in group {
    rehearsal.verdict.position(id) is some(at) and rehearsal.shortfalls[at] > 0
  } by {
    deadlock.count_implied(
      rehearsal.verdict[id].lost,
      helper => group.has(helper),
      helper => is_marked(rehearsal.verdict, rehearsal.stuck, helper),
    )
  }
}

proof fn one_mark_counts(verdict: Verdict, more: [Bool], helper: Position, fewer: [Bool]) {
  require more.size == verdict.size, fewer.size == verdict.size, helper < verdict.size
  require more[helper], every at in 0..verdict.size { fewer[at] == (more[at] and at != helper) }
  claim every at in 0..verdict.size {
    finding = verdict.value_at(at)
    shortfall_without(finding, id => is_marked(verdict, more, id))
      == shortfall_without(finding, id => is_marked(verdict, fewer, id))
        + finding.lost.count_of(verdict.key_at(helper))
  }
}

pub proof fn undoing_restores(freed: Freed, was: Rehearsal, between: Rehearsal, now: Rehearsal) {
  require freed.leads(was, between), freed.leads(now, between)
  claim now.is_like(was)
}
