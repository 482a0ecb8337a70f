// Who causes a deadlock, and whom to abort. This needs only the verdict, which the initiator has
// from the reports.
import graph
import ./participant { Verdict }
import ./rehearsal { Rehearsal, is_knot, the_stuck_are_a_knot, undoing_restores }
import ./request { ProcessId }
import ./tally { Finding }

// Processes are in order of their ids, and cores in order of their first members.
pub data Explanation { cores: List<List<ProcessId>>, victims: List<ProcessId> }

pub fn Explanation.new(verdict: Verdict, protected: Set<ProcessId>) -> Explanation {
  claim are_enough(verdict, result.victims)
  claim every victim in result.victims { is_needed(verdict, result.victims, victim) }

  // A process outside every core is never a victim.
  claim every victim in result.victims {
    any core in result.cores { core.has(victim) }
  }

  // Nor is a protected one, unless aborting all who aren't protected would leave it deadlocked.
  claim every victim in result.victims {
    if protected.has(victim) { is_unavoidable(verdict, protected, victim) }
  }

  groups = find_groups(verdict)
  isolated = isolate(verdict, groups)
  cores = groups.filter(group => group.any(id => isolated.is_stuck(id)))
  members = cores.flat_map(core => copy core)
  prove every id in members {
    any core in cores { core.has(id) }
  }

  in_turn = members.sorted_by(id => (isolated.waiter_count(id), id))
  Explanation { cores, victims: choose_victims(verdict, in_turn, protected).sorted() }
}

// Aborting the victims leaves nobody deadlocked, since every knot has one of them.
pub spec fn are_enough(verdict: Verdict, victims: [ProcessId]) -> Bool {
  every group: List<ProcessId> {
    if is_knot(verdict, group) {
      group.is_empty() or any id in group { victims.has(id) }
    }
  }
}

// This victim couldn't have been spared, since it's in a knot that has no other.
pub spec fn is_needed(verdict: Verdict, victims: [ProcessId], victim: ProcessId) -> Bool {
  any group: List<ProcessId> { is_knot(verdict, group) and has_only(group, victims, victim) }
}

// No other abort could free this victim, since it's in a knot of protected processes alone.
pub spec fn is_unavoidable(verdict: Verdict, protected: Set<ProcessId>, victim: ProcessId) -> Bool {
  any group: List<ProcessId> {
    is_protected_knot(verdict, protected, group) and group.has(victim)
  }
}

pub spec fn is_protected_knot(
  verdict: Verdict,
  protected: Set<ProcessId>,
  group: [ProcessId],
) -> Bool {
  is_knot(verdict, group) and every id in group { protected.has(id) }
}

pub spec fn has_only(group: [ProcessId], victims: [ProcessId], victim: ProcessId) -> Bool {
  group.has(victim) and every id in group { id == victim or not victims.has(id) }
}

// The largest sets of processes that all reach one another through their lost helpers.
fn find_groups(verdict: Verdict) -> List<List<ProcessId>> {
  named = verdict.keys()
  waits = named.flat_map(waiter => verdict[waiter].lost.map(helper => (waiter, helper)))
  groups = graph.strongly_connected_components(named, waits)
  groups.map(group => group.sorted()).sorted_by(group => group[0])
}

// How each group would stand if everyone outside it were running.
fn isolate(verdict: Verdict, groups: [List<ProcessId>]) -> Rehearsal {
  var findings: Verdict = Map()
  for group in groups {
    members = Set.of(group)
    for id in group {
      lost = verdict[id].lost.filter(helper => members.has(helper))
      findings[id] = Finding { ..verdict[id], lost: Frozen.of(lost) }
    }
  }

  var isolated = Rehearsal(findings)
  _ = isolated.abort(findings.keys().filter(id => findings[id].shortfall() <= 0))
  isolated
}

// Spares each member in turn, if aborting the rest of them would still free everyone. The protected
// ones go first, so all of those are spared unless no other victims would do.
fn choose_victims(
  verdict: Verdict,
  members: [ProcessId],
  protected: Set<ProcessId>,
) -> List<ProcessId> {
  require verdict.all((_, finding) => finding.shortfall() > 0)
  claim are_enough(verdict, result)
  claim every victim in result { members.has(victim) and is_needed(verdict, result, victim) }
  claim every victim in result {
    if protected.has(victim) { is_unavoidable(verdict, protected, victim) }
  }

  unavoidable = find_unavoidable(verdict, members, protected)
  candidates = members.filter(id => not protected.has(id))
  var rehearsal = Rehearsal(verdict)
  spec at_first = rehearsal
  prove every group: List<ProcessId> {
    if is_knot(verdict, group) { at_first.spares([], group) }
  }

  var with_all = copy rehearsal
  _ = with_all.abort(unavoidable + candidates)
  if verdict.any((id, _) => with_all.is_stuck(id)) { panic("a deadlock has no core") }
  prove are_enough(verdict, unavoidable + candidates)
  chosen = narrow(edit rehearsal, unavoidable, candidates)

  // None of the chosen is protected, so the knots that call for the unavoidable have none of them.
  prove every victim in unavoidable { is_unavoidable(verdict, protected, victim) }
  prove every group: List<ProcessId> {
    if is_protected_knot(verdict, protected, group) {
      every victim in unavoidable {
        if has_only(group, unavoidable, victim) { has_only(group, unavoidable + chosen, victim) }
      }
    }
  }

  prove every victim in unavoidable { is_needed(verdict, unavoidable + chosen, victim) }
  prove every victim in chosen { is_needed(verdict, unavoidable + chosen, victim) }
  unavoidable + chosen
}

// The protected members that can't be spared, even if everyone who isn't protected is aborted.
fn find_unavoidable(
  verdict: Verdict,
  members: [ProcessId],
  protected: Set<ProcessId>,
) -> List<ProcessId> {
  require verdict.all((_, finding) => finding.shortfall() > 0)
  claim every victim in result {
    members.has(victim) and any group: List<ProcessId> {
      is_protected_knot(verdict, protected, group) and has_only(group, result, victim)
    }
  }

  candidates = members.filter(id => protected.has(id))
  if candidates.is_empty() { return [] }
  var rehearsal = Rehearsal(verdict)
  everyone_else = verdict.keys().filter(id => not protected.has(id))
  prove every group: List<ProcessId> {
    if rehearsal.spares(everyone_else, group) { is_protected_knot(verdict, protected, group) }
  }

  narrow(edit rehearsal, everyone_else, candidates)
}

// Returns the candidates that can't be spared once `aborted` are, and leaves the rehearsal as it
// was. While the earlier half take their turns, the later half are all still victims, so those are
// aborted just once for all of them. A ring then takes log n passes, and not n.
fn narrow(
  edit rehearsal: Rehearsal,
  aborted: [ProcessId],
  candidates: [ProcessId],
) -> List<ProcessId> {
  proved require rehearsal.is_settled()
  claim rehearsal.is_like(old rehearsal)

  // A knot that has one of the candidates has one of the victims.
  claim every group: List<ProcessId> {
    if (old rehearsal).spares(aborted, group) and (every id in group { not result.has(id) }) {
      every id in group { not candidates.has(id) }
    }
  }

  claim every victim in result { candidates.has(victim) }
  claim every victim in result {
    any group: List<ProcessId> {
      (old rehearsal).spares(aborted, group) and has_only(group, result, victim)
    }
  }

  freed = rehearsal.abort(aborted)
  proof the_stuck_are_a_knot(rehearsal)
  var victims = candidates.filter(id => rehearsal.is_stuck(id))
  if victims.size > 1 {
    half = victims.size / 2
    earlier = narrow(edit rehearsal, victims[half..], victims[..half])
    later = narrow(edit rehearsal, earlier, victims[half..])
    victims = earlier + later
  }

  spec narrowed = rehearsal
  rehearsal.undo(freed)
  proof undoing_restores(freed, old rehearsal, narrowed, rehearsal)
  victims
}
