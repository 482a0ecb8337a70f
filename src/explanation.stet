// Who causes a deadlock, and whom to abort. This needs only the verdict, which the initiator has
// from the reports.
import graph
import ./participant { Verdict }
import ./rehearsal { Rehearsal }
import ./request { ProcessId }
import ./tally { Finding }

// Processes are in order of their ids, and cores in order of their first members.
pub data Explanation { cores: List<List<ProcessId>>, victims: List<ProcessId> }

pub fn Explanation.new(verdict: Verdict) -> Explanation {
  groups = find_groups(verdict)
  isolated = isolate(verdict, groups)
  cores = groups.filter(group => group.any(id => isolated.is_stuck(id)))
  members = cores.flat_map(core => copy core)
  victims = choose_victims(verdict, members.sorted_by(id => (isolated.waiter_count(id), id)))
  Explanation { cores, victims: victims.sorted() }
}

// The largest sets of processes that all reach one another through their lost helpers.
fn find_groups(verdict: Verdict) -> List<List<ProcessId>> {
  named = verdict.keys()
  waits = named.flat_map(waiter => verdict[waiter].lost.map(helper => (waiter, helper)))
  groups = graph.strongly_connected_components(named, waits)
  groups.map(group => group.sorted()).sorted_by(group => group[0])
}

// How each group would stand if everyone outside it were running.
fn isolate(verdict: Verdict, groups: [List<ProcessId>]) -> Rehearsal {
  var findings: Verdict = Map()
  for group in groups {
    members = Set.of(group)
    for id in group {
      lost = verdict[id].lost.filter(helper => members.has(helper))
      findings[id] = Finding { ..verdict[id], lost: Frozen.of(lost) }
    }
  }

  var isolated = Rehearsal(findings)
  _ = isolated.abort(findings.keys().filter(id => findings[id].shortfall() <= 0))
  isolated
}

// Spares each candidate in turn, if aborting the rest of them would still free everyone.
fn choose_victims(verdict: Verdict, candidates: [ProcessId]) -> List<ProcessId> {
  var rehearsal = Rehearsal(verdict)
  narrow(edit rehearsal, [], candidates)
}

// Returns the candidates that can't be spared once `aborted` are, and leaves the rehearsal as it
// was. While the earlier half take their turns, the later half are all still victims, so those are
// aborted just once for all of them. A ring then takes log n passes, and not n.
fn narrow(
  edit rehearsal: Rehearsal,
  aborted: [ProcessId],
  candidates: [ProcessId],
) -> List<ProcessId> {
  freed = rehearsal.abort(aborted)
  var victims = candidates.filter(id => rehearsal.is_stuck(id))
  if victims.size > 1 {
    half = victims.size / 2
    earlier = narrow(edit rehearsal, victims[half..], victims[..half])
    later = narrow(edit rehearsal, earlier, victims[half..])
    victims = earlier + later
  }

  rehearsal.undo(freed)
  victims
}
