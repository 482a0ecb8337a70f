// Who causes a deadlock. This needs only the verdict, which the initiator has from the reports.
import graph
import ./participant { Verdict }
import ./rehearsal { Rehearsal }
import ./request { ProcessId }
import ./tally { Finding }

// Processes are in order of their ids, and cores in order of their first members.
pub data Explanation { cores: List<List<ProcessId>> }

pub fn Explanation.new(verdict: Verdict) -> Explanation {
  groups = find_groups(verdict)
  isolated = isolate(verdict, groups)
  cores = groups.filter(group => group.any(id => isolated.is_stuck(id)))
  Explanation { cores }
}

// The largest sets of processes that all reach one another through their lost helpers.
fn find_groups(verdict: Verdict) -> List<List<ProcessId>> {
  named = verdict.keys()
  waits = named.flat_map(waiter => verdict[waiter].lost.map(helper => (waiter, helper)))
  groups = graph.strongly_connected_components(named, waits)
  groups.map(group => group.sorted()).sorted_by(group => group[0])
}

// How each group would stand if everyone outside it were running.
fn isolate(verdict: Verdict, groups: [List<ProcessId>]) -> Rehearsal {
  var findings: Verdict = Map()
  for group in groups {
    members = Set.of(group)
    for id in group {
      lost = verdict[id].lost.filter(helper => members.has(helper))
      findings[id] = Finding { ..verdict[id], lost: Frozen.of(lost) }
    }
  }

  var isolated = Rehearsal(findings)
  _ = isolated.abort(findings.keys().filter(id => findings[id].shortfall() <= 0))
  isolated
}
