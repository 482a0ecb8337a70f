// What an investigation came to. This holds all that's printed about it, apart from the names.
import ./cuts { Link }
import ./explanation { Explanation }
import ./participant { Verdict }
import ./request { ProcessId }

pub type Conclusion = verdict(Verdict) | no_verdict(unheard_from: Set<ProcessId>, cuts: Set<Link>)

// A `resolve` has aborted its victims, while a way out only suggests them.
pub type RemedyKind = resolution | way_out

pub data Remedy { kind: RemedyKind, explanation: Explanation, protected_victims: List<ProcessId> }

pub fn Remedy.new(kind: RemedyKind, verdict: Verdict, protected: Set<ProcessId>) -> Remedy {
  explanation = Explanation(verdict, protected)
  protected_victims = explanation.victims.filter(id => protected.has(id))
  Remedy { kind, explanation, protected_victims }
}

pub data Outcome {
  line_number: Size,
  initiator: ProcessId?,  // This is none if the investigation covers every process.
  conclusion: Conclusion,
  remedy: Remedy?,  // A deadlock is explained just if it has one.
}

// Gives a remedy to each deadlock that no `resolve` has ended.
pub fn suggest_ways_out(edit outcomes: [Outcome], protected: Set<ProcessId>) {
  for edit each in outcomes {
    if each.remedy is none and each.conclusion is :verdict(named) and not named.is_empty() {
      each.remedy = Remedy(:way_out, named, protected)
    }
  }
}
