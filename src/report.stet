// Puts the outcomes of a run into words.
import ./request { ProcessId }
import ./script { Script }
import ./simulation { Outcome }
import ./tally { Finding }

// Processes are listed in the order that the script first names them.
pub fn describe(outcome: Outcome, script: Script) -> Text {
  scope = if outcome.initiator is some(id) { "by {script.name(id)}" } else { "of everyone" }
  title = "investigation {scope} (line {outcome.line_number})"
  match outcome.conclusion {
    :verdict(verdict) if verdict.is_empty() => "{title}: no deadlock\n"
    :verdict(verdict) => {
      var text = "{title}: {verdict.size.with_noun("process", "processes")} deadlocked\n"
      for id in verdict.keys().sorted() {
        text.add("  {script.name(id)} {describe_finding(verdict[id])}\n")
      }

      text
    }
    :no_verdict(unheard_from) => {
      "{title}: no verdict, as probes to {list_names(unheard_from, script)} are unanswered\n"
    }
  }
}

fn describe_finding(finding: Finding) -> Text {
  "is {finding.shortfall().with_noun("reply", "replies")} short: "
    + "it needs {finding.needed} of {finding.asked}, and {finding.lost} can never come"
}

fn list_names(ids: Set<ProcessId>, script: Script) -> Text {
  ids.keys().sorted().map(id => script.name(id)).join(", ")
}
