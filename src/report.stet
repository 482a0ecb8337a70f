// Puts the outcomes and the trace of a run into words.
import ./cuts { Link }
import ./network { TraceEntry }
import ./node { Body, Packet }
import ./outcome { Outcome, Remedy, RemedyKind }
import ./participant { Verdict }
import ./request { ProcessId }
import ./script { Script }
import ./tally { Finding, Purpose }

pub fn describe(outcome: Outcome, script: Script) -> Text {
  scope = if outcome.initiator is some(id) { "by {script.name(id)}" } else { "of everyone" }
  conclusion = match outcome.conclusion {
    :verdict(verdict) if verdict.is_empty() => "no deadlock\n"
    :verdict(verdict) => describe_deadlock(verdict, outcome.remedy, script)
    :no_verdict(unheard_from, cuts) => describe_no_verdict(unheard_from, cuts, script)
  }

  "investigation {scope} (line {outcome.line_number}): {conclusion}"
}

fn describe_deadlock(verdict: Verdict, remedy: Remedy?, script: Script) -> Text {
  var text = "{verdict.size.with_noun("process", "processes")} deadlocked\n"
  for id in verdict.keys().sorted() {
    text.add("  {script.name(id)} {describe_finding(verdict[id])}\n")
    if remedy is not none {
      text.add("    from {list_names(verdict[id].lost, script)}\n")
    }
  }

  if remedy is some(found) { text.add(describe_remedy(found, script)) }
  text
}

fn describe_finding(finding: Finding) -> Text {
  "is {finding.shortfall().with_noun("reply", "replies")} short: "
    + "it needs {finding.needed} of {finding.asked}, and {finding.lost.size} can never come"
}

fn describe_remedy(remedy: Remedy, script: Script) -> Text {
  var text = remedy.explanation.cores.map(core => "  core: {list_names(core, script)}\n").join("")
  text.add("  {victims_label(remedy.kind)} {list_names(remedy.explanation.victims, script)}\n")
  if not remedy.protected_victims.is_empty() {
    text.add("  despite protection: {list_names(remedy.protected_victims, script)}\n")
  }

  text
}

table victims_label(kind: RemedyKind) -> Str {
  :resolution => "aborted:"
  :way_out    => "way out: abort"
}

fn describe_no_verdict(unheard_from: Set<ProcessId>, cuts: Set<Link>, script: Script) -> Text {
  var text = "no verdict, as probes to {list_names(unheard_from.keys(), script)} are unanswered\n"
  for link in cuts.keys().sorted_by(each => (each.low, each.high)) {
    text.add("  the link between {script.name(link.low)} and {script.name(link.high)} is cut\n")
  }

  text
}

// Processes are listed in the order that the script first names them.
fn list_names(ids: [ProcessId], script: Script) -> Text {
  ids.sorted().map(id => script.name(id)).join(", ")
}

pub fn describe_entry(entry: TraceEntry, script: Script) -> Text {
  from = node_name(entry.packet.sender(), script)
  to = node_name(entry.packet.recipient(), script)
  time = "{entry.at}".pad_start(5)
  remark = if entry.fate is :lost { " (lost)" } else { "" }
  "{time} {from} -> {to}: {describe_packet(entry.packet, script)}{remark}\n"
}

fn describe_packet(packet: Packet, script: Script) -> Text {
  match packet {
    :message(message) => describe_body(message.body, script)
    :receipt(message) => "receipt for {describe_body(message.body, script)}"
  }
}

fn describe_body(body: Body, script: Script) -> Text {
  match body {
    :request(number) => "request {number}"
    :grant(number) => "grant of request {number}"
    :signal(investigation, signal) => {
      label = "[{node_name(investigation.initiator, script)} #{investigation.number}]"
      match signal {
        :probe(probe) => "{describe_purpose(probe.purpose)} {label}"
        :reply(probe) => "reply to {describe_purpose(probe.purpose)} {label}"
      }
    }
  }
}

table describe_purpose(purpose: Purpose) -> Str {
  :notify(_)     => "notify"
  :pretend_grant => "pretend grant"
  :poll          => "poll"
  :report(_)     => "report"
}

// The monitor is the one node that the script doesn't name.
fn node_name(id: ProcessId, script: Script) -> Str {
  if Int(id) == script.names.size { "(monitor)" } else { script.name(id) }
}
