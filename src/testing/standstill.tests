// A drawn script that comes to a standstill, often with links still cut, and what the command
// should print for it. This uses nothing of the program's.
import random { Rng }
import ./drawing { names }
import ./holdups
import ./links { Links }
import ./model { Wait }

pub type Standstill {
  pub readonly lines: List<Text> = [],
  sent: List<Wait>,     // With every grant that was sent.
  arrived: List<Wait>,  // Without those that met a cut link.
  cuts: Links = Links(),
}

// Each process in turn grants some of the requests so far, and then may make its own. The script
// ends with an investigation by each process, and one of everyone.
pub fn Standstill.new(seed: Int) -> Standstill {
  var rng = random.new(seed)
  ids = List.filled_by(rng.between(2, names.size), id => Int(id))
  waits = List.filled(ids.size, Wait {})
  var drawn = Standstill { sent: waits, arrived: waits }
  for id in 1..ids.size { drawn.lines.push("heal {names[0]} {names[id]}") }  // Names them in order.

  // Some request has to name each of them. This one is over before the drawn ones begin.
  last = names[ids.size - 1]
  drawn.lines.push("request {last} 1 of {ids.reversed().map(id => names[id]).join(" ")}")
  drawn.lines.append(["grant {names[0]} to {last}", "wait"])
  for id in ids {
    for waiter in 0..id {
      if drawn.sent[waiter].helpers.has(id) and rng.chance(0.4) {
        drawn.grant(id, waiter, edit rng)
      }
    }

    if rng.chance(0.85) { drawn.request(id, ids, edit rng) }
  }

  for _ in 0..rng.below(3) {
    pair = rng.sample(ids, 2)
    drawn.cut(pair[0], pair[1])
  }

  for id in ids { drawn.lines.push("investigate {names[id]}") }
  drawn.lines.push("investigate")
  drawn
}

fn Standstill.request(edit self, waiter: Int, ids: [Int], edit rng: Rng) {
  helper_count = rng.between(1, 3)
  helpers = rng.sample(ids, helper_count)
  wait = Wait { needed: rng.between(1, helpers.size), helpers }
  @sent[waiter] = wait
  @arrived[waiter] = wait
  @lines.push("request {names[waiter]} {wait.needed} of {helpers.map(id => names[id]).join(" ")}")
  @lines.push("wait")
}

fn Standstill.grant(edit self, helper: Int, waiter: Int, edit rng: Rng) {
  if rng.chance(0.3) { @cut(helper, waiter) } else { @arrived[waiter].granted.push(helper) }
  @sent[waiter].granted.push(helper)
  @lines.push("grant {names[helper]} to {names[waiter]}")
  @lines.push("wait")
}

fn Standstill.cut(edit self, one: Int, other: Int) {
  @cuts.add(one, other)
  @lines.push("cut {names[one]} {names[other]}")
}

// Who owes a reply, and which cuts were met, depend on the order of the packets. So those are read
// from the trace.
pub fn Standstill.expected_output(self, trace_text: Str, is_explained: Bool) -> Text {
  first_line = @lines.size - @sent.size
  var output = ""
  for id in 0..@sent.size {
    output.add("investigation by {names[id]} (line {first_line + id}): ")
    output.add(@conclusion(id, trace_text, is_explained))
  }

  output.add("investigation of everyone (line {@lines.size}): ")
  output + @conclusion(none, trace_text, is_explained)
}

fn Standstill.conclusion(self, initiator: Int?, trace_text: Str, is_explained: Bool) -> Text {
  everyone = List.filled_by(@sent.size, id => Int(id))
  reached = if initiator is some(id) { model.reached(@arrived, id) } else { Set.of(everyone) }
  stuck = model.deadlocked(@sent).filter((id, _) => reached.has(id))

  // Probes go from each blocked process to its helpers, and from each deadlocked one to the
  // initiator.
  is_stalled = reached.any(id => everyone.any(helper => @is_cut_off(id, helper)))
    or (initiator is some(first) and stuck.any((id, _) => @cuts.has(id, first)))
  if is_stalled {
    name = if initiator is some(id) { copy names[id] } else { "(monitor)" }
    packets = holdups.packets_in(trace_text)
    owing = everyone.filter(id => owes_reply(names[id], name, packets))
    expect not owing.is_empty()
    if initiator is some(first) {
      expect everyone.all(helper => owing.has(helper) or not @is_cut_off(first, helper))
    }

    links = holdups.expected_lines(@lines, trace_text, "[{name} #1]")
    expect not links.is_empty()
    return "no verdict, as probes to {list_names(owing)} are unanswered\n" + links
  }

  if stuck.is_empty() { return "no deadlock\n" }
  var text = "{stuck.size} process{if stuck.size > 1 { "es" } else { "" }} deadlocked\n"
  for id, found in stuck {
    text.add("  {names[id]} is {found.short} {if found.short > 1 { "replies" } else { "reply" }} ")
    text.add("short: it needs {@sent[id].needed} of {@sent[id].helpers.size}, ")
    text.add("and {found.lost.size} can never come\n")
    if is_explained { text.add("    from {list_names(found.lost)}\n") }
  }

  if not is_explained { return text }
  for core in model.cores(@sent, stuck) { text.add("  core: {list_names(core)}\n") }
  text + "  way out: abort {list_names(model.victims(@sent, stuck, []))}\n"
}

fn list_names(ids: [Int]) -> Text { ids.map(id => names[id]).join(", ") }

fn Standstill.is_cut_off(self, waiter: Int, helper: Int) -> Bool {
  wait = @arrived[waiter]
  wait.is_blocked()
    and wait.helpers.has(helper)
    and not wait.granted.has(helper)
    and @cuts.has(waiter, helper)
}

fn owes_reply(name: Str, initiator: Str, packets: Set<Text>) -> Bool {
  ["notify", "pretend grant", "poll", "report"].any(purpose => {
    probe = "{initiator} -> {name}: {purpose} [{initiator} #1]"
    (packets.has(probe) or packets.has("{probe} (lost)"))
      and not packets.has("{name} -> {initiator}: reply to {purpose} [{initiator} #1]")
  })
}
