// Which links hold up an investigation, worked out from a script and its printed trace. This uses
// nothing of the program's.
import ./drawing { names }

// Each line of a trace without its time, which may have any number of digits.
pub fn packets_in(trace_text: Str) -> Set<Text> {
  Set.of(trace_text.lines().filter_map(line => line.trim_start().cut(' ').1.map(rest => copy rest)))
}

// The lines that belong under "no verdict". The label is as in the trace, such as "[web #2]".
pub fn expected_lines(lines: [Text], trace_text: Str, label: Str) -> Text {
  packets = packets_in(trace_text)
  missing = packets.filter(packet => {
    packet.ends_with("{label} (lost)")
      and not packet.contains("receipt for")
      and not packets.has(packet.trim_suffix(" (lost)"))
  })

  var text = ""
  for at, one in names {
    for other in names[at + 1..] {
      is_crossed = missing.any(packet => {
        packet.starts_with("{one} -> {other}:") or packet.starts_with("{other} -> {one}:")
      })

      if is_crossed and ends_cut(lines, one, other) {
        text.add("  the link between {one} and {other} is cut\n")
      }
    }
  }

  text
}

fn ends_cut(lines: [Text], one: Str, other: Str) -> Bool {
  last = lines.last_where(line => {
    words = line.words().list()
    words[0] is "cut" | "heal" and words[1..].has(one) and words[1..].has(other)
  })

  last is some(line) and line.starts_with("cut")
}

// Takes what a drawn script printed with --trace. Returns how many links each "no verdict" listed.
pub fn check_output(lines: [Text], output: Str) -> List<Int> {
  sections = output.split_text("investigation ").list()
  var started = Map<Text, Int>(), link_counts = List<Int>()
  for section in sections[1..] {
    initiator = if section.starts_with("by ") { section.words().list()[1] } else { "(monitor)" }
    started.increment(initiator)
    label = "[{initiator} #{started[initiator]}]"
    expected = expected_lines(lines, sections[0], label)
    (title, some(listed)) = section.cut('\n') else panic("a line has no end")
    if title.contains("no verdict") {
      expect listed == expected
      link_counts.push(listed.lines().size)
    } else {
      expect expected == "" and not listed.contains("link")
    }
  }

  link_counts
}
