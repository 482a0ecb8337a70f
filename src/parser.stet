// Reads the lines of a script. README.md describes the language.
import unicode
import ./agenda { Ticks }
import ./names { is_stray, objection_to }
import ./request { ProcessId }
import ./script { Action, Script, ScriptError, Step }

type Mistake { message: Text }

table Keyword | form: Str {
  request     | "request WAITER COUNT of HELPER..."
  grant       | "grant HELPER to WAITER [delay TICKS]"
  investigate | "investigate [PROCESS]"
  wait        | "wait [TICKS]"
  cut         | "cut PROCESS PROCESS"
  heal        | "heal PROCESS PROCESS"
  abort       | "abort PROCESS"
  resolve     | "resolve [PROCESS]"
  protect     | "protect PROCESS..."
}

// No request can close a deadlock with nobody left to look for it.
spec fn investigates_every_request(steps: [Step]) -> Bool {
  every at in 0..steps.size {
    if steps[at].action is :request(_, _, _) {
      any later in at + 1..steps.size { steps[later].action is :investigate(_) | :resolve(_) }
    }
  }
}

// A script that needs a final investigation is read as if it had one more line, `investigate`.
pub fn parse(text: Str) -> Script {
  claim if succeeds { investigates_every_request(result.steps) }

  var names = Set<Text>(), steps = List<Step>()
  lines = text.lines()
  for index, line in lines {
    line_number = index + 1
    if has_inner_break(line) {
      fail ScriptError { line_number, message: "a line has to end with LF or CR LF" }
    }

    words = words_before_comment(line)
    if words.is_empty() { continue }
    action = parse_action(words[0], words[1..], edit names) catch mistake {
      fail ScriptError { line_number, message: mistake.message }
    }

    steps.push(Step { line_number, action })
  }

  if needs_final_investigation(steps) {
    steps.push(Step { line_number: lines.size + 1, action: :investigate(none) })
  }

  Script { names, steps }
}

// A comment begins only at the start of a word, so that "db#1" can't pass for db.
fn words_before_comment(line: Str) -> List<Str> {
  var words = List<Str>()
  for word in line.words() {
    if word.starts_with("#") { break }
    words.push(word)
  }

  words
}

// A script needs one if it has no investigation, or has a request below its last.
fn needs_final_investigation(steps: [Step]) -> Bool {
  last = steps.last_where(step => step.action is :request(_, _, _) | :investigate(_) | :resolve(_))
  last?.action is none | some(:request(_, _, _))
}

// An editor may show such a line as two, and the second would pass for a comment or more helpers.
fn has_inner_break(line: Str) -> Bool {
  unicode.trim(line).chars.any(char => {
    char is '\r' | '\u{b}' | '\u{c}' | '\u{85}' | '\u{2028}' | '\u{2029}'
  })
}

fn parse_action(first: Str, rest: [Str], edit names: Set<Text>) -> Action {
  keyword = Keyword.from_name(first) else {
    keywords = Keyword.all.map(each => each.name).join(", ")
    fail Mistake { message: "\"{first}\" isn't one of {keywords}" }
  }

  match (keyword, rest) {
    (:request, [waiter, count, "of", _, ..]) => parse_request(waiter, count, rest[3..], edit names)
    (:grant, [helper, "to", waiter]) => {
      :grant(identify(helper, edit names), identify(waiter, edit names), 0)
    }
    (:grant, [helper, "to", waiter, "delay", ticks]) => {
      :grant(identify(helper, edit names), identify(waiter, edit names), parse_ticks(ticks))
    }
    (:investigate, []) => :investigate(none)
    (:investigate, [initiator]) => :investigate(identify(initiator, edit names))
    (:wait, []) => :wait(none)
    (:wait, [ticks]) => :wait(parse_ticks(ticks))
    // "cut or or" is left to the next arms, since the stray word is the likelier mistake.
    (:cut | :heal, [one, other]) if one == other and not is_stray(one) => {
      fail Mistake { message: "a link joins two different processes" }
    }
    (:cut, [one, other]) => :cut(identify(one, edit names), identify(other, edit names))
    (:heal, [one, other]) => :heal(identify(one, edit names), identify(other, edit names))
    (:abort, [victim]) => :abort(identify(victim, edit names))
    (:resolve, []) => :resolve(none)
    (:resolve, [initiator]) => :resolve(identify(initiator, edit names))
    (:protect, [_, ..]) => :protect(rest.map(parse_name))
    else => fail Mistake { message: "expected {keyword.form}" }
  }
}

fn parse_request(
  waiter_name: Str,
  count: Str,
  helper_names: [Str],
  edit names: Set<Text>,
) -> Action {
  waiter = identify(waiter_name, edit names)
  var helpers = Set<ProcessId>()
  for name in helper_names {
    if not helpers.add(identify(name, edit names)) {
      fail Mistake { message: "{name} is listed twice, but a helper counts once" }
    }
  }

  if count.to_int() is some(needed) and 1 <= needed <= helpers.size {
    return :request(waiter, needed, helpers)
  }

  fail Mistake { message: "the count has to be from 1 to {helpers.size}, the number of helpers" }
}

fn parse_ticks(word: Str) -> Ticks {
  if word.to_int() is some(ticks) and ticks >= 0 { return ticks }
  fail Mistake { message: "\"{word}\" isn't a number of ticks" }
}

// A name gets its id where it first appears.
fn identify(word: Str, edit names: Set<Text>) -> ProcessId {
  if names.position(word) is some(known) { return ProcessId(known) }
  names.add(parse_name(word))
  ProcessId(names.size - 1)
}

fn parse_name(word: Str) -> Text {
  if objection_to(word) is some(message) { fail Mistake { message } }
  word
}
