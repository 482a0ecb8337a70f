import ./testing/cast { a, b, c }

test "each kind of line is read, around comments and blank lines" {
  script = parse("""
    # A comment.
    request web 1 of db-1 café  # Another.

    grant db-1 to web
    grant café to web delay 40
    \tinvestigate   web\r
    wait
    wait 0
    cut web café
    heal café web
    abort db-1
    resolve
    resolve café
    protect café web
    """)

  expect script.names.keys() == ["web", "db-1", "café"] and script.name(b) == "db-1"
  expect script.steps.map(step => step.line_number) == [2, 4, 5, 6, 7, 8, 9, 10, 11, 12, 13, 14]
  expect script.steps.map(step => step.action) == [
    :request(a, 1, Set.of([b, c])),
    :grant(b, a, 0),
    :grant(c, a, 40),
    :investigate(a),
    :wait(none),
    :wait(0),
    :cut(a, c),
    :heal(c, a),
    :abort(b),
    :resolve(none),
    :resolve(c),
    :protect(["café", "web"]),
  ]
}

test "a protect line doesn't count for the order of names, or as an investigation" {
  script = parse("protect db typo\nrequest web 1 of db")
  expect script.names.keys() == ["web", "db"]
  expect script.steps.last() == Step { line_number: 3, action: :investigate(none) }
}

fn complaint(line: Str) -> Text? {
  _ = parse(line) catch error { return error.message }
  none
}

expect parse("wait\n\nwait a bit") fails ScriptError { line_number: 3, .. }
expect complaint("request grant 1 of to wait") is none

expect complaint("ask a")
  == `"ask" isn't one of request, grant, investigate, wait, cut, heal, abort, resolve, protect`

expect complaint("request a 1 of") == "expected request WAITER COUNT of HELPER..."
expect complaint("grant a b") == "expected grant HELPER to WAITER [delay TICKS]"
expect complaint("request a 2 of b b") == "b is listed twice, but a helper counts once"
expect complaint("request a 1 of b, c") == `"b," isn't a name: use letters, digits, _, - and .`
expect complaint("abort") == "expected abort PROCESS"
expect complaint("abort a b") == "expected abort PROCESS"
expect complaint("resolve a b") == "expected resolve [PROCESS]"
expect complaint("protect # a") == "expected protect PROCESS..."
expect complaint("protect a b, c") == `"b," isn't a name: use letters, digits, _, - and .`
expect complaint("cut a a") == "a link joins two different processes"

test "a count or a number of ticks is refused unless it's a whole number in range" {
  count = each("0", "3", "-1", "two", "99999999999999999999")
  expect complaint("request a {count} of b c")
    == "the count has to be from 1 to 2, the number of helpers"

  ticks = each("-1", "1.5", "99999999999999999999")
  expect complaint("wait {ticks}") == "\"{ticks}\" isn't a number of ticks"
}

test "no kind of line break lets one line swallow the next" {
  // These are all the mandatory breaks of Unicode's line breaking algorithm.
  line_break = each("\n", "\r\n", "\r", "\u{b}", "\u{c}", "\u{85}", "\u{2028}", "\u{2029}")
  first = each("# A comment", "request a 1 of b", "grant b to a # Why", "investigate", "wait")
  second = each("request c 1 of d", "investigate", "wait")
  text = "cut a b\n{first}{line_break}{second}\ninvestigate a"
  if line_break.ends_with("\n") {
    expect parse(text).steps.last_items(2).map(step => step.line_number) == [3, 4]
  } else {
    expect parse(text) fails ScriptError { line_number: 2, .. }
  }
}

test "a stray break at either end of a line hides nothing, and is allowed" {
  expect parse("\u{c}wait 1\r\r\n# Why\u{2028}\n\rwait 2\r") == parse("wait 1\n\nwait 2")
}

table Line     | text: Str {
  request      | "request a 1 of b"
  grant        | "grant b to a"
  investigate  | "investigate"
  by_one       | "investigate b"
  resolve      | "resolve"
  resolve_one  | "resolve b"
  wait         | "wait"
  cut          | "cut a b"
  heal         | "heal a b"
  abort        | "abort a"
  protect      | "protect a"
  request_note | "# request a 1 of b"
  inquiry_note | "# investigate"
  blank        | ""
}

fn check_last_line(lines: [Line]) {
  var is_due = true
  for line in lines {
    if line is :request { is_due = true }
    if line is :investigate | :by_one | :resolve | :resolve_one { is_due = false }
  }

  text = lines.map(line => "{line.text}\n").join("")
  if is_due {
    expect parse(text) == parse("{text}investigate")
  } else {
    expect parse(text).steps.all(step => step.line_number <= lines.size)
  }
}

test "an investigate is added just if there's no investigation, or a request below the last" {
  check_last_line([each(Line.all), each(Line.all), each(Line.all)])
}

test "an investigate is added just when it's due, however long the script is" (lines: List<Line>) {
  check_last_line(lines)
}

// Every place where a name is expected. The name goes in place of the @.
const name_slots: List<Text> = [
  "request @ 1 of b",
  "request a 1 of @",
  "request a 1 of @ b",
  "request a 2 of b @ c",
  "grant @ to a",
  "grant b to @",
  "grant @ to a delay 5",
  "grant b to @ delay 5",
  "investigate @",
  "cut @ b",
  "cut a @",
  "heal @ b",
  "heal a @",
  "abort @",
  "resolve @",
  "protect @",
  "protect a @ b",
]

fn check_read_whole(word: Str) {
  for slot in name_slots {
    line = slot.replace("@", word)
    if complaint(line) is some(message) {
      expect message == "\"{word}\" isn't a name: use letters, digits, _, - and ."
    } else {
      script = parse(line)
      expect script.names.has(word)
        or (script.steps[0].action is :protect(names) and names.has(word))
    }
  }
}

test "whatever is inside a name, it's read whole or refused whole" {
  char = Char(u8(each(33..127)))
  check_read_whole("db{char}{each("", "1", "#")}")
}

test "a name with any Unicode character in it is read whole or refused whole" (char: Char) {
  word = "db{char}1"
  if word.words().count() == 1 and not has_inner_break(word) { check_read_whole(word) }
}

test "a # begins a comment at the start of a word, and is refused anywhere else" {
  line = each(name_slots + ["wait", "wait 50", "investigate", "resolve"]).replace("@", "db")
  spaced = each("", " ") + line.replace(" ", each(" ", "\t")) + each("", " ")
  for at in 0..=spaced.size {
    marked = "{spaced[..at]}#{spaced[at..]}"
    if at > 0 and not spaced[at - 1].is_space() {
      expect parse(marked) fails ScriptError { line_number: 1, .. }
    } else if complaint(spaced[..at]) is some(message) {
      expect complaint(marked) == message
    } else {
      expect parse("{marked}\n") == parse("{spaced[..at]}\n")
    }
  }
}

fn check_stray(word: Str) {
  for slot in name_slots + ["cut @ @", "heal @ @", "request @ 1 of @ @", "request a 9 of b @"] {
    expect complaint(slot.replace("@", word)) == "\"{word}\" can't be a name"
  }
}

fn check_good(name: Str) {
  for slot in name_slots { expect complaint(slot.replace("@", name)) is none }
}

test "a joining word is refused wherever a name is expected, in any mix of capitals" {
  var word = ""
  for byte in each("and", "or", "of", "delay").bytes { word.push_char(Char(each(byte, byte - 32))) }

  check_stray(word)
  for longer in ["{word}2", "x{word}", "{word}{word}", "_{word}", "{word}.", "{word}é"] {
    check_good(longer)
  }

  check_good(word[1..])
}

test "a word that has no letter or digit is refused wherever a name is expected" {
  word = each("_", "-", ".") + each("", "_", "-", ".") + each("", "_", "-", ".", "-----")
  check_stray(word)
  for extra in ["x", "7", "é"] {
    for name in ["{word}{extra}", "{extra}{word}", "{word}{extra}{word}"] { check_good(name) }
  }
}

test "a keyword, a number or the word to can be a name" {
  check_good(each(Keyword.all.map(keyword => copy keyword.name) + ["to", "50"]))
}
