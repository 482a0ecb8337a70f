import server/scenarios { CommandResult, run_command }
import ./testing/command { expect_answer, expect_error, expect_explained, expect_output, with_tool }

const harmless_circle: Str = embed "../examples/harmless-circle.txt"
const grant_in_transit: Str = embed "../examples/grant-in-transit.txt"

test "a circle is harmless until too few helpers are left outside it" with scenarios {
  expect_answer(harmless_circle, 1, """
    investigation by web (line 4): no deadlock
    investigation by web (line 9): 3 processes deadlocked
      web is 1 reply short: it needs 2 of 3, and 2 can never come
      auth is 1 reply short: it needs 1 of 1, and 1 can never come
      cache is 2 replies short: it needs 2 of 2, and 2 can never come
    """)
}

test "a grant in transit counts" with scenarios {
  expect_answer(grant_in_transit, 0, """
    investigation by a (line 5): no deadlock
    investigation by b (line 6): no deadlock
    """)
}

test "a helper counts once, though it grants twice and then pretends to" with scenarios {
  delay = each(0, 5000)
  grants = "grant b to a delay {delay}\n".repeat(2)
  expect_answer("request a 2 of b c\nrequest c 1 of a\n{grants}wait 500\ninvestigate a", 1, """
    investigation by a (line 6): 2 processes deadlocked
      a is 1 reply short: it needs 2 of 2, and 1 can never come
      c is 1 reply short: it needs 1 of 1, and 1 can never come
    """)
}

test "an initiator that can proceed still names the deadlocked behind it" with scenarios {
  expect_answer("request a 1 of b c\nrequest c 1 of c\ninvestigate a", 1, """
    investigation by a (line 3): 1 process deadlocked
      c is 1 reply short: it needs 1 of 1, and 1 can never come
    """)
}

test "a script of only requests and grants ends with an investigation of everyone" with scenarios {
  script_text = "request a 1 of a\nrequest b 1 of a c\nrequest d 2 of c d\ngrant c to d\n"
  expect_answer(script_text + each("", "investigate"), 1, """
    investigation of everyone (line 5): 2 processes deadlocked
      a is 1 reply short: it needs 1 of 1, and 1 can never come
      d is 1 reply short: it needs 2 of 2, and 1 can never come
    """)
}

test "an empty script has no deadlock" with scenarios {
  expect_answer("", 0, "investigation of everyone (line 1): no deadlock")
}

test "the longest waits don't overflow the clock" with scenarios {
  waits = "wait {Int.max_value()}\n".repeat(3)
  expect_answer(
    "request a 1 of b\n{waits}investigate a",
    0,
    "investigation by a (line 5): no deadlock",
  )
}

test "a network that loses everything gives no verdict" with scenarios {
  with_tool(() => {
    expect run_command("--loss 100", input: "request a 1 of b c\ninvestigate a") == CommandResult {
      exit_code: 3,
      stdout: "investigation by a (line 2): no verdict, as probes to b, c are unanswered\n",
    }
  })
}

test "files, options and mistakes" with scenarios {
  one_request = "request a 1 of b\ninvestigate a"
  scenarios.run(main, autostart: false, files: [("script", one_request)], () => {
    expect run_command("script")
      == CommandResult { stdout: "investigation by a (line 2): no deadlock\n" }
    expect run_command("-", input: one_request) == run_command("script")
    expect run_command("missing")
      == CommandResult { exit_code: 2, stderr: "anytwo: \"missing\": no such file or folder\n" }
    expect run_command("", input: "investigate a\ngrant b to a\nrequest a 1 of b")
      == CommandResult { exit_code: 2, stderr: "anytwo: line 2: a hasn't asked b\n" }
    expect run_command("script --loss 101").exit_code == 2
  })
}

test "the trace shows each packet in order of time, and doesn't change the answer" with scenarios {
  with_tool(() => {
    input = "request a 1 of b\ngrant b to a delay 500\ninvestigate a"
    lines = run_command("--trace", input: input).stdout.lines().map(line => copy line)
    expect lines.last() == "investigation by a (line 3): no deadlock"

    entries = lines[..lines.size - 1]
    expect entries.map(line => line[..5].trim().to_int() else panic("no time")).is_sorted()
    expect entries.count(line => line.contains("receipt for")) == 8
    expect entries.filter(line => not line.contains("receipt for")).map(line => copy line[6..]) == [
      "a -> b: request 1",
      "a -> b: notify [a #1]",
      "b -> a: pretend grant [a #1]",
      "a -> b: reply to pretend grant [a #1]",
      "b -> a: reply to notify [a #1]",
      "a -> b: poll [a #1]",
      "b -> a: reply to poll [a #1]",
      "b -> a: grant of request 1",
    ]

    expect run_command("--trace --loss 100", input: "request a 1 of a").stdout.lines() == [
      "    0 a -> a: request 1 (lost)",
      "    0 (monitor) -> a: notify [(monitor) #1] (lost)",
      "investigation of everyone (line 2): no verdict, as probes to a are unanswered",
    ]
  })
}

test "a script whose lines end with a bare CR isn't passed as free of deadlock" with scenarios {
  input = each("# A circle.\rrequest a 1 of b\rrequest b 1 of a\r", "request a 1 of a\rinvestigate")
  with_tool(() => {
    expect run_command("", input: input) == CommandResult {
      exit_code: 2,
      stderr: "anytwo: line 1: a line has to end with LF or CR LF\n",
    }
  })
}

test "a mistyped name isn't passed as free of deadlock" with scenarios {
  name = each("Auth", "everyone")
  expect_error(
    "request auth 1 of web\nrequest web 1 of auth\ninvestigate {name}\n",
    "line 3: no request names {name}",
  )
}

test "a mistyped name hides the verdicts before it too" with scenarios {
  circle = "request a 1 of b\nrequest b 1 of a\ninvestigate a\nwait\n"
  expect_error(circle + "investigate everyone\n".repeat(2), "line 5: no request names everyone")
}

test "the first of several mistyped names is given" with scenarios {
  expect_error(
    "request web 1 of store\ncut web stroe\nheal web stroe\ninvestigate wbe\n",
    "line 2: no request names stroe",
  )
}

test "a name may come before its request, and is listed from where it first came" with scenarios {
  script_text = """
    cut b a
    heal a b
    investigate c
    wait
    request a 2 of b c
    request b 1 of a
    wait
    investigate c
    investigate a
    """

  expect_answer(script_text, 1, """
    investigation by c (line 3): no deadlock
    investigation by c (line 8): no deadlock
    investigation by a (line 9): 2 processes deadlocked
      b is 1 reply short: it needs 1 of 1, and 1 can never come
      a is 1 reply short: it needs 2 of 2, and 1 can never come
    """)
}

test "a mistyped victim is refused" with scenarios {
  expect_error(
    "request web 1 of auth\nrequest auth 1 of web\nabort wbe\nresolve Auth\n",
    "line 3: no request names wbe",
  )
}

test "a protect line with a mistyped name, or with none, is refused" with scenarios {
  (input, message) = each(
    (
      "request web 1 of auth\nrequest auth 1 of web\nprotect web Auth wbe\nresolve\n",
      "line 3: no request names Auth",
    ),
    ("request a 1 of b\nprotect\n", "line 2: expected protect PROCESS..."),
  )

  expect_error(input, message)
}

test "a request below the last investigation is investigated too" with scenarios {
  keyword = each("resolve", "investigate")
  script_text = "request a 1 of b\n{keyword}\nwait\nrequest b 1 of a\n"
  expect_answer(script_text + each("", "investigate"), 1, """
    investigation of everyone (line 2): no deadlock
    investigation of everyone (line 5): 2 processes deadlocked
      a is 1 reply short: it needs 1 of 1, and 1 can never come
      b is 1 reply short: it needs 1 of 1, and 1 can never come
    """)
}

test "so a script that deadlocks after its last resolve exits with 1" with scenarios {
  expect_answer("request a 1 of b\nresolve\nrequest b 1 of a\n", 1, """
    investigation of everyone (line 2): no deadlock
    investigation of everyone (line 4): 2 processes deadlocked
      a is 1 reply short: it needs 1 of 1, and 1 can never come
      b is 1 reply short: it needs 1 of 1, and 1 can never come
    """)
}

test "a # inside a name doesn't turn it into another process" with scenarios {
  expect_error(
    "request web 1 of db#1 db#2\nrequest db 1 of web\n",
    `line 1: "db#1" isn't a name: use letters, digits, _, - and .`,
  )
}

test "a stray word doesn't hide a deadlock" with scenarios {
  (helpers, word) = each(
    ("b or c", "or"),
    ("b OR c", "OR"),
    ("b and c", "and"),
    ("b c delay 50", "delay"),
    ("b c -- a remark", "--"),
  )

  expect_error(
    "request a 1 of {helpers}\nrequest b 1 of a\nrequest c 1 of a\n",
    "line 1: \"{word}\" can't be a name",
  )
}

test "a stray word ranks as a line that can't be read" with scenarios {
  expect_error(
    "investigate nobody\nrequest a 1 of b -- slow\nrequest b 1 of a\n",
    `line 2: "--" can't be a name`,
  )
}

test "names that only look like stray words are good, and so is any comment" with scenarios {
  script_text = """
    #no request follows the investigation
    request order 1 of delay2 #1 or #2
    request _x 1 of _x
    investigate order
    grant delay2 to order delay 50
    # request delay2 1 of order
    """

  expect_answer(script_text, 0, "investigation by order (line 4): no deadlock")
}

test "a script with CR LF line ends is read from a file in a folder" with scenarios {
  script_text = "# b has granted\r\nrequest a 1 of b\r\ngrant b to a delay 100000\r\n"
    + "request b 1 of a\r\ninvestigate a\r\ninvestigate b\r\n"
  scenarios.run(main, autostart: false, files: [("jobs/transit.txt", script_text)], () => {
    expect run_command("jobs/transit.txt --seed 9 --loss 40") == CommandResult {
      stdout: "investigation by a (line 5): no deadlock\n"
        + "investigation by b (line 6): no deadlock\n",
    }
  })
}

test "a link from a word to itself is refused for that, unless it's a stray word" with scenarios {
  (word, message) = each(
    ("Delay", `"Delay" can't be a name`),
    ("a", "a link joins two different processes"),
    ("db#1", "a link joins two different processes"),
  )

  expect_error("request a 1 of b\n{each("cut", "heal")} {word} {word}\n", "line 2: {message}")
}

test "a late grant answers the waiter's latest request of that helper" with scenarios {
  script_text = """
    request a 2 of b c d
    grant b to a
    grant c to a
    request a 1 of d
    grant d to a
    request d 1 of a
    """

  expect_output("-", script_text, 0, "investigation of everyone (line 7): no deadlock")
}

test "a refused grant is reported before a mistyped name below it" with scenarios {
  expect_error(
    "request web 1 of db\ngrant cache to web\nprotect typo\n",
    "line 2: web hasn't asked cache",
  )
}
