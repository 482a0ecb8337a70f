// Mistakes in a script that could hide a deadlock, and which of several is reported.
import server/scenarios { CommandResult, run_command }
import ../testing/command { expect_answer, expect_error, with_tool }

test "a mistyped name isn't passed as free of deadlock" with scenarios {
  name = each("Auth", "everyone")
  expect_error(
    "request auth 1 of web\nrequest web 1 of auth\ninvestigate {name}\n",
    "line 3: no request names {name}",
  )
}

test "a mistyped name hides the verdicts before it too" with scenarios {
  circle = "request a 1 of b\nrequest b 1 of a\ninvestigate a\nwait\n"
  expect_error(circle + "investigate everyone\n".repeat(2), "line 5: no request names everyone")
}

test "a mistyped victim is refused" with scenarios {
  expect_error(
    "request web 1 of auth\nrequest auth 1 of web\nabort wbe\nresolve Auth\n",
    "line 3: no request names wbe",
  )
}

test "a protect line with a mistyped name, or with none, is refused" with scenarios {
  (input, message) = each(
    (
      "request web 1 of auth\nrequest auth 1 of web\nprotect web Auth wbe\nresolve\n",
      "line 3: no request names Auth",
    ),
    ("request a 1 of b\nprotect\n", "line 2: expected protect PROCESS..."),
  )

  expect_error(input, message)
}

test "the first of several mistyped names is given" with scenarios {
  expect_error(
    "request web 1 of store\ncut web stroe\nheal web stroe\ninvestigate wbe\n",
    "line 2: no request names stroe",
  )
}

test "a refused grant is reported before a mistyped name below it" with scenarios {
  expect_error(
    "request web 1 of db\ngrant cache to web\nprotect typo\n",
    "line 2: web hasn't asked cache",
  )
}

test "a name may come before its request, and is listed from where it first came" with scenarios {
  script_text = """
    cut b a
    heal a b
    investigate c
    wait
    request a 2 of b c
    request b 1 of a
    wait
    investigate c
    investigate a
    """

  expect_answer(script_text, 1, """
    investigation by c (line 3): no deadlock
    investigation by c (line 8): no deadlock
    investigation by a (line 9): 2 processes deadlocked
      b is 1 reply short: it needs 1 of 1, and 1 can never come
      a is 1 reply short: it needs 2 of 2, and 1 can never come
    """)
}

test "a # inside a name doesn't turn it into another process" with scenarios {
  expect_error(
    "request web 1 of db#1 db#2\nrequest db 1 of web\n",
    `line 1: "db#1" isn't a name: use letters, digits, _, - and .`,
  )
}

test "a stray word doesn't hide a deadlock" with scenarios {
  (helpers, word) = each(
    ("b or c", "or"),
    ("b OR c", "OR"),
    ("b and c", "and"),
    ("b c delay 50", "delay"),
    ("b c -- a remark", "--"),
  )

  expect_error(
    "request a 1 of {helpers}\nrequest b 1 of a\nrequest c 1 of a\n",
    "line 1: \"{word}\" can't be a name",
  )
}

test "a stray word ranks as a line that can't be read" with scenarios {
  expect_error(
    "investigate nobody\nrequest a 1 of b -- slow\nrequest b 1 of a\n",
    `line 2: "--" can't be a name`,
  )
}

test "a link from a word to itself is refused for that, unless it's a stray word" with scenarios {
  (word, message) = each(
    ("Delay", `"Delay" can't be a name`),
    ("a", "a link joins two different processes"),
    ("db#1", "a link joins two different processes"),
  )

  expect_error("request a 1 of b\n{each("cut", "heal")} {word} {word}\n", "line 2: {message}")
}

test "names that only look like stray words are good, and so is any comment" with scenarios {
  script_text = """
    #no request follows the investigation
    request order 1 of delay2 #1 or #2
    request _x 1 of _x
    investigate order
    grant delay2 to order delay 50
    # request delay2 1 of order
    """

  expect_answer(script_text, 0, "investigation by order (line 4): no deadlock")
}

test "a script whose lines end with a bare CR isn't passed as free of deadlock" with scenarios {
  input = each("# A circle.\rrequest a 1 of b\rrequest b 1 of a\r", "request a 1 of a\rinvestigate")
  with_tool(() => {
    expect run_command("", input: input) == CommandResult {
      exit_code: 2,
      stderr: "anytwo: line 1: a line has to end with LF or CR LF\n",
    }
  })
}
