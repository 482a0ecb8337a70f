// Who is named as deadlocked, and when a final investigation is added.
import server/scenarios
import ../testing/command { expect_answer, expect_output }

const harmless_circle: Str = embed "../../examples/harmless-circle.txt"
const grant_in_transit: Str = embed "../../examples/grant-in-transit.txt"

test "a circle is harmless until too few helpers are left outside it" with scenarios {
  expect_answer(harmless_circle, 1, """
    investigation by web (line 4): no deadlock
    investigation by web (line 9): 3 processes deadlocked
      web is 1 reply short: it needs 2 of 3, and 2 can never come
      auth is 1 reply short: it needs 1 of 1, and 1 can never come
      cache is 2 replies short: it needs 2 of 2, and 2 can never come
    """)
}

test "a grant in transit counts" with scenarios {
  expect_answer(grant_in_transit, 0, """
    investigation by a (line 5): no deadlock
    investigation by b (line 6): no deadlock
    """)
}

test "a helper counts once, though it grants twice and then pretends to" with scenarios {
  delay = each(0, 5000)
  grants = "grant b to a delay {delay}\n".repeat(2)
  expect_answer("request a 2 of b c\nrequest c 1 of a\n{grants}wait 500\ninvestigate a", 1, """
    investigation by a (line 6): 2 processes deadlocked
      a is 1 reply short: it needs 2 of 2, and 1 can never come
      c is 1 reply short: it needs 1 of 1, and 1 can never come
    """)
}

test "a late grant answers the waiter's latest request of that helper" with scenarios {
  script_text = """
    request a 2 of b c d
    grant b to a
    grant c to a
    request a 1 of d
    grant d to a
    request d 1 of a
    """

  expect_output("-", script_text, 0, "investigation of everyone (line 7): no deadlock")
}

test "an initiator that can proceed still names the deadlocked behind it" with scenarios {
  expect_answer("request a 1 of b c\nrequest c 1 of c\ninvestigate a", 1, """
    investigation by a (line 3): 1 process deadlocked
      c is 1 reply short: it needs 1 of 1, and 1 can never come
    """)
}

test "a script of only requests and grants ends with an investigation of everyone" with scenarios {
  script_text = "request a 1 of a\nrequest b 1 of a c\nrequest d 2 of c d\ngrant c to d\n"
  expect_answer(script_text + each("", "investigate"), 1, """
    investigation of everyone (line 5): 2 processes deadlocked
      a is 1 reply short: it needs 1 of 1, and 1 can never come
      d is 1 reply short: it needs 2 of 2, and 1 can never come
    """)
}

test "an empty script has no deadlock" with scenarios {
  expect_answer("", 0, "investigation of everyone (line 1): no deadlock")
}

test "a request below the last investigation is investigated too" with scenarios {
  between = each("resolve", "resolve\nwait", "investigate\nwait")
  script_text = "request a 1 of b\n{between}\nrequest b 1 of a\n"
  expect_answer(script_text + each("", "investigate"), 1, """
    investigation of everyone (line 2): no deadlock
    investigation of everyone (line {script_text.lines().size + 1}): 2 processes deadlocked
      a is 1 reply short: it needs 1 of 1, and 1 can never come
      b is 1 reply short: it needs 1 of 1, and 1 can never come
    """)
}
