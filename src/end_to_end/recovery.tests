// Explaining a deadlock, and ending it with `abort` or `resolve`.
import server/scenarios
import ../testing/command { expect_answer, expect_error, expect_explained }

const way_out: Str = embed "../../examples/way-out.txt"

test "an explanation leaves a bystander out of the core" with scenarios {
  expect_explained(way_out, 1, """
    investigation of everyone (line 5): 4 processes deadlocked
      job is 1 reply short: it needs 1 of 1, and 1 can never come
        from web
      web is 1 reply short: it needs 2 of 3, and 2 can never come
        from auth, cache
      auth is 1 reply short: it needs 1 of 1, and 1 can never come
        from web
      cache is 1 reply short: it needs 1 of 1, and 1 can never come
        from web
      core: web, auth, cache
      way out: abort web
    """)
}

test "a circle is a core only if it would be deadlocked by itself" with scenarios {
  script_text = """
    request x 1 of y a
    request y 1 of x
    request a 2 of s b
    request b 1 of a
    request s 1 of s
    investigate x
    """

  expect_explained(script_text, 1, """
    investigation by x (line 6): 5 processes deadlocked
      x is 1 reply short: it needs 1 of 2, and 2 can never come
        from y, a
      y is 1 reply short: it needs 1 of 1, and 1 can never come
        from x
      a is 2 replies short: it needs 2 of 2, and 2 can never come
        from s, b
      s is 1 reply short: it needs 1 of 1, and 1 can never come
        from s
      b is 1 reply short: it needs 1 of 1, and 1 can never come
        from a
      core: a, b
      core: s
      way out: abort s, b
    """)
}

test "a grant for an abandoned request counts for nothing" with scenarios {
  script_text = """
    request a 2 of b c
    grant b to a delay 500
    abort a
    grant c to a
    request a 2 of b c
    grant c to a delay 900
    request b 1 of a
    request c 1 of a
    wait 700
    investigate
    """

  expect_explained(script_text, 1, """
    investigation of everyone (line 10): 3 processes deadlocked
      a is 1 reply short: it needs 2 of 2, and 1 can never come
        from b
      b is 1 reply short: it needs 1 of 1, and 1 can never come
        from a
      c is 1 reply short: it needs 1 of 1, and 1 can never come
        from a
      core: a, b
      way out: abort b
    """)
}

test "a grant that an aborted process has sent still counts" with scenarios {
  script_text = "request a 1 of b\ngrant b to a delay 9000\nrequest b 1 of b\nabort b\n"
  expect_answer(
    "{script_text}request b 1 of a",
    0,
    "investigation of everyone (line 6): no deadlock",
  )
}

test "waits from before and after an abort don't pass for a deadlock" with scenarios {
  script_text = "request a 1 of b\ninvestigate a\nabort a\nrequest b 1 of a"
  expect_answer(script_text, 0, """
    investigation by a (line 2): no deadlock
    investigation of everyone (line 5): no deadlock
    """)
}

test "an abort can't wait for a heal that comes after it" with scenarios {
  requests = "request a 1 of b\nrequest c 1 of d\nwait\n"
  expect_error(
    "{requests}cut a b\ninvestigate c\ninvestigate a\nabort c\nheal a b\n",
    "line 7: the investigation on line 6 can't finish",
  )
}

test "with no deadlock, a resolve aborts nobody" with scenarios {
  script_text = """
    request a 1 of b
    investigate a
    abort a
    request b 1 of a
    abort a
    resolve b
    """

  expect_answer(script_text, 0, """
    investigation by a (line 2): no deadlock
    investigation by b (line 6): no deadlock
    """)
}

test "one victim can be enough for the rest to go on" with scenarios {
  script_text = """
    request t1 2 of r1 r2 r3
    request t2 2 of r1 r2 r3
    request t3 2 of r1 r2 r3
    grant r1 to t1
    grant r2 to t2
    grant r3 to t3
    request r1 1 of t1
    request r2 1 of t2
    request r3 1 of t3
    resolve
    grant r3 to t1
    grant t1 to r1
    investigate
    """

  expect_answer(script_text, 1, """
    investigation of everyone (line 10): 6 processes deadlocked
      t1 is 1 reply short: it needs 2 of 3, and 2 can never come
        from r2, r3
      r1 is 1 reply short: it needs 1 of 1, and 1 can never come
        from t1
      r2 is 1 reply short: it needs 1 of 1, and 1 can never come
        from t2
      r3 is 1 reply short: it needs 1 of 1, and 1 can never come
        from t3
      t2 is 1 reply short: it needs 2 of 3, and 2 can never come
        from r1, r3
      t3 is 1 reply short: it needs 2 of 3, and 2 can never come
        from r1, r2
      core: t1, r1, r2, r3, t2, t3
      aborted: r3
    investigation of everyone (line 13): no deadlock
    """)
}

test "a resolve ends only the deadlock within its reach" with scenarios {
  script_text = """
    request a 2 of b c
    request b 2 of c a
    request c 2 of b a
    request x 1 of y
    request y 1 of x
    resolve a
    resolve
    """

  expect_answer(script_text, 1, """
    investigation by a (line 6): 3 processes deadlocked
      a is 2 replies short: it needs 2 of 2, and 2 can never come
        from b, c
      b is 2 replies short: it needs 2 of 2, and 2 can never come
        from a, c
      c is 2 replies short: it needs 2 of 2, and 2 can never come
        from a, b
      core: a, b, c
      aborted: b, c
    investigation of everyone (line 7): 2 processes deadlocked
      x is 1 reply short: it needs 1 of 1, and 1 can never come
        from y
      y is 1 reply short: it needs 1 of 1, and 1 can never come
        from x
      core: x, y
      aborted: y
    """)
}

test "only a resolve is explained unasked, and it changes no earlier verdict" with scenarios {
  expect_answer("request a 1 of a\ninvestigate\nresolve a\ninvestigate a", 1, """
    investigation of everyone (line 2): 1 process deadlocked
      a is 1 reply short: it needs 1 of 1, and 1 can never come
    investigation by a (line 3): 1 process deadlocked
      a is 1 reply short: it needs 1 of 1, and 1 can never come
        from a
      core: a
      aborted: a
    investigation by a (line 4): no deadlock
    """)
}

test "a resolve gives no way out, even with --explain" with scenarios {
  expect_explained("request a 1 of a\nresolve", 1, """
    investigation of everyone (line 2): 1 process deadlocked
      a is 1 reply short: it needs 1 of 1, and 1 can never come
        from a
      core: a
      aborted: a
    """)
}
