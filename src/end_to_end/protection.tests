// How `protect` lines steer the choice of victims, and what's said when they can't.
import server/scenarios
import ../testing/command { expect_answer, expect_explained }

const protected: Str = embed "../../examples/protected.txt"

test "a protected process is still named as deadlocked" with scenarios {
  expect_answer("protect b\nrequest a 1 of b\nrequest b 1 of a\n", 1, """
    investigation of everyone (line 4): 2 processes deadlocked
      a is 1 reply short: it needs 1 of 1, and 1 can never come
      b is 1 reply short: it needs 1 of 1, and 1 can never come
    """)
}

test "a way out passes over a protected process" with scenarios {
  expect_explained(protected, 1, """
    investigation of everyone (line 6): 4 processes deadlocked
      job is 1 reply short: it needs 1 of 1, and 1 can never come
        from web
      web is 1 reply short: it needs 2 of 3, and 2 can never come
        from auth, cache
      auth is 1 reply short: it needs 1 of 1, and 1 can never come
        from web
      cache is 1 reply short: it needs 1 of 1, and 1 can never come
        from web
      core: web, auth, cache
      way out: abort cache
    """)
}

test "a split vote is resolved by aborting a client, if the replicas are protected" with scenarios {
  script_text = """
    protect r1 r2 r3
    request t1 2 of r1 r2 r3
    request t2 2 of r1 r2 r3
    request t3 2 of r1 r2 r3
    grant r1 to t1
    grant r2 to t2
    grant r3 to t3
    request r1 1 of t1
    request r2 1 of t2
    request r3 1 of t3
    resolve
    grant t3 to r3
    grant r3 to t1
    investigate
    """

  expect_answer(script_text, 1, """
    investigation of everyone (line 11): 6 processes deadlocked
      t1 is 1 reply short: it needs 2 of 3, and 2 can never come
        from r2, r3
      r1 is 1 reply short: it needs 1 of 1, and 1 can never come
        from t1
      r2 is 1 reply short: it needs 1 of 1, and 1 can never come
        from t2
      r3 is 1 reply short: it needs 1 of 1, and 1 can never come
        from t3
      t2 is 1 reply short: it needs 2 of 3, and 2 can never come
        from r1, r3
      t3 is 1 reply short: it needs 2 of 3, and 2 can never come
        from r1, r2
      core: t1, r1, r2, r3, t2, t3
      aborted: t3
    investigation of everyone (line 14): no deadlock
    """)
}

test "protection covers the lines above it, and may take more victims" with scenarios {
  script_text = """
    request hub 3 of x y z
    request x 1 of hub
    request y 1 of hub
    request z 1 of hub
    investigate x
    protect hub
    """

  expect_explained(script_text, 1, """
    investigation by x (line 5): 4 processes deadlocked
      hub is 3 replies short: it needs 3 of 3, and 3 can never come
        from x, y, z
      x is 1 reply short: it needs 1 of 1, and 1 can never come
        from hub
      y is 1 reply short: it needs 1 of 1, and 1 can never come
        from hub
      z is 1 reply short: it needs 1 of 1, and 1 can never come
        from hub
      core: hub, x, y, z
      way out: abort x, y, z
    """)
}

test "protect lines add up, and don't stop an abort" with scenarios {
  script_text = """
    request a 1 of b
    request b 1 of a
    request c 1 of d
    request d 1 of c
    protect b b
    protect d b
    resolve a
    abort d
    investigate
    """

  expect_answer(script_text, 1, """
    investigation by a (line 7): 2 processes deadlocked
      a is 1 reply short: it needs 1 of 1, and 1 can never come
        from b
      b is 1 reply short: it needs 1 of 1, and 1 can never come
        from a
      core: a, b
      aborted: a
    investigation of everyone (line 9): no deadlock
    """)
}

test "a protected process's from line counts toward the order of sparing" with scenarios {
  script_text = """
    protect p
    request p 1 of a
    request a 1 of b
    request b 1 of a p
    investigate
    """

  expect_explained(script_text, 1, """
    investigation of everyone (line 5): 3 processes deadlocked
      p is 1 reply short: it needs 1 of 1, and 1 can never come
        from a
      a is 1 reply short: it needs 1 of 1, and 1 can never come
        from b
      b is 1 reply short: it needs 1 of 2, and 2 can never come
        from p, a
      core: p, a, b
      way out: abort a
    """)
}

test "a protected process is a victim only in a deadlock that no other abort could end"
    with scenarios {
  script_text = """
    request a 1 of b
    request b 2 of a c
    request c 1 of b
    request x 1 of y
    request y 1 of x
    resolve
    investigate
    protect a b y
    """

  expect_answer(script_text, 1, """
    investigation of everyone (line 6): 5 processes deadlocked
      a is 1 reply short: it needs 1 of 1, and 1 can never come
        from b
      b is 2 replies short: it needs 2 of 2, and 2 can never come
        from a, c
      c is 1 reply short: it needs 1 of 1, and 1 can never come
        from b
      x is 1 reply short: it needs 1 of 1, and 1 can never come
        from y
      y is 1 reply short: it needs 1 of 1, and 1 can never come
        from x
      core: a, b, c
      core: x, y
      aborted: b, x
      despite protection: b
    investigation of everyone (line 7): no deadlock
    """)
}

test "the output says which victims were protected" with scenarios {
  script_text = """
    request a 1 of b
    request b 1 of a
    request c 1 of d
    request d 1 of c
    request e 1 of e
    protect e d b a
    resolve
    """

  expect_answer(script_text, 1, """
    investigation of everyone (line 7): 5 processes deadlocked
      a is 1 reply short: it needs 1 of 1, and 1 can never come
        from b
      b is 1 reply short: it needs 1 of 1, and 1 can never come
        from a
      c is 1 reply short: it needs 1 of 1, and 1 can never come
        from d
      d is 1 reply short: it needs 1 of 1, and 1 can never come
        from c
      e is 1 reply short: it needs 1 of 1, and 1 can never come
        from e
      core: a, b
      core: c, d
      core: e
      aborted: b, c, e
      despite protection: b, e
    """)
}

test "a way out says which of its victims are protected too" with scenarios {
  script_text = """
    protect a b
    request a 1 of b
    request b 1 of a
    resolve
    request b 1 of a
    # b has retried too soon
    """

  expect_explained(script_text, 1, """
    investigation of everyone (line 4): 2 processes deadlocked
      a is 1 reply short: it needs 1 of 1, and 1 can never come
        from b
      b is 1 reply short: it needs 1 of 1, and 1 can never come
        from a
      core: a, b
      aborted: b
      despite protection: b
    investigation of everyone (line 7): 2 processes deadlocked
      a is 1 reply short: it needs 1 of 1, and 1 can never come
        from b
      b is 1 reply short: it needs 1 of 1, and 1 can never come
        from a
      core: a, b
      way out: abort b
      despite protection: b
    """)
}
