// What the command says while links are cut, and once they heal.
import server/scenarios { run_command }
import ../testing/command {
  expect_answer, expect_error, expect_explained, expect_output, with_tool,
}

const cut_link: Str = embed "../../examples/cut-link.txt"

test "there's no verdict across a cut link" with scenarios {
  expect_answer(cut_link, 3, """
    investigation by a (line 6): no verdict, as probes to b are unanswered
      the link between b and c is cut
    """)
}

test "one cut link withholds the verdict on everyone, and leaves nothing to explain"
    with scenarios {
  expect_explained("request a 1 of b\nrequest b 1 of a\nrequest x 1 of y\nwait\ncut x y\n", 3, """
    investigation of everyone (line 6): no verdict, as probes to x are unanswered
      the link between x and y is cut
    """)
}

test "a stalled investigation doesn't hold up another" with scenarios {
  expect_answer("{cut_link}request d 1 of d\ninvestigate d", 1, """
    investigation by a (line 6): no verdict, as probes to b are unanswered
      the link between b and c is cut
    investigation by d (line 8): 1 process deadlocked
      d is 1 reply short: it needs 1 of 1, and 1 can never come
    """)
}

test "a cut that stops only a report is named" with scenarios {
  requests = "request a 1 of b\nrequest b 1 of c\nrequest c 1 of b\nwait\n"
  expect_answer("{requests}cut a c\ninvestigate a", 3, """
    investigation by a (line 6): no verdict, as probes to b are unanswered
      the link between a and c is cut
    """)
}

test "cuts are listed in the script's order of names, and only if they were met" with scenarios {
  script_text = """
    request web 2 of db cache auth
    request db 1 of disk
    request disk 1 of power
    wait
    cut disk db
    cut auth web
    cut disk power
    cut db cache
    investigate web
    """

  expect_answer(script_text, 3, """
    investigation by web (line 9): no verdict, as probes to db, auth are unanswered
      the link between web and auth is cut
      the link between db and disk is cut
    """)
}

test "each investigation lists its own cuts" with scenarios {
  script_text = """
    request a 1 of b
    request c 1 of d
    wait
    cut c d
    cut a b
    investigate a
    investigate c
    investigate b
    investigate
    """

  expect_answer(script_text, 3, """
    investigation by a (line 6): no verdict, as probes to b are unanswered
      the link between a and b is cut
    investigation by c (line 7): no verdict, as probes to d are unanswered
      the link between c and d is cut
    investigation by b (line 8): no deadlock
    investigation of everyone (line 9): no verdict, as probes to a, c are unanswered
      the link between a and b is cut
      the link between c and d is cut
    """)
}

test "a link isn't listed once it has healed, or for stopping a real grant" with scenarios {
  script_text = """
    request a 1 of b c
    wait
    cut a b
    grant b to a
    grant c to a
    request a 2 of c d
    wait
    cut a c
    cut a d
    investigate a
    wait
    heal a c
    """

  expect_answer(script_text, 3, """
    investigation by a (line 10): no verdict, as probes to d are unanswered
      the link between a and d is cut
    """)
}

test "a link isn't listed for stopping the resends of a probe that arrived" with scenarios {
  // The probe to b is on its way when its link is cut, and b holds its reply until c answers.
  input = "request a 1 of b\nrequest b 1 of c\nwait\ncut b c\ninvestigate a\ncut a b"
  with_tool(() => {
    expect run_command("--trace", input: input).stdout.contains("a -> b: notify [a #1] (lost)")
    expect run_command("", input: input).stdout.lines() == [
      "investigation by a (line 5): no verdict, as probes to b are unanswered",
      "  the link between b and c is cut",
    ]
  })
}

test "the verdict comes once the link heals" with scenarios {
  expect_answer("{cut_link}wait\nheal c b", 1, """
    investigation by a (line 6): 3 processes deadlocked
      a is 1 reply short: it needs 1 of 1, and 1 can never come
      b is 1 reply short: it needs 1 of 1, and 1 can never come
      c is 1 reply short: it needs 1 of 1, and 1 can never come
    """)
}

test "a grant that was sent over a cut link counts as in transit" with scenarios {
  // The delay outlasts the investigation, so a never sees the grant.
  script_text = """
    request a 1 of b
    wait
    cut a b
    grant b to a delay 100000
    request b 1 of a
    investigate a
    wait
    """

  if each(false, true) {
    expect_answer("{script_text}\nheal a b", 0, "investigation by a (line 6): no deadlock")
  } else {
    expect_answer(script_text, 3, """
      investigation by a (line 6): no verdict, as probes to b are unanswered
        the link between a and b is cut
      """)
  }
}

test "all that piled up behind a link gets through at its last heal" with scenarios {
  round = "cut a d\nrequest a 2 of b c d\ngrant b to a\ngrant c to a\ninvestigate a\nheal a d\n"
  ending = "grant d to a\nrequest a 1 of d\nrequest d 1 of a\ninvestigate a\n"
  expect_output("", round.repeat(3) + ending, 1, """
    investigation by a (line 5): no deadlock
    investigation by a (line 11): no deadlock
    investigation by a (line 17): no deadlock
    investigation by a (line 22): 2 processes deadlocked
      a is 1 reply short: it needs 1 of 1, and 1 can never come
      d is 1 reply short: it needs 1 of 1, and 1 can never come
    """)
}

test "a grant gets through between a heal and a cut only if the script waits there" with scenarios {
  healed = "request a 1 of b\nwait\ncut a b\ngrant b to a\nheal a b\n"
  rest = "cut a b\nrequest a 1 of c\n"
  if each(false, true) {
    expect_output(
      "",
      "{healed}wait 0\n{rest}",
      0,
      "investigation of everyone (line 9): no deadlock",
    )
  } else {
    expect_error(
      healed + rest,
      "line 7: a is still waiting for grants, so it can't request or grant",
    )
  }
}

test "the trace leaves out the resends of a heal that's followed at once by a cut" with scenarios {
  script_text = """
    cut a b
    request a 1 of b
    heal a b
    cut a b
    wait 2
    investigate a
    heal a b
    cut a b
    wait 3
    heal a b
    """

  expect_output("--trace --loss 100", script_text, 3, """
        0 a -> b: request 1 (lost)
        2 a -> b: notify [a #1] (lost)
        5 a -> b: request 1 (lost)
        5 a -> b: notify [a #1] (lost)
    investigation by a (line 6): no verdict, as probes to b are unanswered
    """)
}
