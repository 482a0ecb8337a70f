// The command's input, options and trace. Its other tests are in end_to_end/, by subject.
import server/scenarios { CommandResult, run_command }
import ./testing/command { expect_answer, with_tool }

test "a script comes from a file or standard input, and any error exits with 2" with scenarios {
  one_request = "request a 1 of b\ninvestigate a"
  scenarios.run(main, autostart: false, files: [("script", one_request)], () => {
    expect run_command("script")
      == CommandResult { stdout: "investigation by a (line 2): no deadlock\n" }
    expect run_command("-", input: one_request) == run_command("script")
    expect run_command("missing")
      == CommandResult { exit_code: 2, stderr: "anytwo: \"missing\": no such file or folder\n" }
    expect run_command("", input: "investigate a\ngrant b to a\nrequest a 1 of b")
      == CommandResult { exit_code: 2, stderr: "anytwo: line 2: a hasn't asked b\n" }
    expect run_command("script --loss 101").exit_code == 2
  })
}

test "a script with CR LF line ends is read from a file in a folder" with scenarios {
  script_text = "# b has granted\r\nrequest a 1 of b\r\ngrant b to a delay 100000\r\n"
    + "request b 1 of a\r\ninvestigate a\r\ninvestigate b\r\n"
  scenarios.run(main, autostart: false, files: [("jobs/transit.txt", script_text)], () => {
    expect run_command("jobs/transit.txt --seed 9 --loss 40") == CommandResult {
      stdout: "investigation by a (line 5): no deadlock\n"
        + "investigation by b (line 6): no deadlock\n",
    }
  })
}

test "the longest waits don't overflow the clock" with scenarios {
  waits = "wait {Int.max_value()}\n".repeat(3)
  expect_answer(
    "request a 1 of b\n{waits}investigate a",
    0,
    "investigation by a (line 5): no deadlock",
  )
}

test "a network that loses everything gives no verdict" with scenarios {
  with_tool(() => {
    expect run_command("--loss 100", input: "request a 1 of b c\ninvestigate a") == CommandResult {
      exit_code: 3,
      stdout: "investigation by a (line 2): no verdict, as probes to b, c are unanswered\n",
    }
  })
}

test "the trace shows each packet in order of time, and doesn't change the answer" with scenarios {
  with_tool(() => {
    input = "request a 1 of b\ngrant b to a delay 500\ninvestigate a"
    lines = run_command("--trace", input: input).stdout.lines().map(line => copy line)
    expect lines.last() == "investigation by a (line 3): no deadlock"

    entries = lines[..lines.size - 1]
    expect entries.map(line => line[..5].trim().to_int() else panic("no time")).is_sorted()
    expect entries.count(line => line.contains("receipt for")) == 8
    expect entries.filter(line => not line.contains("receipt for")).map(line => copy line[6..]) == [
      "a -> b: request 1",
      "a -> b: notify [a #1]",
      "b -> a: pretend grant [a #1]",
      "a -> b: reply to pretend grant [a #1]",
      "b -> a: reply to notify [a #1]",
      "a -> b: poll [a #1]",
      "b -> a: reply to poll [a #1]",
      "b -> a: grant of request 1",
    ]

    expect run_command("--trace --loss 100", input: "request a 1 of a").stdout.lines() == [
      "    0 a -> a: request 1 (lost)",
      "    0 (monitor) -> a: notify [(monitor) #1] (lost)",
      "investigation of everyone (line 2): no verdict, as probes to a are unanswered",
    ]
  })
}
