// The command: reads a script, plays it, and prints what each investigation found.
import cli
import io
import system
import ./network { Conditions, Percent }
import ./outcome { Outcome, suggest_ways_out }
import ./parser
import ./report
import ./script { ScriptError }
import ./simulation

// Names the deadlocked processes in a script of requests and grants. Exits with 0 for no deadlock,
// 1 for a deadlock, 2 for an error and 3 for no verdict.
data Options {
  file: cli.FileOrDash?,  // the script, or else standard input
  loss: Percent = 0,      // the share of packets that the network loses
  repeat: Percent = 0,    // the share of packets that it delivers twice
  seed: Int = 1,          // decides the delays, losses and repeats
  trace: Bool,            // first print each packet that's delivered or lost
  explain: Bool,          // say who causes each deadlock, and whom to abort
}

Options is cli.Cli {
  file as "SCRIPT", loss as "--loss PERCENT", repeat as "--repeat PERCENT"
}

table Status  | exit_code: u8 {
  no_deadlock | 0
  deadlock    | 1
  error       | 2
  no_verdict  | 3
}

// A deadlock is certain once any investigation has found it, whatever became of the others.
fn status_of(outcomes: [Outcome]) -> Status {
  if outcomes.any(outcome => outcome.conclusion is :verdict(named) and not named.is_empty()) {
    :deadlock
  } else if outcomes.any(outcome => outcome.conclusion is :no_verdict(_, _)) {
    :no_verdict
  } else {
    :no_deadlock
  }
}

fn run(options: Options) -> Status {
  input = io.reader_or_stdin(options.file?.path()).read_all()
  parsed = parser.parse(input.utf8_lossy())  // A bad byte is refused, unless it's in a comment.
  conditions = Conditions {
    seed: options.seed,
    loss: options.loss,
    repeat: options.repeat,
    is_traced: options.trace,
  }

  var played = simulation.run(parsed, conditions)
  if options.explain { suggest_ways_out(edit played.outcomes, parsed.protected()) }
  io.with_stdout(add => {
    for entry in played.trace { add(report.describe_entry(entry, parsed)) }
    for outcome in played.outcomes { add(report.describe(outcome, parsed)) }
  })

  status_of(played.outcomes)
}

fn main() -> u8 {
  options = cli.read<Options>("anytwo") catch e { return cli.report(e) }
  status = run(options) catch failure {
    message = match failure {
      ScriptError(error) => "line {error.line_number}: {error.message}"
      io.Error(error) => "{error}"
    }

    return io.report(Status.error.exit_code, "anytwo: {system.unquoted_line(message)}")
  }

  status.exit_code
}
