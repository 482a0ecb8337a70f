// Reads and plays a script, to see whether it's refused.
import ../network { Conditions }
import ../parser
import ../simulation

// The line number and the message, as in "2: a hasn't asked c".
pub fn error_of(text: Str) -> Text? {
  _ = simulation.run(parser.parse(text), Conditions {}) catch error {
    return "{error.line_number}: {error.message}"
  }

  none
}
