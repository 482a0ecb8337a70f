// What a participant does, as a value. A proof uses this to see that two which were alike, and were
// given the same signal, are still alike.
import ../participant { Participant, Signal }

pub data Effect { part: Participant, signals: List<Signal> }

// With no signal, the participant starts its investigation. The result is none if the signal is for
// another, or the investigation isn't its own to start.
pub fn of(part: Participant, cause: Signal?) -> Effect? {
  claim never panics
  claim terminates

  is_allowed = if cause is some(signal) {
    signal.recipient() == part.tally.me
  } else {
    part.is_initiator()
  }

  if not is_allowed { return none }
  var next = copy part
  signals = if cause is some(signal) { next.receive(signal) } else { next.start() }
  Effect { part: next, signals }
}
