// What a participant does, as a value. A proof uses this to see that two which were alike, and were
// given the same signal, are still alike.
import ../participant { Participant, Signal }

pub data Effect { part: Participant, signals: List<Signal> }

// With no signal, the participant starts its investigation. To a proof, the result is none if the
// call doesn't return.
pub fn of(part: Participant, cause: Signal?) -> Effect? {
  var next = copy part
  signals = if cause is some(signal) { next.receive(signal) } else { next.start() }
  Effect { part: next, signals }
}
