// The messages whose timers a cut has stopped, in the order that they're to be resent. A backlog
// grows while its link is cut again and again, so a heal or a cut mustn't go through all of it.
import ./agenda { Time }
import ./node { Message }

type Delay { position: Size, until: Time }

pub type Backlog {
  messages: Deque<Message?> = Deque(),  // `take_delayed` leaves gaps.
  delays: List<Delay> = [],
}

pub fn Backlog.new() -> Backlog { Backlog {} }

pub fn Backlog.is_empty(self) -> Bool { @messages.is_empty() }

pub fn Backlog.push(edit self, message: Message, delayed_until: Time?) {
  if delayed_until is some(until) { @delays.push(Delay { position: @messages.size, until }) }
  @messages.push_back(message)
}

// Hands over each message whose delay hasn't ended, with the time when it will. The rest are due.
pub fn Backlog.take_delayed(edit self, now: Time, handle: fn(take Message, Time)) {
  for delay in @delays {
    if delay.until <= now { continue }
    handle(@messages[delay.position].take() else panic("it has one delay"), delay.until)
  }

  @delays = []
}

// Only the shorter one's messages are moved.
pub fn Backlog.append(edit self, take due: Backlog) {
  require due.delays.is_empty()

  if @messages.size < due.messages.size {
    while @messages.pop_back() is some(message) { due.messages.push_front(message) }
    @messages = take due.messages
  } else {
    while due.messages.pop_front() is some(message) { @messages.push_back(message) }
  }
}

pub fn Backlog.pop(edit self) -> Message? {
  require @delays.is_empty()

  while @messages.pop_front() is some(slot) {
    if slot is some(message) { return message }
  }

  none
}
