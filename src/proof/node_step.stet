// What the program's `Node` does in one move, in the terms that the other proofs use.
part of cluster

fn perform(edit node: Node, edit sent: Set<Packet>, move: Move) {
  proved require if move is :receive(packet) { is_addressed_to(packet, node.id) }
  claim node_step(old node, move, node)
  claim packets_step(old node, old sent, move, node, sent)
  claim signals_step(old node, old sent, move, node, sent)

  packets = act(edit node, move)
  sent.extend(packets)
  prove every packet: Packet {
    sent.has(packet) == ((old sent).has(packet) or packets.has(packet))
  }
}

fn act(edit node: Node, move: Move) -> List<Packet> {
  proved require if move is :receive(packet) { is_addressed_to(packet, node.id) }
  claim node_step(old node, move, node)
  claim keeps_resending(
    old node,
    result,
    node,
    if move is :receive(:receipt(of)) { of } else { none },
  )
  claim every message: Message { result.has(:receipt(message)) == (received(move) == message) }
  claim every message: Message {
    if result.has(:message(message)) { is_warranted(message, old node, move, node) }
  }

  claim if move is :grant(waiter, number) {
    result.has(:message(Message { from: node.id, to: waiter, body: :grant(number) }))
  }

  claim every investigation: InvestigationId {
    if is_about(move, old node, investigation) {
      acts_as_participant(old node, investigation, cause_of(move), node, result)
    }
  }

  match move {
    :ask(needed, helpers) => node.ask(needed, helpers)
    :grant(waiter, number) => node.grant(waiter, number)
    :abort => {
      node.abort()
      []
    }
    :investigate => investigate(edit node)
    :receive(packet) => receive(edit node, packet)
  }
}

fn investigate(edit node: Node) -> List<Packet> {
  claim acts_as_participant(
    old node,
    InvestigationId { initiator: node.id, number: node.investigations_started },
    none,
    node,
    result,
  )

  node.investigate().1
}

spec fn is_addressed_to(packet: Packet, id: ProcessId) -> Bool {
  packet.recipient() == id
    and if packet is :message(message) and message.body is :signal(_, signal) {
      signal.recipient() == id
    }
}

fn receive(edit node: Node, packet: Packet) -> List<Packet> {
  proved require is_addressed_to(packet, node.id)

  // No packet that a node could send makes another panic or hang.
  claim never panics
  claim terminates

  claim if packet is :message(message) and message.body is :signal(investigation, signal) {
    acts_as_participant(old node, investigation, signal, node, result)
  }

  node.receive(packet)
}

spec fn acts_as_participant(
  was: Node,
  investigation: InvestigationId,
  cause: Signal?,
  now: Node,
  packets: [Packet],
) -> Bool {
  effect.of(part_of(was, investigation), cause) is some(done)
    and identical(now.investigations.get(investigation), some(done.part))
    and every message: Message {
      packets.has(:message(message)) == carries(message, was.id, investigation, done.signals)
    }
}

pub spec fn received(move: Move) -> Message? {
  if move is :receive(:message(message)) { message } else { none }
}

// The investigation that a move starts, or carries on.
pub spec fn is_about(move: Move, was: Node, investigation: InvestigationId) -> Bool {
  if move is :investigate {
    investigation.initiator == was.id and investigation.number == was.investigations_started + 1
  } else {
    received(move) is some(message) and message.body is :signal(named, _) and named == investigation
  }
}

spec fn view_step(was: View, move: Move, now: View) -> Bool {
  match move {
    :ask(needed, helpers) => not is_blocked(was)
      and identical(now.granted, was.granted)
      and now.request.number > was.request.number
      and now.request.needed == needed
      and now.request.asked == helpers.size
      and now.request.pending.value == helpers
    :grant(waiter, number) => not is_blocked(was)
      and identical(now.request, was.request)
      and keeps_grants(was, now)
      and now.has_granted(waiter, number)
      and every other: ProcessId {
        if now.granted.get(other) is some(latest) {
          was.granted.get(other) == latest or (other == waiter and latest == number)
        }
      }
    :abort => not is_blocked(now)
      and identical(now.granted, was.granted)
      and now.request.number == was.request.number
    :investigate => identical(now, was)
    :receive(_) => has_only_waited(was, now) and every helper in was.request.pending {
      is_granting = is_blocked(was)
        and received(move) is some(message)
        and message.from == helper
        and message.body == :grant(was.request.number)
      now.request.pending.has(helper) == not is_granting
    }
  }
}

pub spec fn node_step(was: Node, move: Move, now: Node) -> Bool {
  now.id == was.id
    and now.investigations_started == was.investigations_started + Int(move is :investigate)
    and view_step(was.process.view, move, now.process.view)
    and (if move is :grant(waiter, number) { was.process.has_heard(waiter, number) })
    and (every waiter: ProcessId {
      every number: RequestNumber {
        if now.process.has_heard(waiter, number) and not was.process.has_heard(waiter, number) {
          received(move) is some(message)
            and message.from == waiter
            and message.body is :request(latest)
            and number <= latest
        }
      }
    })
    and every investigation: InvestigationId {
      is_about(move, was, investigation)
        or identical(now.investigations.get(investigation), was.investigations.get(investigation))
    }
}

// A node may send this message in this move.
spec fn is_warranted(message: Message, was: Node, move: Move, now: Node) -> Bool {
  message.from == was.id and now.should_resend(message) and match message.body {
    :request(number) => number == now.process.view.request.number
    :grant(number) => now.process.view.has_granted(message.to, number)
    :signal(investigation, signal) =>
      is_about(move, was, investigation) and message.to == signal.recipient()
  }
}

pub spec fn packets_step(
  was: Node,
  sent_before: Set<Packet>,
  move: Move,
  now: Node,
  sent: Set<Packet>,
) -> Bool {
  (every packet in sent_before { sent.has(packet) })
    and (every message: Message {
      sent.has(:receipt(message))
        == (sent_before.has(:receipt(message)) or received(move) == message)
    })
    and (every message: Message {
      if was.should_resend(message) {
        now.should_resend(message) or move == :receive(:receipt(message))
      }
    })
    and (if move is :grant(waiter, number) {
      sent.has(:message(Message { from: was.id, to: waiter, body: :grant(number) }))
    })
    and every message: Message {
      if sent.has(:message(message)) and not sent_before.has(:message(message)) {
        is_warranted(message, was, move, now)
      }
    }
}

// A node's part in an investigation, or the one that it would take if it joined now.
pub spec fn part_of(node: Node, investigation: InvestigationId) -> Participant {
  node.investigations.get(investigation)
    else Participant(node.id, investigation.initiator, node.process.view)
}

pub spec fn cause_of(move: Move) -> Signal? {
  if received(move) is some(message) and message.body is :signal(_, signal) { signal } else { none }
}

// The message is the one that takes one of these signals to its recipient.
pub spec fn carries(
  message: Message,
  from: ProcessId,
  investigation: InvestigationId,
  signals: [Signal],
) -> Bool {
  message.body is :signal(named, signal)
    and named == investigation
    and signals.has(signal)
    and message.from == from
    and message.to == signal.recipient()
}

// A node does just what its participant does.
pub spec fn signals_step(
  was: Node,
  sent_before: Set<Packet>,
  move: Move,
  now: Node,
  sent: Set<Packet>,
) -> Bool {
  every investigation: InvestigationId {
    if is_about(move, was, investigation) {
      effect.of(part_of(was, investigation), cause_of(move)) is some(done)
        and identical(now.investigations.get(investigation), some(done.part))
        and every message: Message {
          sent.has(:message(message))
            == (sent_before.has(:message(message))
              or carries(message, was.id, investigation, done.signals))
        }
    }
  }
}
