// The rules that each node follows. A node knows only its own state and the packets that reach it,
// and each rule returns the packets to send.
//
// Any packet may be lost, repeated or overtaken. So a message is resent until its receipt comes
// back, and receiving one twice changes nothing.
import ./participant { Participant, Signal, Verdict }
import ./process { Process }
import ./request { ProcessId, RequestNumber }
import ./tally { Probe }

pub data InvestigationId { initiator: ProcessId, number: Size }

pub type Body = request(RequestNumber) | grant(RequestNumber) | signal(InvestigationId, Signal)
pub data Message { from: ProcessId, to: ProcessId, body: Body }
pub type Packet = message(Message) | receipt(Message)

pub fn Packet.sender(self) -> ProcessId {
  match self {
    :message(message) => message.from
    :receipt(message) => message.to
  }
}

pub fn Packet.recipient(self) -> ProcessId {
  match self {
    :message(message) => message.to
    :receipt(message) => message.from
  }
}

pub type Node {
  pub readonly id: ProcessId,
  pub readonly process: Process = Process(),
  // Finished investigations are kept, so that a late repeat of a probe can't start one again.
  pub readonly investigations: Map<InvestigationId, Participant> = Map(),
  pub readonly investigations_started: Size = 0,
  unconfirmed: Set<Message> = Set(),
}
  claim every _, part in @investigations { part.tally.me == @id }
  claim every method { freezes_once(old self, self) }

// An investigation starts from the view that the process has just then, and keeps it for good.
spec fn freezes_once(was: Node, now: Node) -> Bool {
  (every investigation, _ in was.investigations { now.investigations.has(investigation) })
    and every investigation, part in now.investigations {
      if was.investigations.get(investigation) is some(earlier) {
        identical(part.tally.view, earlier.tally.view)
      } else {
        identical(part.tally.view, was.process.view)
      }
    }
}

// Each message among the packets is resent from now on, and only a receipt puts an end to that.
pub spec fn keeps_resending(was: Node, packets: [Packet], now: Node, confirmed: Message?) -> Bool {
  every message: Message {
    now.should_resend(message)
      == (packets.has(:message(message)) or (was.should_resend(message) and confirmed != message))
  }
}

pub fn Node.new(id: ProcessId) -> Node { Node { id } }

pub fn Node.ask(edit self, needed: Size, helpers: Set<ProcessId>) -> List<Packet> {
  claim every packet: Packet {
    result.has(packet)
      == (packet is :message(message)
        and message.from == @id
        and helpers.has(message.to)
        and message.body == :request(@process.view.request.number))
  }

  claim identical(@investigations, old @investigations)
  claim keeps_resending(old self, result, self, confirmed: none)

  number = @process.ask(needed, helpers)
  @send(helpers.map(to => Message { from: @id, to, body: :request(number) }))
}

pub fn Node.grant(edit self, waiter: ProcessId, number: RequestNumber) -> List<Packet> {
  claim result == [:message(Message { from: @id, to: waiter, body: :grant(number) })]
  claim identical(@investigations, old @investigations)
  claim keeps_resending(old self, result, self, confirmed: none)

  @process.grant(waiter, number)
  @send([Message { from: @id, to: waiter, body: :grant(number) }])
}

// An investigation that overlapped this could see a deadlock that never was.
pub fn Node.abort(edit self) { @process.abort() }

pub fn Node.investigate(edit self) -> (InvestigationId, List<Packet>) {
  // Each investigation gets an id of its own, and starting it leaves the others alone.
  claim @investigations_started == old @investigations_started + 1
  claim result.0.initiator == @id and result.0.number == @investigations_started
  claim every other: InvestigationId {
    other == result.0 or identical(@investigations.get(other), (old @investigations).get(other))
  }

  claim @investigations.has(result.0) and identical(@process, old @process)
  claim keeps_resending(old self, result.1, self, confirmed: none)

  @investigations_started += 1
  investigation = InvestigationId { initiator: @id, number: @investigations_started }
  @join(investigation)
  signals = @investigations[investigation].start()
  (investigation, @send_signals(investigation, signals))
}

pub fn Node.receive(edit self, packet: Packet) -> List<Packet> {
  require packet.recipient() == @id

  // A packet changes no investigation but the one that it names.
  claim every other: InvestigationId {
    is_part_of(packet, other)
      or identical(@investigations.get(other), (old @investigations).get(other))
  }

  // The node joins that one, if it hasn't yet.
  claim every named: InvestigationId { @investigations.has(named) or not is_part_of(packet, named) }

  // Only a real request or grant touches the process. A pretend grant leaves it alone.
  claim is_real(packet) or identical(@process, old @process)

  // Every message gets a receipt, even a repeat, since the first receipt may have been lost.
  claim every message: Message {
    result.has(:receipt(message)) == (packet == :message(message))
  }

  claim keeps_resending(old self, result, self, if packet is :receipt(of) { of } else { none })

  match packet {
    :message(message) => @handle(message) + [:receipt(message)]
    :receipt(message) => {
      @unconfirmed.swap_remove(message)
      []
    }
  }
}

spec fn is_part_of(packet: Packet, investigation: InvestigationId) -> Bool {
  packet is :message(message) and message.body is :signal(named, _) and named == investigation
}

spec fn is_real(packet: Packet) -> Bool {
  packet is :message(message) and message.body is :request(_) | :grant(_)
}

// Whatever carries a node's messages asks this a while after each one that it sends.
pub fn Node.should_resend(self, message: Message) -> Bool { @unconfirmed.has(message) }

pub fn Node.verdict(self, investigation: InvestigationId) -> Verdict? {
  (try @investigations.get(investigation)).verdict()
}

// The processes that owe this node a reply in an investigation that it has joined.
pub fn Node.unheard_from(self, investigation: InvestigationId) -> Set<ProcessId> {
  Set.of(@investigations[investigation].unanswered.map(probe => probe.to))
}

// Whether this node has had the probe, and is holding back its reply.
pub fn Node.is_holding(self, investigation: InvestigationId, probe: Probe) -> Bool {
  @investigations.get(investigation) is some(part) and part.held == probe
}

fn Node.handle(edit self, message: Message) -> List<Packet> {
  match message.body {
    :request(number) => @process.receive_request(message.from, number)
    :grant(number) => @process.receive_grant(message.from, number)
    :signal(investigation, signal) => {
      @join(investigation)
      signals = @investigations[investigation].receive(signal)
      return @send_signals(investigation, signals)
    }
  }

  []
}

// A node freezes its view when it first hears of an investigation, and its process carries on.
fn Node.join(edit self, investigation: InvestigationId) {
  if @investigations.has(investigation) { return }
  @investigations[investigation] = Participant(@id, investigation.initiator, @process.view)
}

fn Node.send_signals(edit self, investigation: InvestigationId, signals: [Signal]) -> List<Packet> {
  claim every packet: Packet {
    result.has(packet)
      == (packet is :message(message)
        and message.body is :signal(named, signal)
        and named == investigation
        and signals.has(signal)
        and message.from == @id
        and message.to == signal.recipient())
  }

  @send(signals.map(signal => {
    Message { from: @id, to: signal.recipient(), body: :signal(investigation, signal) }
  }))
}

fn Node.send(edit self, messages: [Message]) -> List<Packet> {
  claim every packet: Packet {
    result.has(packet) == (packet is :message(message) and messages.has(message))
  }

  @unconfirmed.extend(messages)
  messages.map(message => :message(message))
}
