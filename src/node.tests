import ./testing/cast { a, b, c, d }

type Nodes { all: List<Node> }

fn Nodes.new() -> Nodes { Nodes { all: [a, b, c, d].map(id => Node(id)) } }
fn Nodes.at(self, id: ProcessId) -> edit Node { @all[Int(id)] }

// Delivers these packets, and returns the ones that they lead to.
fn Nodes.deliver(edit self, packets: [Packet]) -> List<Packet> {
  var next = List<Packet>()
  for packet in packets { next.append(@at(packet.recipient()).receive(packet)) }
  next
}

fn Nodes.settle(edit self, packets: [Packet]) {
  var in_flight = @deliver(packets)
  while not in_flight.is_empty() { in_flight = @deliver(in_flight) }
}

fn Nodes.ask(edit self, waiter: ProcessId, needed: Size, helpers: [ProcessId]) {
  packets = @at(waiter).ask(needed, Set.of(helpers))
  @settle(packets)
}

fn Nodes.named_by(self, investigation: InvestigationId) -> List<ProcessId>? {
  (try @at(investigation.initiator).verdict(investigation)).keys().sorted()
}

test "a message is resent until a receipt comes, and a repeat gets only another receipt" {
  var nodes = Nodes()
  nodes.ask(a, 1, [b])
  (_, packets) = nodes.at(a).investigate()
  [:message(probe)] = packets else panic("there's one helper to notify")
  _ = nodes.deliver(packets)
  expect nodes.at(a).should_resend(probe)

  answers = nodes.deliver(packets)
  expect answers == [:receipt(probe)]
  nodes.settle(answers)
  expect not nodes.at(a).should_resend(probe)
}

test "a grant in transit breaks a circle, and a pretend grant unblocks nobody" {
  var nodes = Nodes()
  nodes.ask(a, 1, [b])
  _ = nodes.at(b).grant(a, 1)
  nodes.ask(b, 1, [a])
  (investigation, packets) = nodes.at(each(a, b)).investigate()
  nodes.settle(packets)
  expect nodes.named_by(investigation) == []
  expect nodes.at(a).process.is_blocked() and nodes.at(b).process.is_blocked()
}

test "a request in transit closes a circle" {
  var nodes = Nodes()
  nodes.ask(a, 1, [b])
  _ = nodes.at(b).ask(1, Set.of([a]))
  (investigation, packets) = nodes.at(a).investigate()
  nodes.settle(packets)
  expect nodes.named_by(investigation) == [a, b]
}

test "waits that never held at the same time aren't a deadlock" {
  var nodes = Nodes()
  nodes.ask(a, 1, [b, c])
  (investigation, packets) = nodes.at(a).investigate()

  // Before the probes arrive, a is granted, and both of its helpers come to wait for it.
  grant = nodes.at(c).grant(a, 1)
  nodes.settle(grant)
  nodes.ask(b, 1, [a])
  nodes.ask(c, 1, [a])
  nodes.settle(packets)
  expect nodes.named_by(investigation) == []
}

test "overlapping investigations keep their own views and tallies" {
  var nodes = Nodes()
  nodes.ask(a, 2, [b, c, d])
  nodes.ask(c, 1, [a])

  // The first finds b running. Its pretend grant is still on the way when the second begins.
  (first, probes) = nodes.at(a).investigate()
  pretend_grants = nodes.deliver(probes)
  nodes.ask(b, 1, [a])
  (second, packets) = nodes.at(each(a, b)).investigate()
  nodes.settle(packets + pretend_grants)
  expect nodes.named_by(first) == []
  expect nodes.named_by(second) == [a, b, c]
}
