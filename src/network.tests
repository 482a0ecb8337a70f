import ./testing/cast { a, b, c, numbered }

fn Network.drain(edit self) -> List<Event> {
  var events = List<Event>()
  while @advance() is some(event) { events.push(event) }
  events
}

// Sends a thousand numbered packets, and returns the numbers that arrive.
fn arrivals(conditions: Conditions) -> List<Size> {
  var network = Network(conditions)
  for number in 0..1000 { network.send(:message(numbered(number))) }
  network.drain().filter_map(event => {
    if event is :arrival(:message(Message { body: :request(number), .. })) { number } else { none }
  })
}

test "a faultless network delivers each packet once, but not in order" {
  arrived = arrivals(Conditions {})
  expect not arrived.is_sorted() and arrived.size == 1000 and Set.of(arrived).size == 1000
}

test "packets are lost and repeated at the given rates" {
  expect 650 < arrivals(Conditions { loss: 30 }).size < 750
  expect 1250 < arrivals(Conditions { repeat: 30 }).size < 1350
  expect arrivals(Conditions { loss: 100 }).is_empty()
  expect arrivals(Conditions { repeat: 100 }).size == 2000
}

test "the seed decides the run" {
  expect arrivals(Conditions { seed: 5 }) == arrivals(Conditions { seed: 5 })
  expect arrivals(Conditions { seed: 5 }) != arrivals(Conditions { seed: 6 })
}

test "a cut link loses packets both ways, and its timers go off when it heals" {
  var network = Network(Conditions {})
  network.cut(b, a)
  network.send(:message(numbered(1)))
  network.send(:receipt(numbered(2)))
  network.cut(a, b)
  elsewhere = Message { ..numbered(3), to: c }
  network.send(:message(elsewhere))
  expect network.drain() == [:arrival(:message(elsewhere)), :timer(elsewhere)]
  network.heal(a, b)
  expect network.drain() == [:timer(numbered(1))]
}

test "a delay holds back a packet and its timer, and the clock stops at a deadline" {
  var network = Network(Conditions {})
  network.send(:message(numbered(1)), delay: 29)
  expect network.advance(29) is none
  expect network.advance(39) == :arrival(:message(numbered(1)))
  expect network.advance(49) is none and network.now() == 49
  expect network.advance(50) == :timer(numbered(1))
  expect network.advance(70) is none and network.now() == 70
}

test "healing a link doesn't cut a delay short" {
  var network = Network(Conditions {})
  network.cut(a, b)
  network.send(:message(numbered(1)), delay: 500)
  healed_at = each(0, 499, 500, 900)
  expect network.advance(healed_at) is none
  network.heal(a, b)
  expect network.advance() == :timer(numbered(1))
  expect network.now() == max(healed_at, 500)
}

test "events come in order of time, and timers that tie in the order that they were set" {
  var network = Network(Conditions { repeat: 100 }), expected = List<(Time, Message)>()
  var times = List<Time>(), timers = List<(Time, Message)>()
  for now in 0..200 {
    if now < 60 {
      delay = now * now % 4
      network.send(:message(numbered(now)), delay)
      expected.push((now + delay + resend_after, numbered(now)))
    }

    while network.advance(now + 1) is some(event) {
      times.push(network.now())
      if event is :timer(message) { timers.push((network.now(), message)) }
    }
  }

  expect times.size == 180 and times.is_sorted()
  expect timers == expected.sorted_by(timer => timer.0)
}

// A network, with ends that give receipts and resend until they get one, as nodes do.
type Exchange {
  network: Network,
  is_plain: Bool,
  unconfirmed: Set<Message> = Set(),
  // For plain heals: each message that has met a cut link, with the end of its delay.
  stopped: Map<Link, List<(Message, Time)>> = Map(),
}

fn Exchange.send(edit self, message: Message, delay: Ticks = 0) {
  link = Link(message.from, message.to)
  if @is_plain and @network.is_cut(link) {
    @stopped.get_or_insert(link, []).push((message, @network.now() + delay))
  }

  @network.send(:message(message), delay)
}

// The plain way to heal, with a timer of its own for each message.
fn Exchange.heal_plainly(edit self, link: Link) {
  _ = @network.cuts.heal(link)
  stopped = @stopped.swap_remove(link) else return
  for (message, departure) in stopped {
    @network.schedule(max(@network.now(), departure), :timer(message))
  }
}

// Returns false if there's no event.
fn Exchange.handle_next(edit self, deadline: Time? = none) -> Bool {
  event = @network.advance(deadline) else return false
  match event {
    :arrival(:message(message)) => @network.send(:receipt(message))
    :arrival(:receipt(message)) => { @unconfirmed.swap_remove(message) }
    :timer(message) => if @unconfirmed.has(message) { @send(message) }
  }

  true
}

fn Exchange.heal(edit self, other: ProcessId) {
  if @is_plain { @heal_plainly(Link(a, other)) } else { @network.heal(a, other) }
}

fn Exchange.deliveries(self) -> List<TraceEntry> {
  @network.trace.filter(entry => entry.fate is :delivered)
}

// There are so few messages that one is often sent again, as a repeated grant is.
fn Exchange.take_random_step(edit self, edit rng: Rng) {
  other = if rng.chance(0.8) { b } else { c }
  match rng.below(12) {
    0..=3 => {
      message = Message { ..numbered(rng.below(4)), to: other }
      @unconfirmed.add(message)
      @send(message, delay: if rng.chance(0.2) { rng.below(30) } else { 0 })
    }
    4 => @network.cut(a, other)
    5 => @heal(other)
    6..=8 => {
      @heal(other)
      @network.cut(a, other)
    }
    9 => {
      // A line that waits for a packet may end partway through a tick.
      delivered_count = @deliveries().size
      while @deliveries().size == delivered_count and @handle_next() {}
    }
    else => {
      deadline = @network.now() + rng.below(8)
      while @handle_next(deadline) {}
    }
  }
}

fn play_exchange(seed: Int, is_plain: Bool) -> Exchange {
  var rng = random.stream(seed, 1)
  conditions = Conditions { seed, loss: rng.below(30), repeat: rng.below(100), is_traced: true }
  var exchange = Exchange { network: Network(conditions), is_plain }
  for _ in 0..80 { exchange.take_random_step(edit rng) }
  for other in [b, c] { exchange.heal(other) }
  while exchange.handle_next() {}
  exchange
}

// Returns how many resends were skipped.
fn check_against_plain_heals(seed: Int) -> Int {
  real = play_exchange(seed, is_plain: false)
  plain = play_exchange(seed, is_plain: true)
  expect real.deliveries() == plain.deliveries() and real.network.now() == plain.network.now()
  expect real.unconfirmed.is_empty()

  // All that's missing from the trace is further losses of messages that it has shown as lost.
  var matched_count = 0
  for entry in plain.network.trace {
    if real.network.trace.get(matched_count) == entry {
      matched_count += 1
    } else {
      expect entry.fate is :lost and entry.packet is :message(_)
      expect real.network.trace[..matched_count].any(earlier => {
        earlier.fate is :lost and earlier.packet == entry.packet
      })
    }
  }

  expect matched_count == real.network.trace.size
  plain.network.trace.size - matched_count
}

test "skipping the resends that a cut would lose changes nothing else" {
  expect List.filled_by(500, seed => check_against_plain_heals(seed)).sum() > 0
}

test "skipping the resends that a cut would lose changes nothing else, from any seed" (seed: u32) {
  _ = check_against_plain_heals(seed)
}
