import ./cast { a, b, c }

fn numbered(number: Size) -> Message { Message { from: a, to: b, body: :request(number) } }

fn Network.drain(edit self) -> List<Event> {
  var events = List<Event>()
  while @advance() is some(event) { events.push(event) }
  events
}

// Sends a thousand numbered packets, and returns the numbers that arrive.
fn arrivals(conditions: Conditions) -> List<Size> {
  var network = Network(conditions)
  for number in 0..1000 { network.send(:message(numbered(number))) }
  network.drain().filter_map(event => {
    if event is :arrival(:message(Message { body: :request(number), .. })) { number } else { none }
  })
}

test "a faultless network delivers each packet once, but not in order" {
  arrived = arrivals(Conditions {})
  expect not arrived.is_sorted() and arrived.size == 1000 and Set.of(arrived).size == 1000
}

test "packets are lost and repeated at the given rates" {
  expect 650 < arrivals(Conditions { loss: 30 }).size < 750
  expect 1250 < arrivals(Conditions { repeat: 30 }).size < 1350
  expect arrivals(Conditions { loss: 100 }).is_empty()
  expect arrivals(Conditions { repeat: 100 }).size == 2000
}

test "the seed decides the run" {
  expect arrivals(Conditions { seed: 5 }) == arrivals(Conditions { seed: 5 })
  expect arrivals(Conditions { seed: 5 }) != arrivals(Conditions { seed: 6 })
}

test "a cut link loses packets both ways, and its timers go off when it heals" {
  var network = Network(Conditions {})
  network.cut(b, a)
  network.send(:message(numbered(1)))
  network.send(:receipt(numbered(2)))
  network.cut(a, b)
  elsewhere = Message { ..numbered(3), to: c }
  network.send(:message(elsewhere))
  expect network.drain() == [:arrival(:message(elsewhere)), :timer(elsewhere)]
  network.heal(a, b)
  expect network.drain() == [:timer(numbered(1))]
}

test "a delay holds back a packet and its timer, and the clock stops at a deadline" {
  var network = Network(Conditions {})
  network.send(:message(numbered(1)), delay: 29)
  expect network.advance(29) is none
  expect network.advance(39) == :arrival(:message(numbered(1)))
  expect network.advance(49) is none and network.now == 49
  expect network.advance(50) == :timer(numbered(1))
  expect network.advance(70) is none and network.now == 70
}

test "healing a link doesn't cut a delay short" {
  var network = Network(Conditions {})
  network.cut(a, b)
  network.send(:message(numbered(1)), delay: 500)
  healed_at = each(0, 499, 500, 900)
  expect network.advance(healed_at) is none
  network.heal(a, b)
  expect network.advance() == :timer(numbered(1))
  expect network.now == max(healed_at, 500)
}

test "events come in order of time, and timers that tie in the order that they were set" {
  var network = Network(Conditions { repeat: 100 }), expected = List<(Time, Message)>()
  var times = List<Time>(), timers = List<(Time, Message)>()
  for now in 0..200 {
    if now < 60 {
      delay = now * now % 4
      network.send(:message(numbered(now)), delay)
      expected.push((now + delay + resend_after, numbered(now)))
    }

    while network.advance(now + 1) is some(event) {
      times.push(network.now)
      if event is :timer(message) { timers.push((network.now, message)) }
    }
  }

  expect times.size == 180 and times.is_sorted()
  expect timers == expected.sorted_by(timer => timer.0)
}
