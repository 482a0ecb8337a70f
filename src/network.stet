// A simulated network that delays, reorders, loses and repeats packets, and keeps the senders'
// resend timers. The same seed always gives the same run.
import random { Rng }
import ./agenda { Agenda, Ticks, Time }
import ./node { Message, Packet }
import ./request { ProcessId }

const max_latency = 10
const resend_after = 2 * max_latency + 1  // Just longer than the slowest round trip.
const max_repeat_latency = 100  // A repeat may come long after the original was dealt with.

pub type Percent = Int where 0 <= it <= 100

pub data Conditions {
  seed: Int = 1,
  loss: Percent = 0,
  repeat: Percent = 0,
  is_traced: Bool = false,
}

pub type Event = arrival(Packet) | timer(Message)

pub type Fate = delivered | lost
pub data TraceEntry { at: Time, packet: Packet, fate: Fate }

// What the agenda holds. The network deals with a release itself, and passes the rest on as events.
type Scheduled = arrival(Packet) | timer(Message) | release(Release)

// A link carries packets both ways.
pub type Link { pub readonly low: ProcessId, pub readonly high: ProcessId }

pub fn Link.new(one: ProcessId, other: ProcessId) -> Link {
  Link { low: min(one, other), high: max(one, other) }
}

// What has met a cut link.
type Stopped =
  | single(Message, departure: Time)  // It isn't resent before the end of its delay, if it has one.
  | batch(Deque<Message>)             // A heal released these, but the link was cut again first.

type Cut {
  stopped: List<Stopped> = [],
  receipt_count: Size,  // The link's count when the cut began.
}

// The timers that a heal has made due at once. They take their turn among the events as one, so
// that another cut can stop them all in one step, however many have piled up.
type Release {
  link: Link,
  messages: Deque<Message>,
  receipt_count: Size,  // That of the cut which it ended.
}

pub type Network {
  conditions: Conditions,
  rng: Rng,
  pub readonly trace: List<TraceEntry> = [],
  agenda: Agenda<Scheduled> = Agenda(),
  released: Deque<Message> = Deque(),  // Their timers are going off, ahead of the agenda.
  // Each cut link, with the messages whose timers are stopped until it heals. Resending those would
  // be in vain, and so the agenda runs empty exactly when nothing more can get through.
  cuts: Map<Link, Cut> = Map(),
  receipt_counts: Map<Link, Size> = Map(),  // How many have arrived since each link's first cut.
}

pub fn Network.new(conditions: Conditions) -> Network {
  Network { conditions, rng: random.new(conditions.seed) }
}

pub fn Network.now(self) -> Time { @agenda.now }

// A packet with a delay spends that much longer in transit, and isn't resent meanwhile.
pub fn Network.send(edit self, packet: Packet, delay: Ticks = 0) {
  departure = @now() + delay
  link = Link(packet.sender(), packet.recipient())
  if packet is :message(message) { @set_timer(message, link, departure) }
  if @cuts.has(link) or @happens(@conditions.loss) {
    @record(packet, :lost)
    return
  }

  @agenda.add(departure + @rng.between(1, max_latency), :arrival(packet))
  if @happens(@conditions.repeat) {
    @agenda.add(departure + @rng.between(1, max_repeat_latency), :arrival(packet))
  }
}

pub fn Network.cut(edit self, one: ProcessId, other: ProcessId) {
  link = Link(one, other)
  receipt_count = @receipt_counts.get_or_insert(link, 0)
  if not @cuts.has(link) { @cuts[link] = Cut { receipt_count } }
}

pub fn Network.heal(edit self, one: ProcessId, other: ProcessId) {
  link = Link(one, other)
  Cut { stopped, receipt_count } = @cuts.swap_remove(link) else return
  var messages = Deque<Message>()
  for each in take stopped {
    match take each {
      :single(message, departure) if departure > @now() => @agenda.add(departure, :timer(message))
      :single(message, _) => messages.push_back(message)
      :batch(batch) => messages = joined(messages, batch)
    }
  }

  if messages.is_empty() { return }
  @agenda.add(@now(), :release(Release { link, messages, receipt_count }))
}

// Only the shorter one's messages are moved, so a long batch costs nothing more for each round.
fn joined(take front: Deque<Message>, take back: Deque<Message>) -> Deque<Message> {
  if front.size < back.size {
    while front.pop_back() is some(message) { back.push_front(message) }
    return back
  }

  while back.pop_front() is some(message) { front.push_back(message) }
  front
}

pub fn Network.is_cut(self, link: Link) -> Bool { @cuts.has(link) }

// Returns the next event, or none if there isn't one by the deadline.
pub fn Network.advance(edit self, deadline: Time? = none) -> Event? {
  loop {
    if @released.pop_front() is some(message) { return :timer(message) }
    match try @agenda.advance(deadline) {
      :arrival(packet) => {
        @note_arrival(packet)
        return :arrival(packet)
      }
      :timer(message) => return :timer(message)
      :release(release) => @carry_out(release)
    }
  }
}

fn Network.note_arrival(edit self, packet: Packet) {
  @record(packet, :delivered)
  if packet is :receipt(message)
      and edit @receipt_counts.get(Link(message.from, message.to)) is some(count) {
    count += 1
  }
}

// If the link is cut again, each message would only be resent, lost and stopped, so that's skipped.
// But a receipt may have ended one's resending, which only its sender can tell, so after any
// receipt the timers do go off.
fn Network.carry_out(edit self, take release: Release) {
  has_had_receipt = @receipt_counts[release.link] > release.receipt_count
  if not has_had_receipt and edit @cuts.get(release.link) is some(cut) {
    cut.stopped.push(:batch(take release.messages))
    return
  }

  @released = take release.messages
}

fn Network.set_timer(edit self, message: Message, link: Link, departure: Time) {
  if edit @cuts.get(link) is some(cut) {
    cut.stopped.push(:single(message, departure))
  } else if @conditions.loss < 100 {  // Total loss is like a cut that never heals.
    due = departure + resend_after
    if departure == @now() {
      @agenda.add_in_order(due, :timer(message))  // Without a delay, every timer is equally long.
    } else {
      @agenda.add(due, :timer(message))
    }
  }
}

fn Network.record(edit self, packet: Packet, fate: Fate) {
  if @conditions.is_traced { @trace.push(TraceEntry { at: @now(), packet, fate }) }
}

fn Network.happens(edit self, chance: Percent) -> Bool { @rng.below(100) < chance }
