// A simulated network that delays, reorders, loses and repeats packets, and keeps the senders'
// resend timers. The same seed always gives the same run.
import random { Rng }
import ./node { Message, Packet }
import ./request { ProcessId }

const max_latency = 10
const resend_after = 2 * max_latency + 1  // Just longer than the slowest round trip.
const max_repeat_latency = 100  // A repeat may come long after the original was dealt with.

pub type Percent = Int where 0 <= it <= 100
pub type Ticks = Int where it >= 0
pub type Time = i128  // This is wide enough to add up any script's Ticks.

pub data Conditions {
  seed: Int = 1,
  loss: Percent = 0,
  repeat: Percent = 0,
  is_traced: Bool = false,
}

pub type Event = arrival(Packet) | timer(Message)

pub type Fate = delivered | lost
pub data TraceEntry { at: Time, packet: Packet, fate: Fate }

type Scheduled { at: Time, order: Size, event: Event }

fn is_earlier(one: Scheduled, other: Scheduled) -> Bool {
  (one.at, one.order) < (other.at, other.order)
}

// A link carries packets both ways.
pub type Link { pub readonly low: ProcessId, pub readonly high: ProcessId }

pub fn Link.new(one: ProcessId, other: ProcessId) -> Link {
  Link { low: min(one, other), high: max(one, other) }
}

// What has met a cut link.
type Stopped =
  | single(Message, departure: Time)  // It isn't resent before the end of its delay, if it has one.
  | batch(Deque<Message>)             // A heal released these, but the link was cut again first.

type Cut {
  stopped: List<Stopped> = [],
  receipt_count: Size,  // The link's count when the cut began.
}

// The timers that a heal has made due at once. They take their turn among the events as one, so
// that another cut can stop them all in one step, however many have piled up.
type Release {
  link: Link,
  messages: Deque<Message>,
  receipt_count: Size,  // That of the cut which it ended.
  order: Size,
}

pub type Network {
  conditions: Conditions,
  rng: Rng,
  pub readonly now: Time = 0,
  pub readonly trace: List<TraceEntry> = [],
  queue: Heap<Scheduled> = Heap(),
  // The timers of messages without a delay. These run out in the order that they're set, so they
  // can skip the heap, where much of a run's time goes.
  timers: Deque<Scheduled> = Deque(),
  scheduled_count: Size = 0,
  // Each cut link, with the messages whose timers are stopped until it heals. Resending those would
  // be in vain, and so the queue runs empty exactly when nothing more can get through.
  cuts: Map<Link, Cut> = Map(),
  releases: Deque<Release> = Deque(),
  receipt_counts: Map<Link, Size> = Map(),  // How many have arrived since each link's first cut.
}

pub fn Network.new(conditions: Conditions) -> Network {
  Network { conditions, rng: random.new(conditions.seed) }
}

// A packet with a delay spends that much longer in transit, and isn't resent meanwhile.
pub fn Network.send(edit self, packet: Packet, delay: Ticks = 0) {
  departure = @now + delay
  link = Link(packet.sender(), packet.recipient())
  if packet is :message(message) { @set_timer(message, link, departure) }
  if @cuts.has(link) or @happens(@conditions.loss) {
    @record(packet, :lost)
    return
  }

  @schedule(departure + @rng.between(1, max_latency), :arrival(packet))
  if @happens(@conditions.repeat) {
    @schedule(departure + @rng.between(1, max_repeat_latency), :arrival(packet))
  }
}

pub fn Network.cut(edit self, one: ProcessId, other: ProcessId) {
  link = Link(one, other)
  receipt_count = @receipt_counts.get_or_insert(link, 0)
  if not @cuts.has(link) { @cuts[link] = Cut { receipt_count } }
}

pub fn Network.heal(edit self, one: ProcessId, other: ProcessId) {
  link = Link(one, other)
  Cut { stopped, receipt_count } = @cuts.swap_remove(link) else return
  var messages = Deque<Message>()
  for each in take stopped {
    match take each {
      :single(message, departure) if departure > @now => @schedule(departure, :timer(message))
      :single(message, _) => messages.push_back(message)
      :batch(batch) => messages = joined(messages, batch)
    }
  }

  if messages.is_empty() { return }
  @scheduled_count += 1
  @releases.push_back(Release { link, messages, receipt_count, order: @scheduled_count })
}

// Only the shorter one's messages are moved, so a long batch costs nothing more for each round.
fn joined(take front: Deque<Message>, take back: Deque<Message>) -> Deque<Message> {
  if front.size < back.size {
    while front.pop_back() is some(message) { back.push_front(message) }
    return back
  }

  while back.pop_front() is some(message) { front.push_back(message) }
  front
}

pub fn Network.is_cut(self, link: Link) -> Bool { @cuts.has(link) }

// Moves the clock to the next event and returns it. If the deadline comes first, the clock stops
// there.
pub fn Network.advance(edit self, deadline: Time? = none) -> Event? {
  while @is_release_next() and @releases.pop_front() is some(release) { @carry_out(release) }

  is_timer_first = @timers.first() is some(timer)
    and not (@queue.peek() is some(other) and is_earlier(other, timer))
  due = if is_timer_first { @timers.first()?.at } else { @queue.peek()?.at }
  if deadline is some(limit) and not (due is some(time) and time <= limit) {
    @now = limit
    return none
  }

  next = try if is_timer_first { @timers.pop_front() } else { @queue.pop(is_earlier) }
  @now = next.at
  if next.event is :arrival(packet) {
    @record(packet, :delivered)
    if packet is :receipt(message)
        and edit @receipt_counts.get(Link(message.from, message.to)) is some(count) {
      count += 1
    }
  }

  next.event
}

// A release is due at the tick of its heal, so the clock never moves while there is one.
fn Network.is_release_next(self) -> Bool {
  release = @releases.first() else return false
  turn = (@now, release.order)
  not (@timers.first() is some(timer) and (timer.at, timer.order) < turn)
    and not (@queue.peek() is some(other) and (other.at, other.order) < turn)
}

// If the link is cut again, each message would only be resent, lost and stopped, so that's skipped.
// But a receipt may have ended one's resending, which only its sender can tell, so after any
// receipt the timers do go off.
fn Network.carry_out(edit self, take release: Release) {
  has_had_receipt = @receipt_counts[release.link] > release.receipt_count
  if not has_had_receipt and edit @cuts.get(release.link) is some(cut) {
    cut.stopped.push(:batch(take release.messages))
    return
  }

  while release.messages.pop_back() is some(message) {
    @timers.push_front(Scheduled { at: @now, order: release.order, event: :timer(message) })
  }
}

fn Network.set_timer(edit self, message: Message, link: Link, departure: Time) {
  if edit @cuts.get(link) is some(cut) {
    cut.stopped.push(:single(message, departure))
  } else if @conditions.loss < 100 {  // Total loss is like a cut that never heals.
    timer = @stamp(departure + resend_after, :timer(message))
    if departure == @now { @timers.push_back(timer) } else { @queue.push(timer, is_earlier) }
  }
}

fn Network.record(edit self, packet: Packet, fate: Fate) {
  if @conditions.is_traced { @trace.push(TraceEntry { at: @now, packet, fate }) }
}

fn Network.happens(edit self, chance: Percent) -> Bool { @rng.below(100) < chance }

fn Network.schedule(edit self, at: Time, take event: Event) {
  scheduled = @stamp(at, event)
  @queue.push(scheduled, is_earlier)
}

fn Network.stamp(edit self, at: Time, take event: Event) -> Scheduled {
  @scheduled_count += 1
  Scheduled { at, order: @scheduled_count, event }
}
