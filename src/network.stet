// A simulated network that delays, reorders, loses and repeats packets, and keeps the senders'
// resend timers. The same seed always gives the same run.
import random { Rng }
import ./node { Message, Packet }
import ./request { ProcessId }

const max_latency = 10
const resend_after = 2 * max_latency + 1  // Just longer than the slowest round trip.
const max_repeat_latency = 100  // A repeat may come long after the original was dealt with.

pub type Percent = Int where 0 <= it <= 100
pub type Ticks = Int where it >= 0
pub type Time = i128  // This is wide enough to add up any script's Ticks.

pub data Conditions {
  seed: Int = 1,
  loss: Percent = 0,
  repeat: Percent = 0,
  is_traced: Bool = false,
}

pub type Event = arrival(Packet) | timer(Message)

pub type Fate = delivered | lost
pub data TraceEntry { at: Time, packet: Packet, fate: Fate }

type Scheduled { at: Time, order: Size, event: Event }

fn is_earlier(one: Scheduled, other: Scheduled) -> Bool {
  (one.at, one.order) < (other.at, other.order)
}

// A link carries packets both ways.
pub type Link { pub readonly low: ProcessId, pub readonly high: ProcessId }

pub fn Link.new(one: ProcessId, other: ProcessId) -> Link {
  Link { low: min(one, other), high: max(one, other) }
}

// A message that met a cut link. It isn't resent before the end of its delay, if it has one.
type Stopped { message: Message, departure: Time }

pub type Network {
  conditions: Conditions,
  rng: Rng,
  pub readonly now: Time = 0,
  pub readonly trace: List<TraceEntry> = [],
  queue: Heap<Scheduled> = Heap(),
  // The timers of messages without a delay. These run out in the order that they're set, so they
  // can skip the heap, where much of a run's time goes.
  timers: Deque<Scheduled> = Deque(),
  scheduled_count: Size = 0,
  // Each cut link, with the messages whose timers are stopped until it heals. Resending those would
  // be in vain, and so the queue runs empty exactly when nothing more can get through.
  cuts: Map<Link, List<Stopped>> = Map(),
}

pub fn Network.new(conditions: Conditions) -> Network {
  Network { conditions, rng: random.new(conditions.seed) }
}

// A packet with a delay spends that much longer in transit, and isn't resent meanwhile.
pub fn Network.send(edit self, packet: Packet, delay: Ticks = 0) {
  departure = @now + delay
  link = Link(packet.sender(), packet.recipient())
  if packet is :message(message) { @set_timer(message, link, departure) }
  if @cuts.has(link) or @happens(@conditions.loss) {
    @record(packet, :lost)
    return
  }

  @schedule(departure + @rng.between(1, max_latency), :arrival(packet))
  if @happens(@conditions.repeat) {
    @schedule(departure + @rng.between(1, max_repeat_latency), :arrival(packet))
  }
}

pub fn Network.cut(edit self, one: ProcessId, other: ProcessId) {
  link = Link(one, other)
  if not @cuts.has(link) { @cuts[link] = [] }
}

pub fn Network.heal(edit self, one: ProcessId, other: ProcessId) {
  stopped = @cuts.swap_remove(Link(one, other)) else return
  for each in stopped { @schedule(max(@now, each.departure), :timer(each.message)) }
}

pub fn Network.is_cut(self, link: Link) -> Bool { @cuts.has(link) }

// Moves the clock to the next event and returns it. If the deadline comes first, the clock stops
// there.
pub fn Network.advance(edit self, deadline: Time? = none) -> Event? {
  is_timer_first = @timers.first() is some(timer)
    and not (@queue.peek() is some(other) and is_earlier(other, timer))
  due = if is_timer_first { @timers.first()?.at } else { @queue.peek()?.at }
  if deadline is some(limit) and not (due is some(time) and time <= limit) {
    @now = limit
    return none
  }

  next = try if is_timer_first { @timers.pop_front() } else { @queue.pop(is_earlier) }
  @now = next.at
  if next.event is :arrival(packet) { @record(packet, :delivered) }
  next.event
}

fn Network.set_timer(edit self, message: Message, link: Link, departure: Time) {
  if edit @cuts.get(link) is some(stopped) {
    stopped.push(Stopped { message, departure })
  } else if @conditions.loss < 100 {  // Total loss is like a cut that never heals.
    timer = @stamp(departure + resend_after, :timer(message))
    if departure == @now { @timers.push_back(timer) } else { @queue.push(timer, is_earlier) }
  }
}

fn Network.record(edit self, packet: Packet, fate: Fate) {
  if @conditions.is_traced { @trace.push(TraceEntry { at: @now, packet, fate }) }
}

fn Network.happens(edit self, chance: Percent) -> Bool { @rng.below(100) < chance }

fn Network.schedule(edit self, at: Time, take event: Event) {
  scheduled = @stamp(at, event)
  @queue.push(scheduled, is_earlier)
}

fn Network.stamp(edit self, at: Time, take event: Event) -> Scheduled {
  @scheduled_count += 1
  Scheduled { at, order: @scheduled_count, event }
}
