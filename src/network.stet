// A simulated network that delays, reorders, loses and repeats packets, and keeps the senders'
// resend timers. The same seed always gives the same run.
//
// Every packet passes through the functions marked `inline`, here and in agenda.stet. Without those
// marks, a run takes a few percent longer.
import random { Rng }
import ./agenda { Agenda, Ticks, Time }
import ./backlog { Backlog }
import ./cuts { Cuts, Link, Outage }
import ./node { Message, Packet }
import ./request { ProcessId }

const max_latency = 10
const resend_after = 2 * max_latency + 1  // Just longer than the slowest round trip.
const max_repeat_latency = 100  // A repeat may come long after the original was dealt with.

pub type Percent = Int where 0 <= it <= 100

pub data Conditions {
  seed: Int = 1,
  loss: Percent = 0,
  repeat: Percent = 0,
  is_traced: Bool = false,
}

pub type Event = arrival(Packet) | timer(Message)

pub type Fate = delivered | lost
pub data TraceEntry { at: Time, packet: Packet, fate: Fate }

// A release sets off all the timers that a heal has made due at once.
type Scheduled = event(Event) | release(Outage)

pub type Network {
  conditions: Conditions,
  rng: Rng,
  pub readonly trace: List<TraceEntry> = [],
  agenda: Agenda<Scheduled> = Agenda(),
  released: Backlog = Backlog(),  // Their timers are going off, ahead of the agenda.
  cuts: Cuts = Cuts(),
}

pub fn Network.new(conditions: Conditions) -> Network {
  Network { conditions, rng: random.new(conditions.seed) }
}

pub fn Network.now(self) -> Time { @agenda.now }

// A packet with a delay spends that much longer in transit, and isn't resent meanwhile.
pub fn Network.send(edit self, take packet: Packet, delay: Ticks = 0) {
  link = Link(packet.sender(), packet.recipient())
  if packet is :message(message) { @set_timer(message, link, delay) }
  if @cuts.has(link) or @happens(@conditions.loss) {
    @record(packet, :lost)
    return
  }

  // The last use of the packet moves it, so it's copied only if it's repeated.
  departure = @now() + delay
  var latency = @rng.between(1, max_latency)
  if @happens(@conditions.repeat) {
    @schedule(departure + latency, :arrival(packet))
    latency = @rng.between(1, max_repeat_latency)
  }

  @schedule(departure + latency, :arrival(packet))
}

pub fn Network.cut(edit self, one: ProcessId, other: ProcessId) { @cuts.cut(Link(one, other)) }

pub fn Network.heal(edit self, one: ProcessId, other: ProcessId) {
  var outage = @cuts.heal(Link(one, other)) else return
  outage.backlog.take_delayed(@now(), (message, until) => @schedule(until, :timer(message)))
  if not outage.backlog.is_empty() { @agenda.add(@now(), :release(outage)) }
}

pub fn Network.is_cut(self, link: Link) -> Bool { @cuts.has(link) }

// Returns the next event, or none if there isn't one by the deadline.
pub inline fn Network.advance(edit self, deadline: Time? = none) -> Event? {
  loop {
    if @released.pop() is some(message) { return :timer(message) }
    match try @agenda.advance(deadline) {
      :event(event) => {
        if event is :arrival(packet) { @note_arrival(packet) }
        return event
      }
      :release(outage) => @released = @cuts.release(outage)
    }
  }
}

fn Network.note_arrival(edit self, packet: Packet) {
  @record(packet, :delivered)
  if packet is :receipt(message) { @cuts.count_receipt(message) }
}

fn Network.set_timer(edit self, message: Message, link: Link, delay: Ticks) {
  departure = @now() + delay
  if edit @cuts.outage(link) is some(outage) {
    outage.backlog.push(message, if delay > 0 { departure } else { none })
    return
  }

  if @conditions.loss == 100 { return }  // Total loss is like a cut that never heals.
  if delay > 0 {
    @schedule(departure + resend_after, :timer(message))
  } else {
    // Timers without a delay are all equally long, so they run out in the order that they're set.
    @agenda.add_in_order(departure + resend_after, :event(:timer(message)))
  }
}

fn Network.record(edit self, packet: Packet, fate: Fate) {
  if @conditions.is_traced { @trace.push(TraceEntry { at: @now(), packet, fate }) }
}

fn Network.happens(edit self, chance: Percent) -> Bool { @rng.below(100) < chance }

inline fn Network.schedule(edit self, at: Time, take event: Event) {
  @agenda.add(at, :event(event))
}
