// One process's part in one investigation: its tally, and the replies that show when a wave of
// probes has died out.
//
// Every probe gets one reply. When a probe makes an idle participant send probes of its own, that
// reply is held back until all of those are answered, as in Dijkstra and Scholten's termination
// detection. So any unanswered probe keeps one of the initiator's unanswered too.
import ./process { View }
import ./request { ProcessId }
import ./tally { Finding, Probe, Tally }

pub type Signal = probe(Probe) | reply(Probe)

pub fn Signal.recipient(self) -> ProcessId {
  match self {
    :probe(probe) => probe.to
    :reply(probe) => probe.from
  }
}

// The deadlocked processes, among the initiator and all that it waits for, however indirectly.
pub type Verdict = Map<ProcessId, Finding>

pub type Participant {
  pub readonly tally: Tally,
  pub readonly seen: Set<Probe> = Set(),
  pub readonly unanswered: Set<Probe> = Set(),
  pub readonly held: Probe? = none,  // The probe whose reply is held back.
}

pub fn Participant.new(me: ProcessId, initiator: ProcessId, view: View) -> Participant {
  Participant { tally: Tally(me, initiator, view) }
}

pub fn Participant.is_initiator(self) -> Bool { @tally.me == @tally.initiator }

// This and `receive` return the signals to send.
pub fn Participant.start(edit self) -> List<Signal> {
  require @is_initiator()
  claim never panics
  claim terminates

  probes = @send(@tally.notify())
  probes + @finish_wave()
}

pub fn Participant.receive(edit self, signal: Signal) -> List<Signal> {
  require signal.recipient() == @tally.me
  claim never panics
  claim terminates

  match signal {
    :probe(probe) => @receive_probe(probe)
    :reply(probe) => if @unanswered.swap_remove(probe) { @finish_wave() } else { [] }
  }
}

pub fn Participant.verdict(self) -> Verdict? {
  claim if not @unanswered.is_empty() { result is none }

  is_done = @is_initiator() and @tally.has_polled and @unanswered.is_empty()
  if is_done { @tally.findings } else { none }
}

fn Participant.receive_probe(edit self, probe: Probe) -> List<Signal> {
  // A repeat needs no second reply, since the node resends the first until it's confirmed.
  if not @seen.add(probe) { return [] }

  was_idle = @unanswered.is_empty()
  var signals = @send(@tally.handle(probe))
  if was_idle and not @unanswered.is_empty() { @held = probe } else { signals.push(:reply(probe)) }
  signals
}

// Once all its probes are answered, the initiator moves on to the poll, and any other participant
// sends the reply that it held back.
fn Participant.finish_wave(edit self) -> List<Signal> {
  if not @unanswered.is_empty() { return [] }
  if @is_initiator() { return @send(@tally.poll()) }
  if @held.take() is some(probe) { [:reply(probe)] } else { [] }
}

fn Participant.send(edit self, probes: [Probe]) -> List<Signal> {
  claim every probe: Probe {
    result.has(:probe(probe)) == probes.has(probe) and not result.has(:reply(probe))
  }

  @unanswered.extend(probes)
  probes.map(probe => :probe(probe))
}
