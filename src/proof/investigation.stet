// One investigation as a whole, on the worst possible network. The participants are the program's
// own. Any signal that was ever sent can be delivered next, any number of times or never.
import ../participant { Participant, Signal, Verdict }
import ../process { View }
import ../request { ProcessId }
import ../tally { Probe }

part replies

pub type Investigation { world: World, depths: ProofOnly<SpecMap<ProcessId, Depth>> }
  claim @world.parts.has(@world.initiator)
  claim replies_hold(@world, @depths)

// `views` has the view that each process freezes, if a probe ever reaches it.
pub fn Investigation.new(views: Map<ProcessId, View>, initiator: ProcessId) -> Investigation {
  require views.has(initiator)

  var world = World { initiator, parts: participants(views, initiator), sent: Set() }
  start(edit world.parts[initiator], edit world.sent)
  Investigation { world, depths: proof_only(SpecMap<ProcessId, Depth>()) }
}

pub fn Investigation.sent(self) -> List<Signal> { @world.sent.keys() }

pub fn Investigation.deliver(edit self, signal: Signal) {
  require @world.sent.has(signal), @world.parts.has(signal.recipient())

  spec before = @world
  spec depths = @depths
  @world.deliver(signal)
  proof replies_are_kept(before, signal, @world, depths)
  @depths = proof_only(next_depths(before, signal, depths))
}

pub fn Investigation.verdict(self) -> Verdict? {
  // There's no verdict while any process has an unanswered probe.
  claim if result is not none {
    every id, part in @world.parts { part.unanswered.is_empty() }
  } by {
    is_idle_too(@world, @depths, id)
  }

  @world.parts[@world.initiator].verdict()
}

data World { initiator: ProcessId, parts: Map<ProcessId, Participant>, sent: Set<Signal> }

spec fn World.has_seen(self, probe: Probe) -> Bool {
  @parts.has(probe.to) and @parts[probe.to].seen.has(probe)
}

spec fn World.is_unanswered(self, probe: Probe) -> Bool {
  @parts.has(probe.from) and @parts[probe.from].unanswered.has(probe)
}

spec fn is_delivery(before: World, signal: Signal, after: World) -> Bool {
  me = signal.recipient()
  before.sent.has(signal)
    and before.parts.has(me)
    and after.parts.has(me)
    and after.initiator == before.initiator
    and (every id: ProcessId {
      id == me or identical(after.parts.get(id), before.parts.get(id))
    })
    and (every earlier in before.sent { after.sent.has(earlier) })
    and replies_step(before.parts[me], before.sent, signal, after.parts[me], after.sent)
}

fn World.deliver(edit self, signal: Signal) {
  proved require @sent.has(signal), @parts.has(signal.recipient())
  claim is_delivery(old self, signal, self)

  receive(edit @parts[signal.recipient()], edit @sent, signal)
}

fn receive(edit part: Participant, edit sent: Set<Signal>, signal: Signal) {
  claim every earlier in old sent { sent.has(earlier) }
  claim replies_step(old part, old sent, signal, part, sent)

  sent.extend(part.receive(signal))
}

fn participants(views: Map<ProcessId, View>, initiator: ProcessId) -> Map<ProcessId, Participant> {
  claim every id: ProcessId { result.has(id) == views.has(id) }
  claim every id, part in result { identical(part, Participant(id, initiator, views[id])) }

  var parts = Map<ProcessId, Participant>()
  for id, view in views { parts[id] = Participant(id, initiator, view) }
  parts
}

fn start(edit part: Participant, edit sent: Set<Signal>) { sent.extend(part.start()) }
