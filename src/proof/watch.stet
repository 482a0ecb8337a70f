// One investigation among running nodes, from the moment that it begins. Requests, grants and other
// investigations go on around it, in any order. Anyone may have been aborted before, and the
// watch lasts until the next abort.
//
// Its twin is an `Investigation`, which is given the same signals and is proved to stay just like
// it. So what's proved of that one's verdict holds of the nodes' too.
//
// The command doesn't use this module. It's here for the claims on `Watch.verdict`.
import ../node { InvestigationId, Message }
import ../participant { Signal, Verdict }
import ../rehearsal { is_knot }
import ../request { ProcessId }
import ../tally { Probe }
import ./cluster {
  Cluster, Move, State, cause_of, is_about, is_faithful_step, is_step, messages_hold, part_of,
  receipts_hold, records_hold, views_are_current,
}
import ./deadlock { Views, awaits, can_proceed_in_order, is_deadlock, is_granted, owed_by, pending }
import ./investigation {
  Investigation, World, are_accounted_for, has_taken_effect, is_accounted_for, is_just_started,
  is_right, is_same_errand, is_unreached_update, reaches,
}
import ./moves { are_unmoved, is_move, is_unmoved }

part twin, truth

pub type Watch {
  pub readonly cluster: Cluster,
  pub readonly id: InvestigationId,
  pub readonly at_start: Views,
  twin: Investigation,
}
  claim has_same_parts(@cluster.state, @id, @twin.world)
  claim has_same_signals(@cluster.state, @id, @twin.world)
  claim has_same_deliveries(@cluster.state, @id, @twin.world.sent, @twin.delivered)
  claim trapped_are_unmoved(@cluster.state.views, @twin.world)
  claim deadlocks_last(@at_start, @cluster.state.views, @twin.world.views)

pub fn Watch.new(take cluster: Cluster, initiator: ProcessId) -> Watch {
  require cluster.state.nodes.has(initiator)
  claim is_step((old cluster).state, initiator, :investigate, result.cluster.state)
  claim is_about(:investigate, (old cluster).state.nodes[initiator], result.id)
  claim identical(result.at_start, (old cluster).state.views)

  spec before = cluster.state
  at_start = cluster.state.views
  twin = Investigation(at_start, initiator)
  cluster.perform(initiator, :investigate)
  id = InvestigationId { initiator, number: cluster.state.nodes[initiator].investigations_started }
  proof twins_begin_alike(before, id, cluster.state, twin.world)
  proof first_signals_are_sent(before, id, cluster.state, twin.world, twin.delivered)

  proof nothing_has_moved(at_start, cluster.state.views)
  proof nothing_has_moved(at_start, at_start)
  Watch { cluster, id, at_start, twin }
}

pub fn Watch.perform(edit self, mover: ProcessId, move: Move) {
  proved require @cluster.state.allows(mover, move), move is not :abort
  claim is_step(old @cluster.state, mover, move, @cluster.state)
  claim @id == old @id and identical(@at_start, old @at_start)

  spec before = @cluster.state
  spec was = @twin.world
  spec delivered = @twin.delivered
  @cluster.perform(mover, move)
  if move is :receive(:message(message))
      and message.body is :signal(named, signal)
      and named == @id {
    @twin.deliver(signal)
    proof signal_keeps_twins(before, mover, move, @cluster.state, @id, was, signal, @twin.world)
    proof signal_keeps_deliveries(
      before, mover, move, @cluster.state, @id, was, delivered, signal, @twin.world,
      @twin.delivered,
    )
  } else {
    if not @cluster.state.nodes[mover].investigations.has(@id) {
      @twin.update(mover, @cluster.state.views[mover])
    }

    proof other_move_keeps_twins(before, mover, move, @cluster.state, @id, was, @twin.world)
    proof other_move_keeps_deliveries(before, mover, move, @cluster.state, @id, was.sent, delivered)
  }

  spec views = @cluster.state.views
  prove is_view_step(was, mover, @twin.world)
  proof twin_is_current(@cluster.state, @id, @twin.world)
  proof trapped_stay_unmoved(before.views, mover, views, was, @twin.world)
  proof deadlocks_still_last(@at_start, before.views, mover, views, was, @twin.world)
}

pub fn Watch.verdict(self) -> Verdict? {
  claim identical(result, @cluster.state.nodes[@id.initiator].verdict(@id))

  // There's a verdict once each of its messages has got through. Until then, one that hasn't is
  // still being resent.
  claim result is not none or any message: Message { is_missing(@cluster.state, @id, message) }

  // Until then, there's also a stranded probe for the command to find.
  claim result is not none or any probe: Probe { is_stranded(@cluster.state, @id, probe) }

  // There's no verdict while any node has an unanswered probe.
  claim if result is not none {
    every _, node in @cluster.state.nodes {
      if node.investigations.get(@id) is some(part) { part.unanswered.is_empty() }
    }
  }

  // Going by the processes as they are now, one that could gather enough grants is never named.
  claim every order: List<ProcessId> {
    if result is some(named) and can_proceed_in_order(@cluster.state.views, order) {
      every id in order { not named.has(id) }
    }
  }

  // The named processes are deadlocked now, each by the replies that only the others could send.
  claim if result is some(named) {
    is_deadlock(@cluster.state.views, named.keys())
      and every id, finding in named { is_right(@cluster.state.views, named.keys(), id, finding) }
  }

  // Among the named processes, the knots that victims are chosen to break are just the deadlocks.
  claim if result is some(named) { knots_are_deadlocks(@cluster.state.views, named) }

  // It names each process that it reached and that was deadlocked when it began, and counts every
  // reply that could never come then.
  claim every group: List<ProcessId> {
    if result is some(named) and is_deadlock(@at_start, group) {
      every id in group {
        if @has_reached(id) {
          named.has(id) and named[id].lost.size >= owed_by(@at_start, group, id)
        }
      }
    }
  }

  // It has reached its initiator, and whoever a process was waiting for when it was reached.
  claim if result is not none {
    @has_reached(@id.initiator) and every _, node in @cluster.state.nodes {
      every helper: ProcessId {
        if node.investigations.get(@id) is some(part) and awaits(part.tally.view, helper) {
          @has_reached(helper)
        }
      }
    }
  }

  proof missing_signal_is_resent(@cluster.state, @id, @twin.world.sent, @twin.delivered)
  answer = @twin.verdict()
  proof investigation.probes_are_accounted_for(@twin)
  proof some_probe_is_stranded(@cluster.state, @id, @twin.world, @twin.delivered)
  verdict = try answer
  proof verdict_is_true(@cluster.state.views, @twin.world, verdict)
  proof findings_show_every_deadlock(@cluster.state.views, verdict)
  prove every id: ProcessId { @has_reached(id) == @twin.world.is_reached(id) }
  prove every group: List<ProcessId> {
    every id in group {
      if is_deadlock(@at_start, group) and @twin.world.is_reached(id) {
        verdict.has(id) and verdict[id].lost.size >= owed_by(@at_start, group, id)
      }
    }
  } by {
    verdict_misses_nothing(@at_start, @twin.world, verdict, group, id)
  }

  verdict
}

pub spec fn Watch.has_reached(self, id: ProcessId) -> Bool {
  @cluster.state.nodes.get(id) is some(node) and node.investigations.has(@id)
}

spec fn signal_of(message: Message, id: InvestigationId) -> Signal? {
  if message.body is :signal(named, signal) and named == id { signal } else { none }
}

// A message has a receipt from the moment that it first arrives.
spec fn is_missing(state: State, id: InvestigationId, message: Message) -> Bool {
  signal_of(message, id) is not none
    and state.sent.has(:message(message))
    and not state.sent.has(:receipt(message))
    and state.nodes.get(message.from) is some(sender)
    and sender.should_resend(message)
}

// The command looks for cuts where a probe is stranded: it's unanswered, and not because its
// recipient is holding back the reply.
spec fn is_stranded(state: State, id: InvestigationId, probe: Probe) -> Bool {
  state.nodes.get(probe.from) is some(sender)
    and sender.investigations.get(id) is some(part)
    and part.unanswered.has(probe)
    and not (state.nodes.get(probe.to) is some(recipient) and recipient.is_holding(id, probe))
}

spec fn is_undelivered(state: State, id: InvestigationId, signal: Signal) -> Bool {
  any message: Message {
    is_missing(state, id, message) and signal_of(message, id) == signal
  }
}

// A stranded probe has never arrived, or else its reply hasn't, and that's still being resent.
pub proof fn stranded_is_undelivered(watch: Watch, probe: Probe) {
  require is_stranded(watch.cluster.state, watch.id, probe)
  claim is_undelivered(watch.cluster.state, watch.id, :probe(probe))
    or is_undelivered(watch.cluster.state, watch.id, :reply(probe))

  spec state = watch.cluster.state
  spec world = watch.twin.world
  investigation.probes_are_accounted_for(watch.twin)
  prove world.parts[probe.from].unanswered.has(probe)
  prove not world.is_held(probe)
  prove is_accounted_for(world, watch.twin.delivered, probe)
  signal_is_undelivered(state, watch.id, world.sent, watch.twin.delivered, :probe(probe))
  signal_is_undelivered(state, watch.id, world.sent, watch.twin.delivered, :reply(probe))
}

// However often packets are lost or repeated, one process sends another at most one probe of each
// kind, and each reply is to one of those. So there are only so many messages to get through.
pub proof fn signals_are_few(watch: Watch, one: Message, other: Message) {
  require watch.cluster.state.sent.has(:message(one)), watch.cluster.state.sent.has(:message(other))
  claim match (signal_of(one, watch.id), signal_of(other, watch.id)) {
    (some(:probe(first)), some(:probe(second))) | (some(:reply(first)), some(:reply(second))) =>
      first == second or not is_same_errand(first, second)
    else => true
  }

  prove every signal in watch.twin.world.sent { watch.twin.sent().has(signal) }
}
