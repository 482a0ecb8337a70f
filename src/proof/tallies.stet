// What the tallies hold at every moment of an investigation.
part of investigation

spec fn was_sent(sent: Set<Signal>, from: ProcessId, to: ProcessId, purpose: Purpose) -> Bool {
  sent.has(:probe(Probe { from, to, purpose }))
}

// The tally is the frozen request, less the helpers whose pretend grants have come.
spec fn is_counted(part: Participant) -> Bool {
  frozen = part.tally.view.request
  request = part.tally.request
  request.needed == frozen.needed
    and request.asked == frozen.asked
    and request.shortfall() <= frozen.shortfall()
    and (every helper in request.pending { frozen.pending.has(helper) })
    and every helper in frozen.pending {
      has_come = part.seen.has(Probe { from: helper, to: part.tally.me, purpose: :pretend_grant })
      if request.pending.has(helper) { request.is_met() or not has_come } else { has_come }
    }
}

// A participant has passed on each wave that has reached it.
spec fn has_passed_on(tally: Tally, sent: Set<Signal>) -> Bool {
  (every helper: ProcessId {
    if awaits(tally.view, helper) and tally.has_notified {
      was_sent(sent, tally.me, helper, :notify(tally.view.request.number))
    }
  })
    and (every helper: ProcessId {
      if awaits(tally.view, helper) and tally.has_polled { was_sent(sent, tally.me, helper, :poll) }
    })
    and (tally.request.is_met()
      or not tally.has_polled
      or was_sent(sent, tally.me, tally.initiator, :report(tally.finding())))
}

// What a probe's recipient has done once it has seen the probe.
spec fn is_handled(probe: Probe, tally: Tally, sent: Set<Signal>) -> Bool {
  match probe.purpose {
    :notify(number) => tally.has_notified
      and if tally.request.is_met() or tally.view.has_granted(probe.from, number) {
        was_sent(sent, tally.me, probe.from, :pretend_grant)
      } else {
        tally.waiters.has(probe.from)
      }
    :pretend_grant => true
    :poll => tally.has_polled
    :report(_) => tally.findings.has(probe.from)
  }
}

// What's true of a probe's sender from then on.
spec fn is_justified(probe: Probe, tally: Tally, views: Views) -> Bool {
  match probe.purpose {
    :notify(number) => number == tally.view.request.number
    :pretend_grant => tally.request.is_met() or is_granted(views, tally.me, probe.to)
    :poll => tally.has_polled and awaits(tally.view, probe.to)
    :report(finding) =>
      tally.has_polled and not tally.request.is_met() and finding == tally.finding()
  }
}

spec fn has_handled_all(part: Participant, sent: Set<Signal>) -> Bool {
  every probe in part.seen {
    sent.has(:probe(probe)) and is_handled(probe, part.tally, sent)
  }
}

spec fn has_justified_all(tally: Tally, sent: Set<Signal>, views: Views) -> Bool {
  every probe: Probe {
    if sent.has(:probe(probe)) and probe.from == tally.me { is_justified(probe, tally, views) }
  }
}

spec fn has_only_reported_findings(tally: Tally, sent: Set<Signal>) -> Bool {
  every id, finding in tally.findings { was_sent(sent, id, tally.me, :report(finding)) }
}

spec fn tally_holds(part: Participant, sent: Set<Signal>, views: Views) -> Bool {
  tally = part.tally
  views.has(tally.me)
    and identical(tally.view, views[tally.me])
    and (tally.has_notified or not (tally.has_polled or part.is_initiator()))
    and is_counted(part)
    and has_passed_on(tally, sent)
    and has_handled_all(part, sent)
    and has_justified_all(tally, sent, views)
    and has_only_reported_findings(tally, sent)
}

// What a participant relies on when a new probe arrives.
spec fn is_expected(signal: Signal, part: Participant, views: Views) -> Bool {
  :probe(probe) = signal else return true
  part.seen.has(probe) or match probe.purpose {
    :notify(number) => views.has(probe.from) and number == views[probe.from].request.number
    :pretend_grant => not part.tally.has_polled
    :poll => part.tally.has_notified
    :report(_) => true
  }
}

spec fn is_first_wave(probe: Probe) -> Bool { probe.purpose is :notify(_) | :pretend_grant }

// Only the first wave's probes keep it going, and only its last reply begins the poll.
spec fn waves_step(
  was: Participant,
  sent_before: Set<Signal>,
  signal: Signal,
  now: Participant,
  sent: Set<Signal>,
) -> Bool {
  now.tally.me == was.tally.me
    and now.tally.initiator == was.tally.initiator
    and (every probe: Probe {
      if sent.has(:probe(probe)) and not sent_before.has(:probe(probe)) and is_first_wave(probe) {
        signal is :probe(cause) and is_first_wave(cause) and not was.seen.has(cause)
      }
    })
    and (now.tally.has_polled == was.tally.has_polled or match signal {
      :probe(probe) => probe.purpose is :poll
      :reply(probe) => was.is_initiator() and every other in was.unanswered { other == probe }
    })
}

spec fn World.is_first_wave_over(self) -> Bool {
  every probe: Probe {
    if @sent.has(:probe(probe)) and is_first_wave(probe) { @has_seen(probe) }
  }
}

spec fn tallies_hold(world: World) -> Bool {
  (every id, part in world.parts {
    part.tally.me == id
      and part.tally.initiator == world.initiator
      and tally_holds(part, world.sent, world.views)
  })
    and (every probe: Probe {
      if world.sent.has(:probe(probe)) { world.parts.has(probe.from) }
    })
}

// Nobody is polled while a pretend grant could still change a tally.
spec fn waves_hold(world: World) -> Bool {
  world.is_first_wave_over() or every _, part in world.parts { not part.tally.has_polled }
}

proof fn sender_is_justified(world: World, probe: Probe) {
  require tallies_hold(world)
  claim if world.sent.has(:probe(probe)) {
    world.parts.has(probe.from) and is_justified(probe, world.parts[probe.from].tally, world.views)
  }
}

proof fn signal_is_expected(world: World, signal: Signal) {
  require tallies_hold(world),
    waves_hold(world),
    world.sent.has(signal),
    world.parts.has(signal.recipient())
  claim is_expected(signal, world.parts[signal.recipient()], world.views)

  if signal is :probe(probe) {
    sender = world.parts[probe.from].tally
    prove if probe.purpose is :poll {
      world.has_seen(Probe { ..probe, purpose: :notify(sender.view.request.number) })
    }
  }
}

proof fn tallies_are_kept(before: World, signal: Signal, after: World) {
  require is_delivery(before, signal, after), tallies_hold(before)
  claim tallies_hold(after)

  prove every id, part in after.parts { tally_holds(part, after.sent, after.views) } by {
    if id != signal.recipient() {
      bystander_is_kept(part, before.sent, after.sent, before.views)
    }
  }
}

proof fn recipient_is_kept(
  was: Participant,
  sent_before: Set<Signal>,
  signal: Signal,
  now: Participant,
  sent: Set<Signal>,
  views: Views,
) {
  require tally_holds(was, sent_before, views), is_expected(signal, was, views)
  require sent_before.has(signal), signal.recipient() == was.tally.me
  require tally_step(was, signal, now), probes_step(was, sent_before, signal, sent)
  require every probe: Probe {
    now.seen.has(probe) == (was.seen.has(probe) or signal == :probe(probe))
  }

  claim tally_holds(now, sent, views)
  claim waves_step(was, sent_before, signal, now, sent)

  prove is_counted(now)
  prove has_passed_on(now.tally, sent)
  prove has_handled_all(now, sent)
  prove has_justified_all(now.tally, sent, views)
  prove has_only_reported_findings(now.tally, sent)
}

proof fn bystander_is_kept(
  part: Participant,
  sent_before: Set<Signal>,
  sent: Set<Signal>,
  views: Views,
) {
  require tally_holds(part, sent_before, views), every signal in sent_before { sent.has(signal) }
  require every probe: Probe {
    if sent.has(:probe(probe)) and probe.from == part.tally.me { sent_before.has(:probe(probe)) }
  }

  claim tally_holds(part, sent, views)

  prove has_passed_on(part.tally, sent)
  prove has_handled_all(part, sent)
  prove has_justified_all(part.tally, sent, views)
  prove has_only_reported_findings(part.tally, sent)
}

proof fn waves_are_kept(
  before: World,
  signal: Signal,
  after: World,
  depths: SpecMap<ProcessId, Depth>,
) {
  require is_delivery(before, signal, after),
    replies_hold(before, depths),
    tallies_hold(before),
    waves_hold(before)
  claim waves_hold(after)

  me = signal.recipient()
  if signal is :reply(_) and after.parts[me].tally.has_polled != before.parts[me].tally.has_polled {
    all_is_seen(before, depths)
  }
}
