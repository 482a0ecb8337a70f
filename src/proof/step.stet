// What the program's `Participant.receive` does with one signal, in the terms that the other proofs
// use.
part of investigation

fn receive(edit part: Participant, edit sent: Set<Signal>, signal: Signal) {
  claim replies_step(old part, old sent, signal, part, sent)
  claim tally_step(old part, signal, part)
  claim probes_step(old part, old sent, signal, sent)
  claim progress_step(old part, signal, part, sent)
  claim effect.of(old part, signal) is some(done) and has_effect(done, old sent, part, sent)

  spec was = part
  signals = part.receive(signal)
  prove every probe: Probe { signals.has(:probe(probe)) == leads_to(was, signal, probe) }
  sent.extend(signals)
}

pub spec fn has_effect(
  done: Effect,
  sent_before: Set<Signal>,
  now: Participant,
  sent: Set<Signal>,
) -> Bool {
  identical(now, done.part) and every signal: Signal {
    sent.has(signal) == (sent_before.has(signal) or done.signals.has(signal))
  }
}

spec fn new_probe(was: Participant, signal: Signal) -> Probe? {
  if signal is :probe(probe) and not was.seen.has(probe) { probe } else { none }
}

spec fn prompts_poll(was: Participant, signal: Signal) -> Bool {
  match signal {
    :probe(probe) => probe.purpose is :poll and not was.seen.has(probe)
    :reply(probe) => was.is_initiator() and was.unanswered.has(probe) and was.unanswered.size == 1
  }
}

// The helper whose pretend grant this signal adds to the tally.
spec fn counted_helper(was: Participant, signal: Signal) -> ProcessId? {
  probe = try new_probe(was, signal)
  request = was.tally.request
  counts =
    probe.purpose is :pretend_grant and not request.is_met() and request.pending.has(probe.from)
  if counts { probe.from } else { none }
}

// The signal is a new notice from this waiter, which gets a pretend grant at once if `is_served`.
spec fn is_new_waiter(
  was: Participant,
  signal: Signal,
  waiter: ProcessId,
  is_served: Bool,
) -> Bool {
  new_probe(was, signal) is some(probe)
    and probe.from == waiter
    and probe.purpose is :notify(number)
    and is_served == (was.tally.request.is_met() or was.tally.view.has_granted(waiter, number))
}

spec fn leads_to(was: Participant, signal: Signal, probe: Probe) -> Bool {
  tally = was.tally
  begins_poll = prompts_poll(was, signal) and not tally.has_polled
  probe.from == tally.me and match probe.purpose {
    :notify(number) => new_probe(was, signal) is some(cause)
      and cause.purpose is :notify(_)
      and not tally.has_notified
      and awaits(tally.view, probe.to)
      and number == tally.view.request.number
    :pretend_grant => is_new_waiter(was, signal, probe.to, is_served: true)
      or (counted_helper(was, signal) is not none
        and tally.request.shortfall() == 1
        and tally.waiters.has(probe.to))
    :poll => begins_poll and awaits(tally.view, probe.to)
    :report(finding) => begins_poll
      and not tally.request.is_met()
      and probe.to == tally.initiator
      and finding == tally.finding()
  }
}

spec fn probes_step(
  was: Participant,
  sent_before: Set<Signal>,
  signal: Signal,
  sent: Set<Signal>,
) -> Bool {
  (every earlier in sent_before { sent.has(earlier) }) and every probe: Probe {
    sent.has(:probe(probe)) == (sent_before.has(:probe(probe)) or leads_to(was, signal, probe))
  }
}

spec fn tally_step(was: Participant, signal: Signal, now: Participant) -> Bool {
  before = was.tally
  after = now.tally
  cause = new_probe(was, signal)
  counted = counted_helper(was, signal)
  after.me == before.me
    and after.initiator == before.initiator
    and identical(after.view, before.view)
    and after.has_notified
      == (before.has_notified or (cause is some(probe) and probe.purpose is :notify(_)))
    and after.has_polled == (before.has_polled or prompts_poll(was, signal))
    and after.request.needed == before.request.needed
    and after.request.asked == before.request.asked
    and after.request.pending.size == before.request.pending.size - Int(counted is not none)
    and (counted is not none or identical(after.request, before.request))
    and (every id: ProcessId {
      after.request.pending.has(id) == (before.request.pending.has(id) and counted != id)
    })
    and (every id: ProcessId {
      after.waiters.has(id)
        == (before.waiters.has(id) or is_new_waiter(was, signal, id, is_served: false))
    })
    and every id: ProcessId {
      if cause is some(report) and report.from == id and report.purpose is :report(finding) {
        after.findings.get(id) == finding
      } else {
        after.findings.get(id) == before.findings.get(id)
      }
    }
}
