// One process's count of pretend grants in one investigation, after Bracha and Toueg.
//
// In the first wave, each blocked process notifies the helpers that it waits for. A helper sends a
// pretend grant if it has really granted that request, or as soon as it could proceed itself. When
// that wave has died out, whoever is still short is deadlocked. The second wave polls the same
// processes, and the deadlocked ones report to the initiator.
//
// Telling when a wave has died out is participant.stet's job.
import ./process { View }
import ./request { ProcessId, Request, RequestNumber }

// A deadlocked process needs `needed` of the `asked` replies, and those of the `lost` helpers can
// never come. A report's resends, receipts and reply all share that list.
pub data Finding { needed: Size, asked: Size, lost: Frozen<List<ProcessId>> }

pub fn Finding.shortfall(self) -> Int { @needed - (@asked - @lost.size) }

pub type Purpose = notify(RequestNumber) | pretend_grant | poll | report(Finding)
pub data Probe { from: ProcessId, to: ProcessId, purpose: Purpose }

pub type Tally {
  pub readonly me: ProcessId,
  pub readonly initiator: ProcessId,
  pub readonly view: View,
  pub readonly request: Request,  // The frozen request, with the pretend grants counted too.
  pub readonly waiters: List<ProcessId> = [],  // Who was kept waiting for a pretend grant.
  pub readonly has_notified: Bool = false,
  pub readonly has_polled: Bool = false,
  pub readonly findings: Map<ProcessId, Finding> = Map(),  // Only the initiator gets any.
}

pub fn Tally.new(me: ProcessId, initiator: ProcessId, view: View) -> Tally {
  Tally { me, initiator, view, request: view.request }
}

// Begins the first wave, or passes it on.
pub fn Tally.notify(edit self) -> List<Probe> {
  if @has_notified { return [] }
  @has_notified = true
  probes_to(@view.awaited(), @me, :notify(@view.request.number))
}

// Begins the second wave, or passes it on.
pub fn Tally.poll(edit self) -> List<Probe> {
  if @has_polled { return [] }
  @has_polled = true
  var probes = probes_to(@view.awaited(), @me, :poll)
  if not @request.is_met() {
    probes.push(Probe { from: @me, to: @initiator, purpose: :report(@finding()) })
  }

  probes
}

// Returns the probes to send as a result.
pub fn Tally.handle(edit self, probe: Probe) -> List<Probe> {
  match probe.purpose {
    :notify(number) => {
      onward = @notify()
      onward + @consider_waiter(probe.from, number)
    }
    :pretend_grant => @count_grant(probe.from)
    :poll => @poll()
    :report(finding) => {
      @findings[probe.from] = finding
      []
    }
  }
}

pub fn Tally.finding(self) -> Finding {
  Finding {
    needed: @request.needed,
    asked: @request.asked,
    lost: Frozen.of(@request.pending.keys()),
  }
}

// A waiter can't see a grant that's in transit, but the helper that sent it can.
fn Tally.consider_waiter(edit self, waiter: ProcessId, number: RequestNumber) -> List<Probe> {
  if @request.is_met() or @view.has_granted(waiter, number) {
    return [Probe { from: @me, to: waiter, purpose: :pretend_grant }]
  }

  @waiters.push(waiter)
  []
}

fn Tally.count_grant(edit self, helper: ProcessId) -> List<Probe> {
  if @request.is_met() { return [] }
  @request.count_grant(helper)
  if @request.is_met() { probes_to(@waiters, @me, :pretend_grant) } else { [] }
}

fn probes_to(targets: [ProcessId], from: ProcessId, purpose: Purpose) -> List<Probe> {
  claim every probe: Probe {
    result.has(probe) == (probe.from == from and targets.has(probe.to) and probe.purpose == purpose)
  }

  targets.map(to => Probe { from, to, purpose })
}
