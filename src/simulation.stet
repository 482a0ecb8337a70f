// Plays a script on a node for each process, joined by the simulated network.
import ./agenda { Ticks, Time }
import ./cuts { Link }
import ./network { Conditions, Network, TraceEntry }
import ./node { InvestigationId, Node, Packet }
import ./outcome { Conclusion, Outcome, Remedy }
import ./participant { Verdict }
import ./request { ProcessId, RequestNumber }
import ./script { Script, ScriptError, Step }
import ./unknown_names

pub data Run { outcomes: List<Outcome>, trace: List<TraceEntry> }

// Returns the outcome of each investigation, once nothing more can be delivered.
pub fn run(script: Script, conditions: Conditions) -> Run {
  // Nothing is answered unless some request names each process that one of these lines does.
  claim if succeeds {
    every step in script.steps {
      match step.action {
        :investigate(some(id)) | :resolve(some(id)) | :abort(id) => script.is_requested(id)
        :cut(one, other) | :heal(one, other) =>
          script.is_requested(one) and script.is_requested(other)
        :protect(names) => every name in names {
          script.id(name) is some(id) and script.is_requested(id)
        }
        else => true
      }
    }
  }

  requested = unknown_names.requested_in(script)
  var simulation = Simulation(script.names.size, script.protected(), conditions)
  for step in script.steps {
    if unknown_names.first_in(step.action, script, requested) is some(unknown) {
      fail ScriptError { line_number: step.line_number, message: "no request names {unknown}" }
    }

    simulation.perform(step) catch refusal {
      fail ScriptError { line_number: step.line_number, message: refusal.explain(script) }
    }
  }

  simulation.wait(none)
  Run { outcomes: simulation.outcomes(), trace: simulation.network.trace }
}

// Why a step can't be taken, however long it waits.
type Refusal =
  | blocked(ProcessId)
  | never_asked(waiter: ProcessId, helper: ProcessId)
  | request_lost(waiter: ProcessId, helper: ProcessId)
  | stalled(investigation_line: Size)

fn Refusal.explain(self, script: Script) -> Text {
  match self {
    :blocked(id) => "{script.name(id)} is still waiting for grants, so it can't request or grant"
    :never_asked(waiter, helper) => "{script.name(waiter)} hasn't asked {script.name(helper)}"
    :request_lost(waiter, helper) => {
      "{script.name(waiter)}'s request can't reach {script.name(helper)}"
    }
    :stalled(line_number) => "the investigation on line {line_number} can't finish"
  }
}

// An investigation that the script has begun.
type Investigation {
  id: InvestigationId,
  line_number: Size,
  resolution: Remedy? = none,  // Only a `resolve` has one.
}

type Simulation {
  nodes: List<Node>,
  monitor: ProcessId,
  network: Network,
  protected: Set<ProcessId>,
  // For each waiter and helper, the request that a `grant` line answers.
  latest_requests: Map<(ProcessId, ProcessId), RequestNumber> = Map(),
  investigations: List<Investigation> = [],  // In script order.
  finished_count: Size = 0,  // The first so many investigations are known to have their verdicts.
}

fn Simulation.new(
  process_count: Size,
  protected: Set<ProcessId>,
  conditions: Conditions,
) -> Simulation {
  var nodes = List.filled_by(process_count, id => Node(ProcessId(id)))

  // The monitor is one more node, which waits for everyone so that its investigations reach
  // everyone. A script can't grant its request, so that needn't be sent.
  monitor = ProcessId(process_count)
  var monitor_node = Node(monitor)
  _ = monitor_node.ask(process_count, Set.of(nodes.map(each => each.id)))
  nodes.push(monitor_node)

  Simulation { nodes, monitor, network: Network(conditions), protected }
}

fn Simulation.node(self, id: ProcessId) -> edit Node { @nodes[Int(id)] }

// Time passes only as far as the step needs, so that earlier steps' packets stay in transit.
fn Simulation.perform(edit self, step: Step) {
  match step.action {
    :request(waiter, needed, helpers) => @request(waiter, needed, helpers)
    :grant(helper, waiter, delay) => @grant(helper, waiter, delay)
    :investigate(initiator) => @investigate(initiator else @monitor, step.line_number)
    :wait(ticks) => @wait(ticks)
    :cut(one, other) => @network.cut(one, other)
    :heal(one, other) => @network.heal(one, other)
    :abort(victim) => @abort([victim])
    :resolve(initiator) => @resolve(initiator else @monitor, step.line_number)
    :protect(_) => {}  // It covers the whole script, so nothing happens at its own line.
  }
}

fn Simulation.request(edit self, waiter: ProcessId, needed: Size, helpers: Set<ProcessId>) {
  @wait_until_running(waiter)
  packets = @node(waiter).ask(needed, helpers)
  @send(packets)
  number = @node(waiter).process.view.request.number
  for helper in helpers { @latest_requests[(waiter, helper)] = number }
}

fn Simulation.grant(edit self, helper: ProcessId, waiter: ProcessId, delay: Ticks) {
  number = @latest_requests.get((waiter, helper)) else fail Refusal.never_asked(waiter, helper)
  @wait_until_running(helper)
  while not @node(helper).process.has_heard(waiter, number) {
    if not @advance() { fail Refusal.request_lost(waiter, helper) }
  }

  packets = @node(helper).grant(waiter, number)
  @send(packets, delay)
}

fn Simulation.investigate(edit self, initiator: ProcessId, line_number: Size) {
  (id, packets) = @node(initiator).investigate()
  @investigations.push(Investigation { id, line_number })
  @send(packets)
}

fn Simulation.resolve(edit self, initiator: ProcessId, line_number: Size) {
  at = @investigations.size
  @investigate(initiator, line_number)
  @wait_for_verdicts()
  verdict = @verdict(@investigations[at].id) else panic("every verdict is in")
  resolution = Remedy(:resolution, verdict, @protected)
  @abort(resolution.explanation.victims)
  @investigations[at].resolution = resolution
}

fn Simulation.abort(edit self, victims: [ProcessId]) {
  @wait_for_verdicts()
  for victim in victims { @node(victim).abort() }
}

fn Simulation.wait(edit self, ticks: Ticks?) {
  deadline = ticks.map(count => @network.now() + count)
  while @advance(deadline) {}
}

fn Simulation.wait_until_running(edit self, id: ProcessId) {
  while @node(id).process.is_blocked() {
    if not @advance() { fail Refusal.blocked(id) }
  }
}

fn Simulation.wait_for_verdicts(edit self) {
  while @investigations.get(@finished_count) is some(investigation) {
    if @verdict(investigation.id) is not none {
      @finished_count += 1
    } else if not @advance() {
      fail Refusal.stalled(@investigations[@finished_count].line_number)
    }
  }
}

// Handles the next event. Returns false if there's none.
fn Simulation.advance(edit self, deadline: Time? = none) -> Bool {
  event = @network.advance(deadline) else return false
  match take event {
    :arrival(packet) => {
      packets = @node(packet.recipient()).receive(packet)
      @send(packets)
    }
    :timer(message) => if @node(message.from).should_resend(message) {
      @network.send(:message(message))
    }
  }

  true
}

fn Simulation.send(edit self, take packets: List<Packet>, delay: Ticks = 0) {
  for packet in take packets { @network.send(packet, delay) }
}

fn Simulation.verdict(self, investigation: InvestigationId) -> Verdict? {
  verdict = try @node(investigation.initiator).verdict(investigation)
  verdict.filter((id, _) => id != @monitor)
}

// The cut links that hold up each investigation, once nothing more can be delivered. If a probe is
// unanswered and its recipient isn't holding the reply, then it or its reply has never arrived.
// The messages that a cut has stopped won't do here, since some of those lack only a receipt.
fn Simulation.holdups(self) -> Map<InvestigationId, Set<Link>> {
  var holdups = Map<InvestigationId, Set<Link>>()
  for node in @nodes {
    for investigation, part in node.investigations {
      for probe in part.unanswered {
        link = Link(probe.from, probe.to)
        if @network.is_cut(link) and not @node(probe.to).is_holding(investigation, probe) {
          holdups.get_or_insert(investigation, Set()).add(link)
        }
      }
    }
  }

  holdups
}

// Apart from the cuts, which no node can see, an outcome holds only what its initiator has learned
// from messages.
fn Simulation.outcomes(self) -> List<Outcome> {
  holdups = @holdups()
  @investigations.map(investigation => {
    id = investigation.id
    initiator = @node(id.initiator)
    conclusion: Conclusion = match @verdict(id) {
      some(verdict) => :verdict(verdict)
      none => :no_verdict(initiator.unheard_from(id), holdups.get(id) else Set())
    }

    Outcome {
      line_number: investigation.line_number,
      initiator: if initiator.id == @monitor { none } else { initiator.id },
      conclusion,
      remedy: investigation.resolution,
    }
  })
}
