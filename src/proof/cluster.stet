// The program's own nodes, on the worst possible network. Their processes request, grant and abort
// as they like, and any packet that was ever sent can be delivered next, any number of times or
// never.
//
// The command doesn't use this module. It's here for its claims.
import ../node { Body, InvestigationId, Message, Node, Packet, keeps_resending }
import ../participant { Participant, Signal }
import ../process { View }
import ../request { ProcessId, RequestNumber }
import ./deadlock { Views, is_deadlock, is_granted, keeps_grants }
import ./effect
import ./moves { has_only_waited, is_blocked, is_move }

part node_step

pub type Move =
  | ask(needed: Size, helpers: Set<ProcessId>)
  | grant(waiter: ProcessId, number: RequestNumber)
  | abort
  | investigate
  | receive(Packet)

pub type Cluster { pub readonly state: State }
  claim views_are_current(@state)
  claim messages_hold(@state)
  claim receipts_hold(@state)
  claim records_hold(@state)

// This has no claims of its own, so that lemmas can compare it before and after a move.
pub data State { nodes: Map<ProcessId, Node>, views: Views, sent: Set<Packet> }

pub fn Cluster.new(ids: Set<ProcessId>) -> Cluster {
  claim every id: ProcessId { result.state.nodes.has(id) == ids.has(id) }

  var nodes = Map<ProcessId, Node>(), views = Map<ProcessId, View>()
  for id in ids {
    invariant every other: ProcessId { nodes.has(other) == views.has(other) }
    invariant every other, node in nodes {
      is_new(node, other) and identical(views[other], node.process.view)
    }

    node = Node(id)
    views[id] = node.process.view
    nodes[id] = node
  }

  Cluster { state: State { nodes, views, sent: Set() } }
}

spec fn is_new(node: Node, id: ProcessId) -> Bool {
  node.id == id
    and node.investigations.is_empty()
    and (every waiter: ProcessId { node.process.view.granted.get(waiter) is none })
    and every waiter: ProcessId { not node.process.has_heard(waiter, 0) }
}

pub fn Cluster.perform(edit self, id: ProcessId, move: Move) {
  proved require @state.allows(id, move)
  claim is_step(old @state, id, move, @state)
  claim move is :abort or is_move(old @state.views, id, @state.views)
  claim is_faithful_step(old @state, id, move, @state)

  // No grant for an earlier request counts for a new one, even if the earlier one was abandoned.
  claim if move is :ask(_, _) {
    every helper: ProcessId { not is_granted(@state.views, helper, id) }
  }

  // Whatever anyone does, short of an abort, a deadlocked process stays blocked.
  claim every group: List<ProcessId> {
    if move is not :abort and is_deadlock(old @state.views, group) {
      is_deadlock(@state.views, group)
        and every member in group { is_blocked(@state.views[member]) }
    }
  }

  spec before = @state
  @state.perform(id, move)
  proof step_is_a_move(before, id, move, @state)
  proof messages_are_kept(before, id, move, @state)
  proof records_are_kept(before, id, move, @state)
  if move is not :abort {
    proof moves.no_move_ends_a_deadlock(before.views, id, @state.views)
  }
}

// What the views count as granted is just what has been sent, whether or not it has arrived.
pub proof fn a_grant_counts_once_sent(cluster: Cluster, helper: ProcessId, waiter: ProcessId) {
  require cluster.state.views.has(waiter)
  claim is_granted(cluster.state.views, helper, waiter)
    == cluster.state.has_sent(helper, waiter, :grant(cluster.state.views[waiter].request.number))
}

pub spec fn State.allows(self, id: ProcessId, move: Move) -> Bool {
  @nodes.has(id) and if move is :receive(packet) { @sent.has(packet) and packet.recipient() == id }
}

pub spec fn State.has_sent(self, from: ProcessId, to: ProcessId, body: Body) -> Bool {
  @sent.has(:message(Message { from, to, body }))
}

pub spec fn State.has_started(self, investigation: InvestigationId) -> Bool {
  @nodes.get(investigation.initiator) is some(node)
    and investigation.number <= node.investigations_started
}

spec fn State.has_requested(self, waiter: ProcessId, number: RequestNumber) -> Bool {
  @views.get(waiter) is some(view) and number <= view.request.number
}

pub spec fn views_are_current(state: State) -> Bool {
  (every id: ProcessId { state.nodes.has(id) == state.views.has(id) })
    and every id, node in state.nodes {
      node.id == id and identical(state.views[id], node.process.view)
    }
}

// A message is true to its sender's records, and is resent at least until it has arrived.
pub spec fn messages_hold(state: State) -> Bool {
  every message: Message {
    if state.sent.has(:message(message)) {
      state.nodes.get(message.from) is some(sender)
        and (sender.should_resend(message) or state.sent.has(:receipt(message)))
        and match message.body {
          :request(number) => state.has_requested(message.from, number)
          :grant(number) => sender.process.view.has_granted(message.to, number)
          :signal(investigation, signal) =>
            state.has_started(investigation) and message.to == signal.recipient()
        }
    }
  }
}

pub spec fn receipts_hold(state: State) -> Bool {
  every message: Message {
    state.sent.has(:message(message)) or not state.sent.has(:receipt(message))
  }
}

// A node's records are only of what has really happened.
pub spec fn records_hold(state: State) -> Bool {
  (every _, node in state.nodes {
    every investigation, _ in node.investigations { state.has_started(investigation) }
  })
    and (every _, node in state.nodes {
      every waiter: ProcessId {
        every number: RequestNumber {
          if node.process.has_heard(waiter, number) { state.has_requested(waiter, number) }
        }
      }
    })
    and every id, view in state.views {
      every waiter: ProcessId {
        if view.granted.get(waiter) is some(number) {
          state.has_requested(waiter, number) and state.has_sent(id, waiter, :grant(number))
        }
      }
    }
}

pub spec fn is_step(before: State, id: ProcessId, move: Move, after: State) -> Bool {
  before.allows(id, move)
    and after.nodes.has(id)
    and (every other: ProcessId {
      other == id or identical(after.nodes.get(other), before.nodes.get(other))
    })
    and (every other: ProcessId {
      other == id or identical(after.views.get(other), before.views.get(other))
    })
    and identical(after.views.get(id), some(after.nodes[id].process.view))
    and node_step(before.nodes[id], move, after.nodes[id])
    and packets_step(before.nodes[id], before.sent, move, after.nodes[id], after.sent)
}

pub spec fn is_faithful_step(before: State, id: ProcessId, move: Move, after: State) -> Bool {
  before.nodes.has(id)
    and after.nodes.has(id)
    and signals_step(before.nodes[id], before.sent, move, after.nodes[id], after.sent)
}

fn State.perform(edit self, id: ProcessId, move: Move) {
  proved require @allows(id, move), views_are_current(self), messages_hold(self)
  claim is_step(old self, id, move, self)
  claim is_faithful_step(old self, id, move, self)

  perform(edit @nodes[id], edit @sent, move)
  @views[id] = @nodes[id].process.view
}

proof fn step_is_a_move(before: State, id: ProcessId, move: Move, after: State) {
  require is_step(before, id, move, after), views_are_current(before), messages_hold(before)
  claim views_are_current(after)
  claim move is :abort or is_move(before.views, id, after.views)
}

proof fn messages_are_kept(before: State, id: ProcessId, move: Move, after: State) {
  require is_step(before, id, move, after), views_are_current(before), messages_hold(before)
  claim messages_hold(after)
  claim if receipts_hold(before) { receipts_hold(after) }
}

proof fn records_are_kept(before: State, id: ProcessId, move: Move, after: State) {
  require is_step(before, id, move, after), views_are_current(before), messages_hold(before)
  require records_hold(before)
  claim records_hold(after)

  prove every investigation: InvestigationId {
    if before.has_started(investigation) or is_about(move, before.nodes[id], investigation) {
      after.has_started(investigation)
    }
  }

  prove every waiter: ProcessId {
    every number: RequestNumber {
      if before.has_requested(waiter, number) { after.has_requested(waiter, number) }
    }
  }

  prove every investigation, _ in after.nodes[id].investigations {
    after.has_started(investigation)
  }

  prove every helper, view in after.views {
    every waiter: ProcessId {
      every number: RequestNumber {
        if view.granted.get(waiter) == number {
          after.has_requested(waiter, number) and after.has_sent(helper, waiter, :grant(number))
        }
      }
    }
  } by {
    if before.views[helper].granted.get(waiter) == number {
      prove before.has_sent(helper, waiter, :grant(number))
    } else {
      prove helper == id and move is :grant(to, granted) and to == waiter and granted == number
    }
  }
}
