import ../testing/cast { a, b }

test "a grant is on record when it's sent, and frees its waiter when it arrives" {
  var cluster = Cluster(Set.of([a, b]))
  cluster.perform(a, :ask(1, Set.of([b])))
  cluster.perform(b, :receive(:message(Message { from: a, to: b, body: :request(1) })))
  cluster.perform(b, :grant(a, 1))
  expect cluster.state.views[b].has_granted(a, 1) and cluster.state.nodes[a].process.is_blocked()

  cluster.perform(a, :receive(:message(Message { from: b, to: a, body: :grant(1) })))
  expect not cluster.state.nodes[a].process.is_blocked()
}
