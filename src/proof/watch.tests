import ../testing/cast { a, b, c }

// Delivers every packet that was sent, and all that those lead to.
fn Watch.settle(edit self) {
  var at = 0
  while at < @cluster.state.sent.size {
    packet = @cluster.state.sent.keys()[at]
    @perform(packet.recipient(), :receive(packet))
    at += 1
  }
}

test "a circle that closes before the probes arrive is named, beside another investigation" {
  var cluster = Cluster(Set.of([a, b, c]))
  cluster.perform(a, :ask(2, Set.of([b, c])))
  var watch = Watch(cluster, a)
  watch.perform(a, :investigate)
  watch.perform(b, :ask(1, Set.of([a])))
  expect watch.verdict() is none
  watch.settle()
  expect watch.verdict()?.keys().sorted() == [a, b]
}

test "a grant from before an abort doesn't hide a deadlock" {
  var cluster = Cluster(Set.of([a, b]))
  cluster.perform(a, :ask(1, Set.of([b])))
  cluster.perform(b, :receive(:message(Message { from: a, to: b, body: :request(1) })))
  cluster.perform(b, :grant(a, 1))
  cluster.perform(a, :abort)
  cluster.perform(a, :ask(1, Set.of([b])))
  cluster.perform(b, :ask(1, Set.of([a])))
  var watch = Watch(cluster, a)
  watch.settle()
  expect watch.verdict()?.keys().sorted() == [a, b]
}
