import ../testing/cast { a, b, c, waiting }

test "delivering each signal in turn leads to a verdict, and repeats lead to nothing more" {
  views = Map.of_pairs([(a, waiting(2, [b, c])), (b, waiting(1, [a])), (c, View {})])
  var investigation = Investigation(views, a), delivered = 0
  while investigation.sent().get(delivered) is some(signal) {
    expect investigation.verdict() is none
    investigation.deliver(signal)
    delivered += 1
  }

  expect investigation.verdict()?.keys() == [a, b]
  for signal in investigation.sent() { investigation.deliver(signal) }
  expect investigation.sent().size == delivered and investigation.verdict()?.keys() == [a, b]
}

test "a view that changes before the first probe arrives is the one that counts" {
  var investigation = Investigation(Map.of_pairs([(a, waiting(1, [b])), (b, View {})]), a)
  investigation.update(b, waiting(1, [a]))
  var delivered = 0
  while investigation.sent().get(delivered) is some(signal) {
    investigation.deliver(signal)
    delivered += 1
  }

  expect investigation.verdict()?.size == 2
}
