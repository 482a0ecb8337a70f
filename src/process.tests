import ./testing/cast { a, b, c, d }

test "any two of three helpers unblock a process" {
  first = each(b, c, d)
  second = each(b, c, d)
  var process = Process()
  number = process.ask(2, Set.of([b, c, d]))
  process.receive_grant(first, number)
  expect process.is_blocked() and process.view.awaited().size == 2
  process.receive_grant(second, number)
  expect process.is_blocked() == (first == second)
  expect process.view.awaited().is_empty() == (first != second)
}

test "a grant from a stranger, or for an earlier request, doesn't count" {
  var process = Process()
  earlier = process.ask(1, Set.of([b, c]))
  process.receive_grant(b, earlier)
  later = process.ask(1, Set.of([b, c]))
  process.receive_grant(c, earlier)
  process.receive_grant(d, later)
  expect process.is_blocked()
}

test "an overtaken request doesn't hide a newer one" {
  var helper = Process()
  helper.receive_request(a, 2)
  helper.receive_request(a, 1)
  expect helper.has_heard(a, 2) and not helper.has_heard(a, 3)
}

test "a frozen view has only the grants that were sent before it" {
  var helper = Process()
  helper.receive_request(a, 2)
  frozen = helper.view
  helper.grant(a, 2)
  expect not frozen.has_granted(a, 2)
  expect helper.view.has_granted(a, 1) and helper.view.has_granted(a, 2)
  expect not helper.view.has_granted(a, 3) and not helper.view.has_granted(b, 2)
}

test "a grant for an abandoned request counts for nothing, even once the helper is asked again" {
  var process = Process()
  abandoned = process.ask(1, Set.of([b]))
  process.abort()
  expect not process.is_blocked() and process.view.awaited().is_empty()
  later = process.ask(1, Set.of([b]))
  process.receive_grant(b, abandoned)
  expect process.is_blocked()
  process.receive_grant(b, later)
  expect not process.is_blocked()
}
