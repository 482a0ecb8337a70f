test "each copy keeps just the grants that were recorded before it" (
  entries: List<(i8, RequestNumber)>,
) {
  var grants = Grants(), model = Map<i8, RequestNumber>()
  var copies = List<(Grants, Map<i8, RequestNumber>)>()
  for (waiter, number) in entries {
    copies.push((grants, model))
    grants.put(ProcessId(waiter), number)
    model[waiter] = number
  }

  copies.push((grants, model))
  for (kept, expected) in copies {
    for (waiter, _) in entries { expect kept.get(ProcessId(waiter)) == expected.get(waiter) }
  }
}
