type Soon = Int where 0 <= it <= 3  // There are so few times that many items tie.
type Call = add(Soon) | add_in_order | advance

test "items come out in order of time, and then of adding, whichever way they were added" (
  calls: List<Call>,
) {
  var agenda = Agenda<Int>(), model = List<(Time, Int)>()
  for item, call in calls + List.filled(calls.size, Call.advance) {
    now = agenda.now
    match call {
      :add(ticks) => {
        agenda.add(now + ticks, item)
        model.push((now + ticks, item))
      }
      :add_in_order => {
        agenda.add_in_order(now + 2, item)
        model.push((now + 2, item))
      }
      :advance => {
        model.sort()
        expected = if model.is_empty() { none } else { model.remove(0) }
        expect agenda.advance() == expected?.1 and agenda.now == (expected?.0 else now)
      }
    }
  }
}

test "a deadline lets through what's due by then, and stops the clock" {
  var agenda = Agenda<Int>()
  if each(false, true) { agenda.add(5, 1) } else { agenda.add_in_order(5, 1) }
  expect agenda.advance(4) is none and agenda.now == 4
  expect agenda.advance(5) == 1
  expect agenda.advance(9) is none and agenda.now == 9
}
