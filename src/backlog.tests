import ./testing/cast { numbered }

test "joined backlogs keep their order and their delays, whichever is longer" {
  var backlog = Backlog(), due = Backlog()
  backlog.push(numbered(0), 10)
  backlog.push(numbered(1), 11)
  backlog.push(numbered(2), none)
  appended = List.filled_by(each(0..6), at => numbered(3 + at))
  for message in appended { due.push(message, none) }
  backlog.append(due)
  backlog.push(numbered(9), 12)

  var delayed = List<(Message, Time)>(), rest = List<Message>()
  backlog.take_delayed(10, (message, until) => delayed.push((message, until)))
  while backlog.pop() is some(message) { rest.push(message) }
  expect delayed == [(numbered(1), 11), (numbered(9), 12)]
  expect rest == [numbered(0), numbered(2)] + appended
}
