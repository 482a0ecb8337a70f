// In each test, a is the initiator, and the tally is b's.
import ./testing/cast { a, b, c, d, waiting }

fn from(sender: ProcessId, purpose: Purpose) -> Probe { Probe { from: sender, to: b, purpose } }
fn to(target: ProcessId, purpose: Purpose) -> Probe { Probe { from: b, to: target, purpose } }

test "a running process pretends to grant at once, and has nothing to report" {
  var tally = Tally(b, a, View {})
  expect tally.handle(from(a, :notify(1))) == [to(a, :pretend_grant)]
  expect tally.handle(from(a, :poll)) == []
}

test "a blocked process notifies its helpers once, and grants when enough of them have" {
  var tally = Tally(b, a, waiting(2, [a, c, d]))
  expect tally.handle(from(a, :notify(7))) == [a, c, d].map(helper => to(helper, :notify(1)))
  expect tally.handle(from(c, :notify(1))) == []
  expect tally.handle(from(d, :pretend_grant)) == []
  expect tally.handle(from(d, :pretend_grant)) == []
  expect tally.handle(from(c, :pretend_grant)) == [to(a, :pretend_grant), to(c, :pretend_grant)]
  expect tally.handle(from(a, :pretend_grant)) == []
  expect tally.handle(from(d, :notify(1))) == [to(d, :pretend_grant)]
}

test "a blocked process vouches for a grant that it has sent, but not for a newer request" {
  number = each(3, 4)
  var view = waiting(1, [c])
  view.granted.put(a, 3)
  var tally = Tally(b, a, view)
  expect tally.handle(from(a, :notify(number))).has(to(a, :pretend_grant)) == (number == 3)
}

test "a process that's still short reports once to the initiator" {
  var tally = Tally(b, a, waiting(2, [a, c, d]))
  _ = tally.handle(from(c, :notify(1)))
  _ = tally.handle(from(d, :pretend_grant))
  finding = Finding { needed: 2, asked: 3, lost: Frozen.of([a, c]) }
  expect finding.shortfall() == 1
  expect tally.handle(from(c, :poll))
    == [to(a, :poll), to(c, :poll), to(d, :poll), to(a, :report(finding))]
  expect tally.handle(from(a, :poll)) == []
}
