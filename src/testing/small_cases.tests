// Every way that a few processes can wait for each other.
import ./model { Wait }

// The test that calls this is run once for each request that the first process could make, and gets
// all the ways that begin with that one.
pub fn ways_to_wait(process_count: Size, may_wait_for_self: Bool) -> List<List<Wait>> {
  ids = List.filled_by(process_count, id => Int(id))
  choices = ids.map(id => possible_waits(ids.filter(other => may_wait_for_self or other != id)))
  var ways: List<List<Wait>> = [[each(choices[0])]]
  for next in choices[1..] { ways = ways.flat_map(way => next.map(wait => way + [wait])) }
  ways
}

// Every request that can be made of these helpers, and no request at all.
fn possible_waits(candidates: [Int]) -> List<Wait> {
  var waits: List<Wait> = [Wait {}]
  for chosen in 1..(1 << candidates.size) {
    var helpers = List<Int>()
    for at, candidate in candidates {
      if (chosen >> at) & 1 == 1 { helpers.push(candidate) }
    }

    for needed in 1..=helpers.size { waits.push(Wait { needed, helpers }) }
  }

  waits
}

test "each process can wait in 13 ways for three helpers, and every combination is there" {
  (count, may_wait_for_self, expected) = each((4, false, 13 * 13 * 13), (3, true, 13 * 13))
  expect Set.of(ways_to_wait(count, may_wait_for_self)).size == expected
}
