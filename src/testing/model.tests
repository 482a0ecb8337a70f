// What deadlock means, worked out slowly and in one place. This uses nothing of the program's.

// Processes are positions in a list of these. `granted` has the helpers that have sent a grant.
pub data Wait { needed: Int = 0, helpers: List<Int> = [], granted: List<Int> = [] }
pub data Stuck { short: Int, lost: List<Int> }  // The lost helpers are in order.

// Lets everyone who can proceed grant everything, until nothing changes.
pub fn deadlocked(waits: [Wait]) -> Map<Int, Stuck> {
  var can_proceed = List.filled(waits.size, false)
  for _ in waits {
    for id, wait in waits {
      can_proceed[id] = obtainable(wait, can_proceed) >= wait.needed
    }
  }

  var stuck = Map<Int, Stuck>()
  for id, wait in waits {
    if can_proceed[id] { continue }
    lost = wait.helpers.filter(helper => not wait.granted.has(helper) and not can_proceed[helper])
    stuck[id] = Stuck { short: wait.needed - obtainable(wait, can_proceed), lost: lost.sorted() }
  }

  stuck
}

fn obtainable(wait: Wait, can_proceed: [Bool]) -> Int {
  wait.helpers.count(helper => wait.granted.has(helper) or can_proceed[helper])
}

pub fn Wait.is_blocked(self) -> Bool { @helpers.count(helper => @granted.has(helper)) < @needed }

// A process, and all that it waits for, however indirectly.
pub fn reached(waits: [Wait], first: Int) -> Set<Int> {
  var found = Set.of([first])
  for _ in waits {
    for id, wait in waits {
      if found.has(id) and wait.is_blocked() {
        found.extend(wait.helpers.filter(helper => not wait.granted.has(helper)))
      }
    }
  }

  found
}

// Who would be deadlocked if these processes were running.
pub fn deadlocked_without(waits: [Wait], is_running: fn(Int) -> Bool) -> Map<Int, Stuck> {
  deadlocked(List.filled_by(waits.size, id => if is_running(id) { Wait {} } else { waits[id] }))
}

pub fn cores(waits: [Wait], named: Map<Int, Stuck>) -> List<List<Int>> {
  from_lines = List.filled_by(waits.size, id => {
    if named.get(id) is some(stuck) { Wait { needed: 1, helpers: stuck.lost } } else { Wait {} }
  })

  reach = List.filled_by(waits.size, id => reached(from_lines, id))
  ids = named.keys().sorted()
  var found = List<List<Int>>()
  for id in ids {
    group = ids.filter(other => reach[id].has(other) and reach[other].has(id))
    if group[0] == id and not deadlocked_without(waits, each => not group.has(each)).is_empty() {
      found.push(group)
    }
  }

  found
}

pub fn victims(waits: [Wait], named: Map<Int, Stuck>, protected: [Int]) -> List<Int> {
  var turns = List<(Int, Int)>()
  for core in cores(waits, named) {
    for id in core {
      turns.push((core.count(member => named[member].lost.has(id)), id))
    }
  }

  members = turns.sorted().map(turn => turn.1)
  var left = members.filter(id => not protected.has(id))

  // If those aren't enough, the protected members are victims too, and are the first to be spared.
  if not frees_all(waits, named, left) { left = members.filter(id => protected.has(id)) + left }

  for id in copy left {
    others = left.filter(other => other != id)
    if frees_all(waits, named, others) { left = others }
  }

  left.sorted()
}

pub fn frees_all(waits: [Wait], named: Map<Int, Stuck>, aborted: [Int]) -> Bool {
  not deadlocked_without(waits, id => aborted.has(id)).any((id, _) => named.has(id))
}
