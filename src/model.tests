// What deadlock means, worked out slowly and in one place. This uses nothing of the program's.

// Processes are positions in a list of these. `granted` has the helpers that have sent a grant.
pub data Wait { needed: Int = 0, helpers: List<Int> = [], granted: List<Int> = [] }
pub data Stuck { short: Int, lost: List<Int> }  // The lost helpers are in order.

// Lets everyone who can proceed grant everything, until nothing changes.
pub fn deadlocked(waits: [Wait]) -> Map<Int, Stuck> {
  var can_proceed = List.filled(waits.size, false)
  for _ in waits {
    for id, wait in waits {
      can_proceed[id] = obtainable(wait, can_proceed) >= wait.needed
    }
  }

  var stuck = Map<Int, Stuck>()
  for id, wait in waits {
    if can_proceed[id] { continue }
    lost = wait.helpers.filter(helper => not wait.granted.has(helper) and not can_proceed[helper])
    stuck[id] = Stuck { short: wait.needed - obtainable(wait, can_proceed), lost: lost.sorted() }
  }

  stuck
}

fn obtainable(wait: Wait, can_proceed: [Bool]) -> Int {
  wait.helpers.count(helper => wait.granted.has(helper) or can_proceed[helper])
}

pub fn Wait.is_blocked(self) -> Bool { @helpers.count(helper => @granted.has(helper)) < @needed }

// A process, and all that it waits for, however indirectly.
pub fn reached(waits: [Wait], first: Int) -> Set<Int> {
  var found = Set.of([first])
  for _ in waits {
    for id, wait in waits {
      if found.has(id) and wait.is_blocked() {
        found.extend(wait.helpers.filter(helper => not wait.granted.has(helper)))
      }
    }
  }

  found
}
