// The latest request that a process has granted to each waiter.
//
// Every investigation freezes a copy of this, so it's a tree whose copies share their branches. A
// copy takes no memory, and recording a grant copies only the path to its waiter.
import ./request { ProcessId, RequestNumber }

pub type Grants { root: Tree = :empty }

// The binary digits of a path lead from the root to a waiter's branch, lowest first.
type Tree = empty | branch(Frozen<Branch>)
type Branch { latest: RequestNumber? = none, even: Tree = :empty, odd: Tree = :empty }

pub fn Grants.new() -> Grants {
  claim every waiter: ProcessId { result.get(waiter) is none }

  Grants {}
}

// This is a loop because a node must never panic, and recursion can't be proved not to.
pub fn Grants.get(self, waiter: ProcessId) -> RequestNumber? {
  claim result == @root.get(path_to(waiter))
  claim never panics
  claim terminates

  var tree: read Tree = @root, path = path_to(waiter)
  loop {
    // The rest of the path leads from this subtree to the same entry.
    invariant tree.get(path) == @root.get(path_to(waiter))
    decreases path

    :branch(branch) = tree else return none
    if path == 0 { return branch.latest }
    tree = if path % 2 == 0 { branch.even } else { branch.odd }
    path /= 2
  }
}

pub fn Grants.put(edit self, waiter: ProcessId, number: RequestNumber) {
  claim every other: ProcessId {
    @get(other) == if other == waiter { number } else { (old self).get(other) }
  }

  @root = @root.with_entry(path_to(waiter), number)
}

fn path_to(waiter: ProcessId) -> u64 { u64.wrap(Int(waiter)) }

spec fn Tree.get(self, path: u64) -> RequestNumber? {
  :branch(branch) = self else return none
  if path == 0 { return branch.latest }
  if path % 2 == 0 { branch.even.get(path / 2) } else { branch.odd.get(path / 2) }
}

fn Tree.with_entry(self, path: u64, number: RequestNumber) -> Tree {
  claim every other: u64 {
    result.get(other) == if other == path { number } else { @get(other) }
  }

  var branch = if self is :branch(shared) { copy shared.value } else { Branch {} }
  if path == 0 {
    branch.latest = number
  } else if path % 2 == 0 {
    branch.even = branch.even.with_entry(path / 2, number)
  } else {
    branch.odd = branch.odd.with_entry(path / 2, number)
  }

  :branch(Frozen.of(branch))
}
