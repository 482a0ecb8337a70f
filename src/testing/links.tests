// The links that a test has cut. This uses nothing of the program's.

// Each link is kept once, with its ends in the order that it was cut by.
pub type Links { pub readonly pairs: Set<(Int, Int)> = Set() }

pub fn Links.new() -> Links { Links {} }

pub fn Links.has(self, one: Int, other: Int) -> Bool {
  @pairs.has((one, other)) or @pairs.has((other, one))
}

pub fn Links.add(edit self, one: Int, other: Int) {
  if not @has(one, other) { @pairs.add((one, other)) }
}

pub fn Links.remove(edit self, one: Int, other: Int) {
  @pairs.swap_remove((one, other))
  @pairs.swap_remove((other, one))
}
