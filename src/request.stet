// A request for some of several helpers' replies, and the count of those that have granted it.
// Real grants and pretend ones are counted by the same rule.

pub type ProcessId = distinct Int

// Each process numbers its requests from 1, so that a late grant can't count for a newer request.
pub type RequestNumber = Size

pub type Request {
  pub readonly number: RequestNumber,
  pub readonly needed: Size,
  pub readonly asked: Size,
  // The helpers whose grants haven't been counted. The views that investigations freeze share this.
  pub readonly pending: Frozen<Set<ProcessId>>,
}
  claim @needed <= @asked and @pending.size <= @asked

pub fn Request.new(number: RequestNumber, needed: Size, take helpers: Set<ProcessId>) -> Request {
  require needed <= helpers.size
  claim result.number == number and result.shortfall() == needed
  claim result.pending.value == old helpers

  Request { number, needed, asked: helpers.size, pending: Frozen.of(helpers) }
}

// How many more grants it takes. This is negative if more came than were needed.
pub fn Request.shortfall(self) -> Int { @needed - (@asked - @pending.size) }

pub fn Request.is_met(self) -> Bool { @shortfall() <= 0 }

pub fn Request.count_grant(edit self, helper: ProcessId) {
  // A helper counts once, and a process that wasn't asked doesn't count.
  claim @shortfall() == (old self).shortfall() - Int((old @pending).has(helper))
  claim every other: ProcessId {
    @pending.has(other) == (other != helper and (old @pending).has(other))
  }

  claim @number == old @number and @needed == old @needed and @asked == old @asked

  @pending.edit_value(pending => {
    // A copy takes as much room as its original, so give room back each time the set has halved.
    if pending.swap_remove(helper) and pending.size.is_power_of_two() { pending.shrink_to_fit() }
  })
}
