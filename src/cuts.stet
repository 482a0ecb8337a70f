// The links that are cut, and the messages whose timers they've stopped. Resending those would be
// in vain, and so the network runs out of events exactly when nothing more can get through.
import ./backlog { Backlog }
import ./node { Message }
import ./request { ProcessId }

// A link carries packets both ways.
pub type Link { pub readonly low: ProcessId, pub readonly high: ProcessId }

pub fn Link.new(one: ProcessId, other: ProcessId) -> Link {
  Link { low: min(one, other), high: max(one, other) }
}

// One spell of a link being cut.
pub type Outage { link: Link, receipts_before: Size, pub backlog: Backlog = Backlog() }

pub type Cuts {
  outages: Map<Link, Outage> = Map(),
  receipts: Map<Link, Size> = Map(),  // How many have arrived since each link's first cut.
}

pub fn Cuts.new() -> Cuts { Cuts {} }

pub fn Cuts.has(self, link: Link) -> Bool { @outages.has(link) }

pub fn Cuts.cut(edit self, link: Link) {
  if @has(link) { return }
  @outages[link] = Outage { link, receipts_before: @receipts.get_or_insert(link, 0) }
}

pub fn Cuts.heal(edit self, link: Link) -> Outage? { @outages.swap_remove(link) }

// This is none unless the link is cut.
pub fn Cuts.outage(self, link: Link) -> edit Outage? { @outages.get(link) }

// Returns the messages of an outage that has ended, whose timers now go off. If the link has been
// cut again, each would only be resent, lost and stopped, so they go straight to the new outage.
pub fn Cuts.release(edit self, take ended: Outage) -> Backlog {
  if not @has_had_receipt(ended) and edit @outage(ended.link) is some(current) {
    current.backlog.append(take ended.backlog)
    return Backlog()
  }

  ended.backlog
}

// Whether a receipt has crossed the link since the outage began, which is all that they're counted
// for. It may have ended one message's resending, and only that message's sender can tell.
fn Cuts.has_had_receipt(self, outage: Outage) -> Bool {
  @receipts[outage.link] > outage.receipts_before
}

pub fn Cuts.count_receipt(edit self, message: Message) {
  if edit @receipts.get(Link(message.from, message.to)) is some(count) { count += 1 }
}
