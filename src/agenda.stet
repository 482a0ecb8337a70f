// The simulated clock, and what's due to happen by it. Items come out in order of time, and those
// that tie in the order that they were added.

pub type Ticks = Int where it >= 0
pub type Time = i128  // This is wide enough to add up any script's Ticks.

type Entry<T> { at: Time, order: Size, item: T }

fn is_earlier<T>(one: Entry<T>, other: Entry<T>) -> Bool {
  if one.at == other.at { one.order < other.order } else { one.at < other.at }
}

// The heap alone would do, but much of a run's time would go there. So items that are sure to be in
// order already wait in two plain queues.
pub type Agenda<T> {
  pub readonly now: Time = 0,
  heap: Heap<Entry<T>> = Heap(),
  in_order: Deque<Entry<T>> = Deque(),
  at_once: Deque<T> = Deque(),  // These were due when they were added, so they end this tick.
  added_count: Size = 0,
}

pub fn Agenda.new() -> Agenda<T> { Agenda {} }

pub inline fn Agenda.add(edit self, at: Time, take item: T) {
  require at >= @now

  if at == @now {
    @at_once.push_back(item)
  } else {
    @added_count += 1
    @heap.push(Entry { at, order: @added_count, item }, is_earlier)
  }
}

// A quicker `add`, for items that fall due in the order that they're added.
pub inline fn Agenda.add_in_order(edit self, at: Time, take item: T) {
  require at > @now, not (@in_order.last() is some(last) and last.at > at)

  @added_count += 1
  @in_order.push_back(Entry { at, order: @added_count, item })
}

// Moves the clock to the next item and returns it. If the deadline comes first, the clock stops
// there.
pub fn Agenda.advance(edit self, deadline: Time? = none) -> T? {
  is_in_order_first =
    @in_order.first() is some(one) and not (@heap.peek() is some(other) and is_earlier(other, one))
  due = if is_in_order_first { @in_order.first()?.at } else { @heap.peek()?.at }
  if not @at_once.is_empty() and due != @now { return @at_once.pop_front() }
  if deadline is some(limit) and not (due is some(time) and time <= limit) {
    @now = limit
    return none
  }

  next = try if is_in_order_first { @in_order.pop_front() } else { @heap.pop(is_earlier) }
  @now = next.at
  next.item
}
