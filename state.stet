// What a queue holds, the rules that every step keeps, and the methods that only read it.

part of boundedqueue

// The state behind a queue's port. The port holds its one lock for the length of each method, so
// methods never wait.
pub port type Queue<T: Plain> {
  slide: Slide = 1,  // bench/scans.stet is about 3% slower with this field last.
  ring: Ring<T>,
  steps: u32,  // how many have moved items, so that a watcher can tell the pace. It wraps around.
  closed: Bool,
  aborted: Bool = false,
  in_hand: Total = 0,
  producers_line: Line,
  consumers_line: Line,
  producers_left: ProducerCount,  // who have yet to sign off, while the queue is open
  placed: Total = 0,
  reclaimed: Total = 0,
  // How many items the queue had placed when it was last settled, before any abort. It lets a
  // waiter that runs late see that its moment came.
  settled_at: Total = 0,
  has_settled: Condition,
}
  claim every method {
    @size() <= @capacity() and @capacity() == (old self).capacity()
  }

  claim every method except [close, close_slide, sign_off, sign_off_slide, abort, try_reopen] {
    @closed == old @closed
  }
  claim every method except [sign_off, sign_off_slide, try_reopen] {
    @producers_left == old @producers_left
  }
  claim every method except [try_pop, try_pop_batch, report_placed] { @in_hand == old @in_hand }
  claim every method except [report_placed, try_reopen] { @placed == old @placed }
  claim every method except [try_reclaim] { @reclaimed == old @reclaimed }
  claim every method except [try_reopen] { @slide == old @slide }
  claim every method except [abort] { @aborted == old @aborted }
  claim if @aborted { @closed } else { @reclaimed == 0 }

  // Nobody is left waiting for something that's there, or on a closed queue.
  claim if @producers_line.has_waiters() { @ring.size == @ring.capacity() and not @closed }
  claim if @consumers_line.has_waiters() { @ring.size == 0 and not @closed }

  // Nor is a waiter ever forgotten.
  claim every method { @producers_line.keeps_or_wakes(old @producers_line) }
  claim every method { @consumers_line.keeps_or_wakes(old @consumers_line) }

  // So the very step that brings room or items, or closes the queue, sends the wake.
  claim every method {
    if @size() < @capacity() or @closed { (old @producers_line).woke_everyone() }
  }
  claim every method {
    if @size() > 0 or @closed { (old @consumers_line).woke_everyone() }
  }

  // `settled_at` follows every moment at which the queue is settled, and no other.
  claim @settled_at <= @placed
  claim if is_settled(self) and not @aborted { @settled_at == @placed }
  claim every method {
    @settled_at == if is_settled(self) and not @aborted { @placed } else { old @settled_at }
  }

  // The very step that moves it, reopens or aborts wakes those who wait for placement.
  claim if @has_settled.has_waiters { not @aborted }
  claim every method { @has_settled.keeps_or_wakes(old @has_settled) }
  claim every method {
    if @settled_at != old @settled_at or @slide != old @slide or @aborted {
      (old @has_settled).woke_everyone()
    }
  }

// Returns an empty queue. `blank` is any value of the item type. It fills the slots until they're
// first used, and is never given out. The queue closes once `producers` have signed off.
pub fn Queue.new(capacity: Capacity, blank: T, producers: ProducerCount = 1) -> Queue<T>
    uses tasks {
  claim result.capacity() == capacity and result.size() == 0 and not result.is_closed()
  claim result.producers_left == producers and result.ledger().accepted == 0
  claim result.current_slide() == 1

  Queue {
    ring: Ring.new(capacity, blank),
    steps: 0,
    closed: false,
    producers_line: Line.new(),
    consumers_line: Line.new(),
    producers_left: producers,
    has_settled: Condition.new(),
  }
}

pub fn Queue.capacity(self) -> Size { @ring.capacity() }

// Returns how many items are queued. Another thread may change that at any moment.
pub fn Queue.size(self) -> Size {
  claim result == @items().size

  @ring.size
}

pub fn Queue.is_closed(self) -> Bool { @closed }

// Returns the slide that the queue is on. Another thread may reopen it at any moment.
pub fn Queue.current_slide(self) -> Slide { @slide }

// Returns five counts from a single moment.
pub fn Queue.ledger(self) -> Ledger {
  claim (result.queued == 0 and result.in_hand == 0) == is_settled(self)

  Ledger {
    accepted: @in_hand.saturating_add(@size()).saturating_add(@placed).saturating_add(@reclaimed),
    queued: @size(),
    in_hand: @in_hand,
    placed: @placed,
    reclaimed: @reclaimed,
  }
}

// Three ideas are each defined twice, so that one slip can't change both a step and its claims. The
// code calls these methods, and claims call the spec functions of the same names below.
//
// A report has to ask before it changes the counts, since no method can be called partway through.
fn Queue.is_settled(self, after_placing: Int = 0) -> Bool {
  @ring.size == 0 and @in_hand == after_placing
}

fn Queue.is_complete(self) -> Bool { @closed and @is_settled() }

fn Queue.is_elsewhere(self, slide: Slide?) -> Bool { slide is some(own) and own != @slide }

// A queue is *settled* while nothing is queued or in hand.
internal spec fn is_settled<T: Plain>(queue: Queue<T>) -> Bool {
  queue.items().is_empty() and queue.in_hand == 0
}

// It's *complete* if it's closed too.
internal spec fn is_complete<T: Plain>(queue: Queue<T>) -> Bool {
  queue.closed and is_settled(queue)
}

// It's *elsewhere* to a call that names a slide, earlier or later, that it isn't on.
internal spec fn is_elsewhere<T: Plain>(queue: Queue<T>, slide: Slide?) -> Bool {
  slide is not none and slide != queue.slide
}

// The queued items, oldest first.
internal spec fn Queue.items(self) -> [T] { @ring.items() }

internal spec fn Queue.is_aborted(self) -> Bool { @aborted }

// Whether the queue has been settled, before any abort, since it was in the state `earlier`.
// proved.stet shows that this says so exactly.
internal spec fn Queue.has_settled_since(self, earlier: Queue<T>) -> Bool {
  not earlier.aborted
    and (is_elsewhere(self, earlier.slide) or @settled_at >= earlier.ledger().accepted)
}

// Whether a caller on that side has to wait.
internal spec fn Queue.blocks(self, side: Side) -> Bool {
  not @closed and @size() == if side is :producers { @capacity() } else { 0 }
}

spec fn Queue.line_of(self, side: Side) -> Line {
  match side {
    :producers => @producers_line
    :consumers => @consumers_line
  }
}
