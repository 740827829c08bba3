// A blocking first-in, first-out queue of fixed capacity, for any number of producers and
// consumers.
//
// Make a locked port from `Queue`, provide it around the code that starts the threads, and pass the
// port to this module's functions:
//
//     locked port Tiles = boundedqueue.Queue<Tile>
//
//     with Tiles = boundedqueue.Queue<Tile>.new(1024, blank_tile) { cores.each(4, work) }
//
//     outcome = boundedqueue.push(Tiles, tile, timeout: 1s)       // in a producer
//     Tiles.close()                                               // after the last producer
//     while boundedqueue.pop(Tiles) is :ok(tile) { place(tile) }  // in a consumer

pub module

must only panic explicitly

import tasks
import ./condition { Condition }
import ./ring { Ring }

// How many items a queue can hold, which is at least one.
pub type Capacity = ring.Capacity

// How a call ended.
// - `done`: it moved all that it was asked to.
// - `closed`: the queue was closed. A consumer only sees this once the queue is empty too.
// - `timed_out`: its own timeout ran out first.
// - `canceled`: its task was canceled, or passed a deadline that was set around the call.
pub type Outcome = done | closed | timed_out | canceled

// The result of `pop`, which is an item or the reason that there's none, as in `Outcome`.
pub type Popped<T> = ok(T) | closed | timed_out | canceled

// The state behind a queue's port. The port holds its one lock for the length of each method, so
// methods never wait. The functions below them do that, with the lock released.
pub port type Queue<T: Plain> {
  items: Ring<T>,
  has_room: Condition,
  has_items: Condition,
  closed: Bool,
}

// Returns an empty queue. `blank` is any value of the item type. It fills the slots until they're
// first used, and is never given out.
pub fn Queue.new(capacity: Capacity, blank: T) -> Queue<T> uses tasks {
  Queue {
    items: Ring.new(capacity, blank),
    has_room: Condition.new(),
    has_items: Condition.new(),
    closed: false,
  }
}

pub fn Queue.capacity(self) -> Size { @items.capacity() }

// Returns how many items are queued. Another thread may change that before the caller can act on
// it.
pub fn Queue.size(self) -> Size { @items.size }

pub fn Queue.is_closed(self) -> Bool { @closed }

// Refuses all further items, and wakes everyone who is waiting. Consumers still get the items that
// are queued. Closing a second time does nothing.
pub fn Queue.close(edit self) uses tasks {
  @closed = true
  @has_room.wake_waiters()
  @has_items.wake_waiters()
}

// Adds an item, and waits up to `timeout` for room. The item was accepted if the result is `:done`,
// and otherwise it wasn't.
pub fn push<T: Plain>(queue: port Queue<T>, item: T, timeout: Duration = forever) -> Outcome
    uses tasks {
  keep_trying(timeout, () => queue.try_push(item))
}

// Removes the oldest item, and waits up to `timeout` for there to be one.
pub fn pop<T: Plain>(queue: port Queue<T>, timeout: Duration = forever) -> Popped<T> uses tasks {
  var popped: T? = none
  match keep_trying(timeout, () => queue.try_pop(edit popped)) {
    :done => :ok(popped else panic("a pop that's done has an item"))
    :closed => :closed
    :timed_out => :timed_out
    :canceled => :canceled
  }
}

// How one attempt under the lock ended. A blocked caller sleeps on the key, and then tries again.
internal type Attempt = done | closed | blocked(tasks.Notify)

// Makes attempts until one isn't blocked, the time is up or the task is canceled.
fn keep_trying(timeout: Duration, attempt: nonblocking fn() -> Attempt) -> Outcome {
  // Without this, a task that's never blocked would never see a cancel or let its core's others
  // run.
  if not tasks.may_wait() { return :canceled }

  var latest = attempt()
  if latest is :blocked(key) {
    // `wait_until` makes an attempt before it sleeps, and misses no wake that comes after that.
    _ = key.wait_until(timeout, () => {
      latest = attempt()
      latest is not :blocked(_)
    })
  }

  match latest {
    :done => :done
    :closed => :closed
    :blocked(_) => if tasks.is_canceled() { :canceled } else { :timed_out }
  }
}

internal fn Queue.try_push(edit self, item: T) -> Attempt uses tasks {
  if @closed { return :closed }
  if not @items.push(item) { return :blocked(@has_room.add_waiter()) }
  @has_items.wake_waiters()
  :done
}

internal fn Queue.try_pop(edit self, edit popped: T?) -> Attempt uses tasks {
  popped = @items.pop()
  if popped is none {
    return if @closed { :closed } else { :blocked(@has_items.add_waiter()) }
  }

  @has_room.wake_waiters()
  :done
}
