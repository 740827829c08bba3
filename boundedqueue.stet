// A blocking first-in, first-out queue of fixed capacity, for any number of producers and
// consumers.
//
// Make a locked port from `Queue`, provide it around the code that starts the threads, and pass the
// port to this module's functions:
//
//     locked port Tiles = boundedqueue.Queue<Tile>
//
//     with Tiles = boundedqueue.Queue<Tile>.new(1024, blank_tile) { cores.each(4, work) }
//
//     outcome = boundedqueue.push(Tiles, tile, timeout: 1s)       // in a producer
//     Tiles.sign_off()                                            // as each producer ends
//     while boundedqueue.pop(Tiles) is :ok(tile) { place(tile) }  // in a consumer
//
// A push or pop that's given a `slide` finds the queue closed while it's on any other. Without one,
// it belongs to the slide that it finds.
//
// This file has the calls that take the port as an argument. The port's own operations, such as
// `ledger`, `close` and `sign_off`, are in its parts:
// - state.stet has `Queue`, the rules that every step keeps, and the methods that only read it.
// - moving.stet has the steps that push and pop.
// - ending.stet has those that close, report, abort, reclaim and reopen.
// - waiting.stet has the life of a blocked call.
//
// witness.stet has each call's claims about its outcome and the items that it moves, over all its
// steps.

pub module

must not panic

part state, moving, ending, waiting

import tasks
import ./condition { Condition }
import ./line { Advice, Line, Waiter }
import ./pacing { Sight }
import ./ring { Ring }

// How many items a queue can hold, which is at least one.
pub type Capacity = ring.Capacity

// How many producers a queue is made for.
pub type ProducerCount = Int where it >= 1

// How a call ended.
// - `done`: it moved all that it was asked to, or the items that it waited for were placed.
// - `closed`: the queue was closed, or was on another slide than the call's. A consumer only sees
//   this while its slide has no items queued.
// - `aborted`: the queue was aborted.
// - `timed_out`: its own timeout ran out first.
// - `canceled`: its task was canceled, or passed a deadline that was set around the call.
pub type Outcome = done | closed | aborted | timed_out | canceled

// The result of `pop`, which is an item or the reason that there's none, as in `Outcome`.
pub type Popped<T> = ok(T) | closed | aborted | timed_out | canceled

// The result of a batch call. Whatever the outcome, exactly the first `count` items were moved.
pub data Moved { count: Size, outcome: Outcome }

// A number of items over a whole slide. Nothing limits that, and this package mustn't panic, so a
// sum of these stops at the largest Int. That takes 292 years at a billion items a second.
pub type Total = Int where it >= 0

// What has become of the items that a queue accepted since it was made or last reopened. The last
// four add up to the first.
pub data Ledger { accepted: Total, queued: Size, in_hand: Total, placed: Total, reclaimed: Total }

// A slide's number. A new queue is on slide 1, and each reopening adds one. That wraps around after
// the largest Int, so that there's no last slide.
pub type Slide = Int

// Adds an item, and waits up to `timeout` for room. The item was accepted if the result is `:done`,
// and otherwise it wasn't.
pub fn push<T: Plain>(
  queue: port Queue<T>,
  item: T,
  timeout: Duration = forever,
  slide: Slide? = none,
) -> Outcome uses tasks {
  claim before look(_, side, _, _) { side is :producers }

  outcome_of(keep_trying(queue, :producers, slide, timeout, own => queue.try_push(item, own)))
}

// Removes the oldest item, and waits up to `timeout` for there to be one.
pub fn pop<T: Plain>(
  queue: port Queue<T>,
  timeout: Duration = forever,
  slide: Slide? = none,
) -> Popped<T> uses tasks {
  claim before look(_, side, _, _) { side is :consumers }

  keep_trying(queue, :consumers, slide, timeout, own => queue.try_pop(own))
}

// Adds all of `batch` in order, and waits up to `timeout` in total for room. It adds as many items
// as fit each time that it has the lock, so the batch may be larger than the queue, and other
// producers' items may come between its parts.
pub fn push_batch<T: Plain>(
  queue: port Queue<T>,
  batch: [T],
  timeout: Duration = forever,
  slide: Slide? = none,
) -> Moved uses tasks {
  claim result.count <= batch.size
  claim before look(_, side, _, _) { side is :producers }

  var count: Size = 0
  ending = keep_trying(queue, :producers, slide, timeout, own => {
    invariant count <= batch.size  // witness.stet's proof needs this.

    push_rest(queue, batch, edit count, own)
  })

  Moved { count, outcome: outcome_of(ending) }
}

// Fills `buffer` with the oldest items, and waits up to `timeout` in total for enough of them. If
// it's cut short, the items in `buffer[..count]` have still left the queue, and are the caller's.
// If it's stopped as it waits, as by a panic in a sibling task, they stay in hand.
pub fn pop_batch<T: Plain>(
  queue: port Queue<T>,
  edit buffer: [T],
  timeout: Duration = forever,
  slide: Slide? = none,
) -> Moved uses tasks {
  claim result.count <= buffer.size
  claim before look(_, side, _, _) { side is :consumers }

  var count: Size = 0
  ending = keep_trying(
    queue,
    :consumers,
    slide,
    timeout,
    own => pop_rest(queue, edit buffer, edit count, :all, own),
  )
  Moved { count, outcome: outcome_of(ending) }
}

// Waits up to `timeout` for one item, and then moves all that are queued and fit to the start of
// `buffer`. The outcome is `:done` if it got any, so a consumer can loop until it's something else.
pub fn pop_some<T: Plain>(
  queue: port Queue<T>,
  edit buffer: [T],
  timeout: Duration = forever,
  slide: Slide? = none,
) -> Moved uses tasks {
  require not buffer.is_empty()  // A loop around a call that can't get an item would never end.

  claim result.count <= buffer.size
  claim before look(_, side, _, _) { side is :consumers }

  var count: Size = 0
  ending = keep_trying(
    queue,
    :consumers,
    slide,
    timeout,
    own => pop_rest(queue, edit buffer, edit count, :any, own),
  )
  Moved { count, outcome: outcome_of(ending) }
}

// After an abort, moves as many of the oldest items as fit to the start of `buffer`, and returns
// how many that was. They don't count as in hand. Before an abort, it moves none. It never waits.
pub fn reclaim<T: Plain>(queue: port Queue<T>, edit buffer: [T]) -> Size {
  claim result <= buffer.size

  count = queue.try_reclaim(edit buffer)
  min(count, buffer.size)  // This is only for an importer's proof, as in `push_rest`.
}

// Waits up to `timeout` until nothing is queued or in hand. The outcome is `:done` if that was so
// at any moment during the call, before any abort. A close doesn't end this wait, so it's never
// `:closed`.
pub fn wait_for_placement<T: Plain>(queue: port Queue<T>, timeout: Duration = forever) -> Outcome
    uses tasks {
  claim result is not :closed
  claim before check_placement(_, asked) {
    last placement_goal returned some(given) and given == asked
  }

  claim placement_goal.calls.size == 1
  claim before sleep_on(key) { last check_placement returned :sleep(given) and given == key }

  // This comes first, since the moment could come and go while `may_wait` lets other tasks run.
  given_goal = placement_goal(queue)
  if not tasks.may_wait() { return :canceled }
  goal = given_goal else return :aborted

  if timeout > 0s {
    tasks.limit_waits(timeout, () => {
      while check_placement(queue, goal) is :sleep(key) and sleep_on(key) {}
    })

    if tasks.is_canceled() { return :canceled }
  }

  match check_placement(queue, goal) {
    :done => :done
    :aborted => :aborted
    :sleep(_) => :timed_out
  }
}

// Opens the queue for the next slide, with a ledger of zeros. It closes again once `producers` have
// signed off. Returns false, and changes nothing, unless the queue is complete and hasn't been
// aborted. It never waits.
pub fn reopen<T: Plain>(queue: port Queue<T>, producers: ProducerCount = 1) -> Bool {
  // This isn't a method like `abort`, since a port's operation can't have a default.
  queue.try_reopen(producers)
}

// Every call but `pop` ends with no item to give.
fn outcome_of(ending: Popped<()>) -> Outcome {
  match ending {
    :ok(_) => :done
    :closed => :closed
    :aborted => :aborted
    :timed_out => :timed_out
    :canceled => :canceled
  }
}

// Attempts what's left of `batch` after its first `count` items, and counts those that get in.
//
// With a real Queue, no `min` here or in `pop_rest` changes a value. But a port may have any
// provider, and an importer's `must not panic` can't use an invariant of the loop around these.
fn push_rest<T: Plain>(
  queue: port Queue<T>,
  batch: [T],
  edit count: Size,
  slide: Slide?,
) -> Attempt<()> {
  claim count <= batch.size

  start = min(count, batch.size)
  (added, attempt) = queue.try_push_batch(batch[start..], slide)
  count = min(start + added, batch.size)
  attempt
}

// Attempts to fill what's left of `buffer` after its first `count` items, and counts those it gets.
fn pop_rest<T: Plain>(
  queue: port Queue<T>,
  edit buffer: [T],
  edit count: Size,
  wanted: Wanted,
  slide: Slide?,
) -> Attempt<()> {
  claim count <= buffer.size

  start = min(count, buffer.size)
  (removed, attempt) = queue.try_pop_batch(edit buffer[start..], wanted, slide)
  count = min(start + removed, buffer.size)
  attempt
}
