// A blocking first-in, first-out queue of fixed capacity, for any number of producers and
// consumers.
//
// Make a locked port from `Queue`, provide it around the code that starts the threads, and pass the
// port to this module's functions:
//
//     locked port Tiles = boundedqueue.Queue<Tile>
//
//     with Tiles = boundedqueue.Queue<Tile>.new(1024, blank_tile) { cores.each(4, work) }
//
//     outcome = boundedqueue.push(Tiles, tile, timeout: 1s)       // in a producer
//     Tiles.sign_off()                                            // as each producer ends
//     while boundedqueue.pop(Tiles) is :ok(tile) { place(tile) }  // in a consumer
//
// A push or pop that's given a `slide` finds the queue closed while it's on any other. Without one,
// it belongs to the slide that it finds.
//
// witness.stet has each call's claims about its outcome and the items that it moves, over all its
// steps.

pub module

must not panic

import tasks
import ./condition { Advice, Condition }
import ./line { Place }
import ./pacing { Sight, Waiter }
import ./ring { Ring }

// How many items a queue can hold, which is at least one.
pub type Capacity = ring.Capacity

// How many producers a queue is made for.
pub type ProducerCount = Int where it >= 1

// How a call ended.
// - `done`: it moved all that it was asked to, or the items that it waited for were placed.
// - `closed`: the queue was closed, or was on another slide than the call's. A consumer only sees
//   this while its slide has no items queued.
// - `aborted`: the queue was aborted.
// - `timed_out`: its own timeout ran out first.
// - `canceled`: its task was canceled, or passed a deadline that was set around the call.
pub type Outcome = done | closed | aborted | timed_out | canceled

// The result of `pop`, which is an item or the reason that there's none, as in `Outcome`.
pub type Popped<T> = ok(T) | closed | aborted | timed_out | canceled

// The result of a batch call. Whatever the outcome, exactly the first `count` items were moved.
pub data Moved { count: Size, outcome: Outcome }

// A number of items over a whole slide. Nothing limits that, and this package mustn't panic, so a
// sum of these stops at the largest Int. That takes 292 years at a billion items a second.
pub type Total = Int where it >= 0

// What has become of the items that a queue accepted since it was made or last reopened. The last
// four add up to the first.
pub data Ledger { accepted: Total, queued: Size, in_hand: Total, placed: Total, reclaimed: Total }

// A slide's number. A new queue is on slide 1, and each reopening adds one. That wraps around after
// the largest Int, so that there's no last slide.
pub type Slide = Int

// The state behind a queue's port. The port holds its one lock for the length of each method, so
// methods never wait. The functions below them do that, with the lock released.
pub port type Queue<T: Plain> {
  slide: Slide = 1,  // bench/scans.stet is about 3% slower with this field last.
  ring: Ring<T>,
  steps: u32,  // how many have moved items, so that a watcher can tell the pace. It wraps around.
  closed: Bool,
  aborted: Bool = false,
  in_hand: Total = 0,
  has_room: Condition,
  has_items: Condition,
  producers_left: ProducerCount,  // who have yet to sign off, while the queue is open
  placed: Total = 0,
  reclaimed: Total = 0,
  // The queue is *settled* while nothing is queued or in hand. This is how many items it had placed
  // when that was last so, before any abort. It lets a waiter that runs late see that its moment
  // came.
  settled_at: Total = 0,
  has_settled: Condition,
}
  claim every method {
    @size() <= @capacity() and @capacity() == (old self).capacity()
  }

  claim every method except [close, close_slide, sign_off, sign_off_slide, abort, try_reopen] {
    @closed == old @closed
  }
  claim every method except [sign_off, sign_off_slide, try_reopen] {
    @producers_left == old @producers_left
  }
  claim every method except [try_pop, try_pop_batch, report_placed] { @in_hand == old @in_hand }
  claim every method except [report_placed, try_reopen] { @placed == old @placed }
  claim every method except [try_reclaim] { @reclaimed == old @reclaimed }
  claim every method except [try_reopen] { @slide == old @slide }
  claim every method except [abort] { @aborted == old @aborted }
  claim if @aborted { @closed } else { @reclaimed == 0 }

  // Nobody is left waiting for something that's there, or on a closed queue.
  claim if @has_room.has_waiters { @ring.size == @ring.capacity() and not @closed }
  claim if @has_items.has_waiters { @ring.size == 0 and not @closed }

  // Nor is a waiter ever forgotten.
  claim every method { keeps_or_wakes(old @has_room, @has_room) }
  claim every method { keeps_or_wakes(old @has_items, @has_items) }

  // So the very step that brings room or items, or closes the queue, sends the wake.
  claim every method {
    if (old @has_room).has_waiters and (@size() < @capacity() or @closed) {
      woke_everyone(old @has_room)
    }
  }

  claim every method {
    if (old @has_items).has_waiters and (@size() > 0 or @closed) { woke_everyone(old @has_items) }
  }

  // `settled_at` follows every moment at which the queue is settled, and no other.
  claim @settled_at <= @placed
  claim if @ring.size == 0 and @in_hand == 0 and not @aborted { @settled_at == @placed }
  claim every method {
    @settled_at
      == if @size() == 0 and @in_hand == 0 and not @aborted { @placed } else { old @settled_at }
  }

  // The very step that moves it, reopens or aborts wakes those who wait for placement.
  claim if @has_settled.has_waiters { not @aborted }
  claim every method { keeps_or_wakes(old @has_settled, @has_settled) }
  claim every method {
    if (old @has_settled).has_waiters
        and (@settled_at != old @settled_at or @slide != old @slide or @aborted) {
      woke_everyone(old @has_settled)
    }
  }

// Whether the waiters from before a method are either still noted, or have been woken by it.
spec fn keeps_or_wakes(earlier: Condition, later: Condition) -> Bool {
  later.front == earlier.front
    and later.back == earlier.back
    and (not earlier.has_waiters or later.has_waiters or woke_everyone(earlier))
}

spec fn woke_everyone(sleepers: Condition) -> Bool {
  condition.wake_all_on(sleepers.front) called and condition.wake_all_on(sleepers.back) called
}

// The queued items, oldest first.
internal spec fn Queue.items(self) -> [T] { @ring.items() }

internal spec fn Queue.is_aborted(self) -> Bool { @aborted }

// Whether the queue has been settled, before any abort, since it was in the state `earlier`.
// proved.stet shows that this says so exactly.
internal spec fn Queue.has_settled_since(self, earlier: Queue<T>) -> Bool {
  not earlier.aborted and (@slide != earlier.slide or @settled_at >= earlier.ledger().accepted)
}

// Returns an empty queue. `blank` is any value of the item type. It fills the slots until they're
// first used, and is never given out. The queue closes once `producers` have signed off.
pub fn Queue.new(capacity: Capacity, blank: T, producers: ProducerCount = 1) -> Queue<T>
    uses tasks {
  claim result.capacity() == capacity and result.size() == 0 and not result.is_closed()
  claim result.producers_left == producers and result.ledger().accepted == 0
  claim result.current_slide() == 1

  Queue {
    ring: Ring.new(capacity, blank),
    steps: 0,
    closed: false,
    has_room: Condition.new(),
    has_items: Condition.new(),
    producers_left: producers,
    has_settled: Condition.new(),
  }
}

pub fn Queue.capacity(self) -> Size { @ring.capacity() }

// Returns how many items are queued. Another thread may change that at any moment.
pub fn Queue.size(self) -> Size {
  claim result == @items().size

  @ring.size
}

pub fn Queue.is_closed(self) -> Bool { @closed }

// Returns the slide that the queue is on. Another thread may reopen it at any moment.
pub fn Queue.current_slide(self) -> Slide { @slide }

// Returns five counts from a single moment.
pub fn Queue.ledger(self) -> Ledger {
  Ledger {
    accepted: @in_hand.saturating_add(@size()).saturating_add(@placed).saturating_add(@reclaimed),
    queued: @size(),
    in_hand: @in_hand,
    placed: @placed,
    reclaimed: @reclaimed,
  }
}

// Refuses all further items of this slide, and wakes every producer and consumer. Consumers still
// get the items that are queued. Closing a second time does nothing.
pub fn Queue.close(edit self) uses tasks {
  claim @is_closed() and identical(@items(), (old self).items())
  claim never panics

  @closed = true
  @has_room.wake_waiters()
  @has_items.wake_waiters()
}

// Does what `close` does if the queue is on `slide`. Otherwise it returns false, and changes
// nothing.
pub fn Queue.close_slide(edit self, slide: Slide) -> Bool uses tasks {
  claim result == (slide == old @slide)
  claim if result { @is_closed() } else { identical(self, old self) }
  claim identical(@items(), (old self).items())
  claim never panics

  if slide != @slide { return false }
  @close()
  true
}

// Says that one producer has finished, and closes the queue if it was the last. The queue can't
// tell who is calling, so each has to call this just once for a slide. On a closed queue it does
// nothing.
pub fn Queue.sign_off(edit self) uses tasks {
  claim @closed == (old @closed or old @producers_left == 1)
  claim @closed or @producers_left == old @producers_left - 1
  claim identical(@items(), (old self).items())
  claim never panics

  if @closed { return }
  if @producers_left == 1 { @close() } else { @producers_left -= 1 }
}

// Does what `sign_off` does if the queue is on `slide`. Otherwise it returns false, and changes
// nothing.
pub fn Queue.sign_off_slide(edit self, slide: Slide) -> Bool uses tasks {
  claim result == (slide == old @slide)
  claim if result {
    @closed == (old @closed or old @producers_left == 1)
      and (@closed or @producers_left == old @producers_left - 1)
  } else {
    identical(self, old self)
  }

  claim identical(@items(), (old self).items())
  claim never panics

  if slide != @slide { return false }
  @sign_off()
  true
}

// Says that `count` of the items in hand, which any pop gave out, have been placed. Returns false,
// and changes nothing, if `count` is negative or more than are in hand.
pub fn Queue.report_placed(edit self, count: Int) -> Bool uses tasks {
  claim result == (0 <= count <= old @in_hand)
  claim if result {
    @in_hand == old @in_hand - count and @placed == (old @placed).saturating_add(count)
  } else {
    identical(self, old self)
  }

  claim identical(@items(), (old self).items())
  claim never panics

  if count < 0 or count > @in_hand { return false }
  @in_hand -= count
  @placed = @placed.saturating_add(count)
  if @ring.size == 0 and @in_hand == 0 and not @aborted {
    @settled_at = @placed
    @has_settled.wake_waiters()
  }

  true
}

// Closes the queue, and has every call that could wait give `:aborted` from now on. The queued
// items stay, for `reclaim`. Returns false, and changes nothing, if the queue is already aborted,
// or is complete: closed, with nothing queued or in hand.
pub fn Queue.abort(edit self) -> Bool uses tasks {
  claim result == not (old @aborted or (old @closed and @size() == 0 and @in_hand == 0))
  claim if result { @aborted } else { identical(self, old self) }
  claim identical(@items(), (old self).items())
  claim never panics

  if @aborted or @is_complete() { return false }
  @close()
  @aborted = true
  @has_settled.wake_waiters()
  true
}

// Adds an item, and waits up to `timeout` for room. The item was accepted if the result is `:done`,
// and otherwise it wasn't.
pub fn push<T: Plain>(
  queue: port Queue<T>,
  item: T,
  timeout: Duration = forever,
  slide: Slide? = none,
) -> Outcome uses tasks {
  claim before look(_, side, _, _, _) { side is :producers }

  keep_trying(queue, :producers, slide, timeout, own => queue.try_push(item, own))
}

// Removes the oldest item, and waits up to `timeout` for there to be one.
pub fn pop<T: Plain>(
  queue: port Queue<T>,
  timeout: Duration = forever,
  slide: Slide? = none,
) -> Popped<T> uses tasks {
  claim before look(_, side, _, _, _) { side is :consumers }

  var popped: T? = none
  outcome = keep_trying(queue, :consumers, slide, timeout, own => queue.try_pop(edit popped, own))

  // `try_pop` claims that it gives an item exactly when it's done.
  if popped is some(item) { return :ok(item) }
  if outcome is :closed { return :closed }
  if outcome is :aborted { return :aborted }
  if outcome is :canceled { :canceled } else { :timed_out }
}

// Adds all of `batch` in order, and waits up to `timeout` in total for room. It adds as many items
// as fit each time that it has the lock, so the batch may be larger than the queue, and other
// producers' items may come between its parts.
pub fn push_batch<T: Plain>(
  queue: port Queue<T>,
  batch: [T],
  timeout: Duration = forever,
  slide: Slide? = none,
) -> Moved uses tasks {
  claim result.count <= batch.size
  claim before look(_, side, _, _, _) { side is :producers }

  var count: Size = 0
  outcome =
    keep_trying(queue, :producers, slide, timeout, own => push_rest(queue, batch, edit count, own))
  Moved { count, outcome }
}

// Fills `buffer` with the oldest items, and waits up to `timeout` in total for enough of them. If
// it's cut short, the items in `buffer[..count]` have still left the queue, and are the caller's.
// If it's stopped as it waits, as by a panic in a sibling task, they stay in hand.
pub fn pop_batch<T: Plain>(
  queue: port Queue<T>,
  edit buffer: [T],
  timeout: Duration = forever,
  slide: Slide? = none,
) -> Moved uses tasks {
  claim result.count <= buffer.size
  claim before look(_, side, _, _, _) { side is :consumers }

  var count: Size = 0
  outcome = keep_trying(
    queue,
    :consumers,
    slide,
    timeout,
    own => pop_rest(queue, edit buffer, edit count, :all, own),
  )
  Moved { count, outcome }
}

// Waits up to `timeout` for one item, and then moves all that are queued and fit to the start of
// `buffer`. The outcome is `:done` if it got any, so a consumer can loop until it's something else.
pub fn pop_some<T: Plain>(
  queue: port Queue<T>,
  edit buffer: [T],
  timeout: Duration = forever,
  slide: Slide? = none,
) -> Moved uses tasks {
  require not buffer.is_empty()  // A loop around a call that can't get an item would never end.

  claim result.count <= buffer.size
  claim before look(_, side, _, _, _) { side is :consumers }

  var count: Size = 0
  outcome = keep_trying(
    queue,
    :consumers,
    slide,
    timeout,
    own => pop_rest(queue, edit buffer, edit count, :any, own),
  )
  Moved { count, outcome }
}

// After an abort, moves as many of the oldest items as fit to the start of `buffer`, and returns
// how many that was. They don't count as in hand. Before an abort, it moves none. It never waits.
pub fn reclaim<T: Plain>(queue: port Queue<T>, edit buffer: [T]) -> Size {
  claim result <= buffer.size

  count = queue.try_reclaim(edit buffer)
  min(count, buffer.size)  // This is only for an importer's proof, as in `push_rest`.
}

// Waits up to `timeout` until nothing is queued or in hand. The outcome is `:done` if that was so
// at any moment during the call, before any abort. A close doesn't end this wait, so it's never
// `:closed`.
pub fn wait_for_placement<T: Plain>(queue: port Queue<T>, timeout: Duration = forever) -> Outcome
    uses tasks {
  claim result is not :closed
  claim before check_placement(_, asked) {
    last placement_goal returned some(given) and given == asked
  }

  claim placement_goal.calls.size == 1
  claim before sleep_on(key) { last check_placement returned :sleep(given) and given == key }

  // This comes first, since the moment could come and go while `may_wait` lets other tasks run.
  given_goal = placement_goal(queue)
  if not tasks.may_wait() { return :canceled }
  goal = given_goal else return :aborted

  if timeout > 0s {
    tasks.limit_waits(timeout, () => {
      while check_placement(queue, goal) is :sleep(key) and sleep_on(key) {}
    })

    if tasks.is_canceled() { return :canceled }
  }

  match check_placement(queue, goal) {
    :done => :done
    :aborted => :aborted
    :sleep(_) => :timed_out
  }
}

// Opens the queue for the next slide, with a ledger of zeros. It closes again once `producers` have
// signed off. Returns false, and changes nothing, unless the queue is complete and hasn't been
// aborted. It never waits.
pub fn reopen<T: Plain>(queue: port Queue<T>, producers: ProducerCount = 1) -> Bool {
  // This isn't a method like `abort`, since a port's operation can't have a default.
  queue.try_reopen(producers)
}

// How many items of which slide have to be placed to end a wait for placement.
internal data Goal { slide: Slide, placed: Total }

// What a caller that waits for placement is told.
internal type Placement = done | aborted | sleep(tasks.Notify)

// How one attempt under the lock ended. A blocked caller waits for its turn, and then tries again.
//
// A call's first attempt names the slide that its caller did, if any. Each later one names the
// slide that the first was blocked in. An attempt that names another slide than the queue's is
// `closed`.
internal type Attempt = done | closed | aborted | blocked(Slide)

// How much of its buffer a consumer has to fill before it's done.
internal type Wanted = all | any

internal type Side = producers | consumers

// Attempts what's left of `batch` after its first `count` items, and counts those that get in.
//
// With a real Queue, no `min` here or in `pop_rest` changes a value. But a port may have any
// provider, and an importer's `must not panic` can't use an invariant of the loop around these.
fn push_rest<T: Plain>(
  queue: port Queue<T>,
  batch: [T],
  edit count: Size,
  slide: Slide?,
) -> Attempt {
  claim count <= batch.size

  start = min(count, batch.size)
  (added, attempt) = queue.try_push_batch(batch[start..], slide)
  count = min(start + added, batch.size)
  attempt
}

// Attempts to fill what's left of `buffer` after its first `count` items, and counts those it gets.
fn pop_rest<T: Plain>(
  queue: port Queue<T>,
  edit buffer: [T],
  edit count: Size,
  wanted: Wanted,
  slide: Slide?,
) -> Attempt {
  claim count <= buffer.size

  start = min(count, buffer.size)
  (removed, attempt) = queue.try_pop_batch(edit buffer[start..], wanted, slide)
  count = min(start + removed, buffer.size)
  attempt
}

// Makes attempts until one isn't blocked, the time is up or the task is canceled.
inline fn keep_trying<T: Plain>(
  queue: port Queue<T>,
  side: Side,
  named: Slide?,
  timeout: Duration,
  attempt: nonblocking fn(Slide?) -> Attempt,
) -> Outcome uses tasks {
  // Without this, a task that's never blocked would hog its core, and never see a cancel.
  if not tasks.may_wait() { return :canceled }

  var latest = attempt(named)
  if latest is :blocked(slide) and timeout > 0s {
    latest = retry(queue, side, slide, timeout, attempt) else return :canceled
  }

  match latest {
    :done => :done
    :closed => :closed
    :aborted => :aborted
    :blocked(_) => if tasks.is_canceled() { :canceled } else { :timed_out }
  }
}

// Follows an attempt that was blocked, and returns the last one that it makes, or none if the task
// is canceled. It's inline so that an importer's proof can follow a count through its loop.
inline fn retry<T: Plain>(
  queue: port Queue<T>,
  side: Side,
  slide: Slide,
  timeout: Duration,
  attempt: nonblocking fn(Slide?) -> Attempt,
) -> Attempt? uses tasks {
  var latest: Attempt = :blocked(slide), place = Place.new()
  tasks.limit_waits(timeout, () => {
    while wait_for_turn(queue, side, slide, edit place) {
      invariant latest is :blocked(_)

      latest = attempt(slide)
      if latest is not :blocked(_) { break }
    }
  })

  if latest is not :blocked(_) { return latest }

  // A call whose own time is up gets one more attempt.
  if wait_for_last_turn(queue, side, edit place) { attempt(slide) } else { none }
}

// Follows a wait that was cut short, and returns false if the task is canceled.
fn wait_for_last_turn<T: Plain>(queue: port Queue<T>, side: Side, edit place: Place) -> Bool
    uses tasks {
  while queue.give_up(side, edit place) and tasks.sleep(0s) is :woke {}
  not tasks.is_canceled()
}

// Watches, sleeps or gives way until another attempt is worth making. Returns false if a deadline
// or a cancel comes first.
fn wait_for_turn<T: Plain>(
  queue: port Queue<T>,
  side: Side,
  slide: Slide,
  edit place: Place,
) -> Bool uses tasks {
  // A caller only sleeps on the key that a look just gave it, so Queue's claims cover its sleep.
  claim before sleep_on(key) { last look returned :sleep(given) and given == key }

  // One that has been woken says so, or it could be made to wait out every burst.
  claim before watch(_, _, _, woken, _) { woken == (sleep_on called) }

  // One whose sleep is cut short gives up.
  claim before look(_, _, _, _, _) { not sleep_on returned false }

  // A long batch may go from watch to watch and never sleep, so this lets other tasks run.
  if not tasks.may_wait() { return false }

  // No wake is missed between the last look and the sleep, as long as nothing else waits there.
  var was_woken = false
  loop {
    invariant was_woken == (sleep_on called)

    match watch(queue, side, slide, was_woken, edit place) {
      :sleep(key) => {
        if not sleep_on(key) { return false }
        was_woken = true
      }
      :give_way => if tasks.sleep(0s) is not :woke { return false }
      else => break
    }
  }

  // A deadline may have ended the watch, or a cancel may have come after the wake. An item that was
  // moved then could be lost, since whoever cancels a call may drop its result.
  not tasks.is_canceled()
}

// Looks until the caller is told to do something other than watch. It never waits.
fn watch<T: Plain>(
  queue: port Queue<T>,
  side: Side,
  slide: Slide,
  was_woken: Bool,
  edit place: Place,
) -> Advice uses tasks {
  var waiter = Waiter.new(was_woken)
  loop {
    advice = look(queue, side, slide, edit waiter, edit place)
    if advice is not :watch { return advice }
    waiter.spin()
    if tasks.is_canceled() { waiter.stop_watching() }
  }
}

// Claims name these four, since they can't ask about the calls of a port parameter or std/tasks.
fn look<T: Plain>(
  queue: port Queue<T>,
  side: Side,
  slide: Slide,
  edit waiter: Waiter,
  edit place: Place,
) -> Advice {
  queue.look(side, slide, edit waiter, edit place)
}

fn placement_goal<T: Plain>(queue: port Queue<T>) -> Goal? { queue.placement_goal() }

fn check_placement<T: Plain>(queue: port Queue<T>, goal: Goal) -> Placement {
  queue.check_placement(goal)
}

fn sleep_on(key: tasks.Notify) -> Bool uses tasks { key.wait() is :woke }

// Tells a caller that was blocked in `slide` what to do next.
internal fn Queue.look(
  edit self,
  side: Side,
  slide: Slide,
  edit waiter: Waiter,
  edit place: Place,
) -> Advice uses tasks {
  claim identical(@items(), (old self).items())
  claim if result is :sleep(key) {
    sleepers = @condition_of(side)
    sleepers.has_waiters
      and key == if (old waiter).was_woken { sleepers.front } else { sleepers.back }
  }

  claim if result is not :watch { (result is :sleep(_)) == (@blocks(side) and slide == @slide) }

  // A close or a cancel ends a watch, and a woken caller that can proceed doesn't begin one.
  claim if @closed or slide != @slide { result is :go }
  claim if (old waiter).must_stop { result is not :watch }
  claim if (old waiter).role is :off_duty and not @blocks(side) { result is :go | :give_way }

  // Nor does any caller while another on its side is asleep.
  claim if (old self).condition_of(side).has_waiters and result is :watch {
    (old waiter).is_watching()
  }

  // Giving way is always counted, and a place's type limits that count.
  claim if result is :give_way { place.yields == (old place).yields + 1 }
  claim if result is :watch { place.yields == (old place).yields }

  claim never panics

  match side {
    :producers => @has_room.advise(edit waiter, edit place, @sight_of(@capacity() - @size(), slide))
    :consumers => @has_items.advise(edit waiter, edit place, @sight_of(@size(), slide))
  }
}

// Ends a wait that was cut short. Returns whether the caller should give way and ask again.
internal fn Queue.give_up(edit self, side: Side, edit place: Place) -> Bool uses tasks {
  claim identical(@items(), (old self).items())
  claim never panics

  match side {
    :producers => @has_room.give_up(edit place, @capacity() - @size())
    :consumers => @has_items.give_up(edit place, @size())
  }
}

// Returns the goal of a wait that begins now, or none after an abort.
internal fn Queue.placement_goal(self) -> Goal? {
  if @aborted { none } else { Goal { slide: @slide, placed: @ledger().accepted } }
}

// Says whether the queue has been settled since it gave `goal`. It has if it's been reopened, since
// only a settled queue can be.
internal fn Queue.check_placement(edit self, goal: Goal) -> Placement {
  claim (result is :done) == (@slide != goal.slide or @settled_at >= goal.placed)
  claim (result is :aborted) == (@aborted and result is not :done)
  claim if result is :sleep(key) { @has_settled.has_waiters and key == @has_settled.back }
  claim identical(@items(), (old self).items())
  claim never panics

  if @slide != goal.slide or @settled_at >= goal.placed { return :done }
  if @aborted { :aborted } else { :sleep(@has_settled.add_waiter()) }
}

// Whether a caller on that side has to wait.
internal spec fn Queue.blocks(self, side: Side) -> Bool {
  not @closed and @size() == if side is :producers { @capacity() } else { 0 }
}

spec fn Queue.condition_of(self, side: Side) -> Condition {
  match side {
    :producers => @has_room
    :consumers => @has_items
  }
}

fn Queue.sight_of(self, available: Size, slide: Slide) -> Sight {
  require available <= @capacity()

  Sight { available, capacity: @capacity(), is_closed: @closed or slide != @slide, steps: @steps }
}

internal fn Queue.try_push(edit self, item: T, slide: Slide?) -> Attempt uses tasks {
  spec is_elsewhere = slide is some(own) and own != old @slide

  claim (result is :done) == (not is_elsewhere and not @closed and (old self).size() < @capacity())
  claim (result is :closed) == (is_elsewhere or (@closed and not @aborted))
  claim (result is :aborted) == (@aborted and not is_elsewhere)
  claim if result is :blocked(blocked_in) { blocked_in == @slide }
  claim identical(
    @items(),
    if result is :done { (old self).items() + [item] } else { (old self).items() },
  )
  claim never panics

  if @closed or @is_other(slide) { return @refusal(slide) }
  if not @ring.push(item) { return :blocked(@slide) }
  @steps +%= 1
  @has_items.wake_waiters()
  :done
}

internal fn Queue.try_pop(edit self, edit popped: T?, slide: Slide?) -> Attempt uses tasks {
  spec is_elsewhere = slide is some(own) and own != old @slide

  claim (result is :done) == (not is_elsewhere and not @aborted and (old self).size() > 0)
  claim (result is :done) == (popped is not none)
  claim (result is :closed) == (is_elsewhere or (@closed and not @aborted and popped is none))
  claim (result is :aborted) == (@aborted and not is_elsewhere)
  claim if result is :blocked(blocked_in) { blocked_in == @slide }
  claim identical(
    (old self).items(),
    if popped is some(item) { [item] + @items() } else { @items() },
  )
  claim @in_hand == (old @in_hand).saturating_add(Int(popped is not none))
  claim never panics

  if @aborted or @is_other(slide) {
    popped = none
    return @refusal(slide)
  }

  popped = @ring.pop()
  if popped is none { return @ran_dry() }
  @in_hand = @in_hand.saturating_add(1)
  @steps +%= 1
  @has_room.wake_waiters()
  :done
}

// Adds as much of `batch` as fits, and returns how many items that was.
internal fn Queue.try_push_batch(edit self, batch: [T], slide: Slide?) -> (Size, Attempt)
    uses tasks {
  spec is_elsewhere = slide is some(own) and own != old @slide

  claim result.0
    == if is_elsewhere or @closed { 0 } else { min(batch.size, @capacity() - (old self).size()) }
  claim identical(@items(), (old self).items() + batch[..result.0])
  claim (result.1 is :done) == (not is_elsewhere and not @closed and result.0 == batch.size)
  claim (result.1 is :closed) == (is_elsewhere or (@closed and not @aborted))
  claim (result.1 is :aborted) == (@aborted and not is_elsewhere)
  claim if result.1 is :blocked(blocked_in) { blocked_in == @slide }
  claim never panics

  if @closed or @is_other(slide) { return (0, @refusal(slide)) }
  added = @ring.push_many(batch)
  if added > 0 {
    @steps +%= 1
    @has_items.wake_waiters()
  }

  (added, if added == batch.size { :done } else { :blocked(@slide) })
}

// Fills as much of `buffer` as it can, and returns how many items that was.
internal fn Queue.try_pop_batch(
  edit self,
  edit buffer: [T],
  wanted: Wanted,
  slide: Slide?,
) -> (Size, Attempt) uses tasks {
  spec is_elsewhere = slide is some(own) and own != old @slide
  spec enough = if wanted is :all { buffer.size } else { min(buffer.size, 1) }

  claim result.0 == if is_elsewhere or @aborted { 0 } else { min(buffer.size, (old self).size()) }
  claim identical((old self).items(), buffer[..result.0] + @items())
  claim identical(buffer[result.0..], (old buffer)[result.0..])
  claim (result.1 is :done) == (not is_elsewhere and not @aborted and result.0 >= enough)
  claim (result.1 is :closed)
    == (is_elsewhere or (@closed and not @aborted and result.1 is not :done))
  claim (result.1 is :aborted) == (@aborted and not is_elsewhere)
  claim if result.1 is :blocked(blocked_in) { blocked_in == @slide }
  claim @in_hand == (old @in_hand).saturating_add(result.0)
  claim never panics

  if @aborted or @is_other(slide) { return (0, @refusal(slide)) }
  removed = @ring.pop_many(edit buffer)
  if removed > 0 {
    @in_hand = @in_hand.saturating_add(removed)
    @steps +%= 1
    @has_room.wake_waiters()
  }

  is_enough = removed == buffer.size or (wanted is :any and removed > 0)
  (removed, if is_enough { :done } else { @ran_dry() })
}

internal fn Queue.try_reclaim(edit self, edit buffer: [T]) -> Size {
  claim result == if @aborted { min(buffer.size, (old self).size()) } else { 0 }
  claim identical((old self).items(), buffer[..result] + @items())
  claim identical(buffer[result..], (old buffer)[result..])
  claim @reclaimed == (old @reclaimed).saturating_add(result)
  claim never panics

  if not @aborted { return 0 }
  count = @ring.pop_many(edit buffer)
  @reclaimed = @reclaimed.saturating_add(count)
  count
}

internal fn Queue.try_reopen(edit self, producers: ProducerCount) -> Bool uses tasks {
  claim result == (old @closed and (old self).size() == 0 and old @in_hand == 0 and not @aborted)
  claim @slide == if result { old @slide +% 1 } else { old @slide }
  claim if result {
    not @closed and @producers_left == producers and @ledger().accepted == 0
  } else {
    identical(self, old self)
  }

  claim identical(@items(), (old self).items())
  claim never panics

  if @aborted or not @is_complete() { return false }
  @slide +%= 1
  @closed = false
  @producers_left = producers
  @placed = 0
  @settled_at = 0
  @has_settled.wake_waiters()  // as every step does that can change `check_placement`'s answer
  true
}

fn Queue.is_complete(self) -> Bool { @closed and @size() == 0 and @in_hand == 0 }

// Whether a call names a slide, earlier or later, that the queue isn't on.
fn Queue.is_other(self, slide: Slide?) -> Bool { slide is some(own) and own != @slide }

// Ends an attempt that may move nothing. An abort only ends the slide that the queue is on.
fn Queue.refusal(self, slide: Slide?) -> Attempt {
  if @aborted and not @is_other(slide) { :aborted } else { :closed }
}

// Ends the attempt of a consumer that wants more than the queue had.
fn Queue.ran_dry(self) -> Attempt {
  proved require @size() == 0

  if @closed { :closed } else { :blocked(@slide) }
}
