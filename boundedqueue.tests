import ./tests/helpers { Numbers, after, queue_of, timed }
import ./tests/meddling { Meddled, Meddler }

test "items leave in the order they entered" with Numbers = queue_of(3) {
  for n in 1..=3 { expect push(Numbers, n) == :done }
  expect Numbers.size() == 3 and Numbers.capacity() == 3
  for n in 1..=3 { expect pop(Numbers) == :ok(n) }
  expect Numbers.size() == 0
}

locked port Optionals = Queue<Int?>

test "an item may be none, or equal to the blank" with Optionals = Queue<Int?>.new(2, blank: 7) {
  expect push(Optionals, none) == :done and push(Optionals, 7) == :done
  Optionals.close()
  expect pop(Optionals) == :ok(none) and pop(Optionals) == :ok(7) and pop(Optionals) == :closed
  expect Optionals.ledger().in_hand == 2
}

test "a producer waits until there's room" with Numbers = queue_of(1) {
  expect push(Numbers, 1) == :done
  (pushed, popped) =
    tasks.all(() => timed(() => push(Numbers, 2)), () => after(5s, () => pop(Numbers)))
  expect pushed == (:done, 5s) and popped == :ok(1)
  expect pop(Numbers) == :ok(2)
}

test "a consumer waits until there's an item" with Numbers = queue_of(1) {
  (popped, _) = tasks.all(() => timed(() => pop(Numbers)), () => after(5s, () => push(Numbers, 7)))
  expect popped == (:ok(7), 5s)
}

test "a call gives up at its timeout, and changes nothing" with Numbers = queue_of(1) {
  timeout = each(-1s, 0s, 1ms, 2h)
  expect timed(() => pop(Numbers, timeout)) == (:timed_out, max(timeout, 0s))
  expect push(Numbers, 1, timeout) == :done
  expect timed(() => push(Numbers, 2, timeout)) == (:timed_out, max(timeout, 0s))
  expect pop(Numbers, timeout) == :ok(1)
  expect Numbers.size() == 0
}

test "a timeout is rounded up to a whole millisecond" with Numbers = queue_of(1) {
  expect timed(() => pop(Numbers, 1us)) == (:timed_out, 1ms)
  expect push(Numbers, 1) == :done
  expect timed(() => push(Numbers, 2, 1.5ms)) == (:timed_out, 2ms)
  expect timed(() => wait_for_placement(Numbers, 1.5ms)) == (:timed_out, 2ms)
}

test "a waiter that gives up doesn't leave another asleep" with Numbers = queue_of(1) {
  (impatient, patient, _) = tasks.all(
    () => pop(Numbers, 1s),
    () => timed(() => pop(Numbers)),
    () => after(2s, () => push(Numbers, 7)),
  )

  expect impatient == :timed_out and patient == (:ok(7), 2s)
}

test "a cancel ends a wait, and isn't taken for a timeout" with Numbers = queue_of(1) {
  expect tasks.cancel_when(() => pop(Numbers, 1h), () => { _ = tasks.sleep(1s) }) == :canceled
  expect push(Numbers, 1) == :done
  expect tasks.within(1s, () => push(Numbers, 2, 1h)) == :cut_short(:canceled)
  expect Numbers.size() == 1
}

test "a call's own timeout isn't taken for a deadline around it" with Numbers = queue_of(1) {
  expect tasks.within(1h, () => pop(Numbers, 1s)) == :whole(:timed_out)
}

test "a canceled task moves nothing, even if it could" with Numbers = queue_of(2) {
  expect push(Numbers, 1) == :done
  expect tasks.limit_waits(1s, () => after(2s, () => push(Numbers, 2))) == :canceled
  expect tasks.limit_waits(1s, () => after(2s, () => pop(Numbers))) == :canceled
  expect Numbers.size() == 1
}

test "a closed queue refuses new items, and gives out the rest" with Numbers = queue_of(3) {
  expect push(Numbers, 1) == :done and push(Numbers, 2) == :done
  expect not Numbers.is_closed()
  for _ in 0..each(1, 2) { Numbers.close() }
  expect Numbers.is_closed()
  expect push(Numbers, 3) == :closed
  expect pop(Numbers) == :ok(1) and pop(Numbers) == :ok(2)
  expect pop(Numbers) == :closed and pop(Numbers, 0s) == :closed
}

test "closing wakes every waiting consumer" with Numbers = queue_of(1) {
  (results, _) = tasks.all(
    () => tasks.map_index(3, _ => timed(() => pop(Numbers))),
    () => after(1s, () => Numbers.close()),
  )

  expect results == [(:closed, 1s), (:closed, 1s), (:closed, 1s)]
}

test "closing wakes every waiting producer, and takes none of their items"
    with Numbers = queue_of(1) {
  expect push(Numbers, 7) == :done
  (results, _) = tasks.all(
    () => tasks.map_index(3, n => timed(() => push(Numbers, n))),
    () => after(1s, () => Numbers.close()),
  )

  expect results == [(:closed, 1s), (:closed, 1s), (:closed, 1s)]
  expect pop(Numbers) == :ok(7) and pop(Numbers) == :closed
}

test "a batch may be larger than the queue" with Numbers = queue_of(each(1, 2, 3, 7)) {
  var buffer = [0; 7]
  (popped, pushed) = tasks.all(
    () => pop_batch(Numbers, edit buffer),
    () => push_batch(Numbers, [1, 2, 3, 4, 5, 6, 7]),
  )

  expect pushed == Moved { count: 7, outcome: :done } and popped == pushed
  expect buffer == [1, 2, 3, 4, 5, 6, 7]
}

type Interruption = timeout | close | cancel

// Runs `call` with the timeout to use, interrupts it after 10 s, and returns the count that it
// gave.
fn count_when_interrupted(interruption: Interruption, call: fn(Duration) -> Moved) -> Size {
  (moved, time) = timed(() => match interruption {
    :timeout => call(10s)
    :close => tasks.all(() => call(forever), () => after(10s, () => Numbers.close())).0
    :cancel => tasks.limit_waits(10s, () => call(forever))
  })

  expect time == 10s
  expect moved.outcome == match interruption {
    :timeout => :timed_out
    :close => :closed
    :cancel => :canceled
  }

  moved.count
}

// In these two tests the batch moves on at 3 s and at 6 s, which mustn't restart its timeout.
test "a push that's cut short says how many items got in" with Numbers = queue_of(2) {
  (count, early) = tasks.all(
    () => count_when_interrupted(
      each(Interruption.all),
      timeout => push_batch(Numbers, [1, 2, 3, 4, 5, 6], timeout),
    ),
    () => List.filled_by(2, _ => after(3s, () => pop(Numbers))),
  )

  expect count == 4
  expect early == [:ok(1), :ok(2)]
  expect pop(Numbers) == :ok(3) and pop(Numbers) == :ok(4) and Numbers.size() == 0
}

test "a pop that's cut short says how many items it got" with Numbers = queue_of(2) {
  var buffer = [0; 4]
  (count, _) = tasks.all(
    () => count_when_interrupted(
      each(Interruption.all),
      timeout => pop_batch(Numbers, edit buffer, timeout),
    ),
    () => for n in 1..=2 { expect after(3s, () => push(Numbers, n)) == :done },
  )

  expect count == 2 and buffer == [1, 2, 0, 0] and Numbers.size() == 0
}

test "pop_some waits for one item, and not for a full buffer" with Numbers = queue_of(8) {
  var buffer = [0; 4]
  (popped, _) = tasks.all(
    () => timed(() => pop_some(Numbers, edit buffer)),
    () => after(1s, () => push_batch(Numbers, [1, 2])),
  )

  expect popped == (Moved { count: 2, outcome: :done }, 1s) and buffer == [1, 2, 0, 0]
  expect count_when_interrupted(
    each(Interruption.all),
    timeout => pop_some(Numbers, edit buffer, timeout),
  ) == 0
}

test "pop_some drains a closed queue before it says that it's closed" with Numbers = queue_of(8) {
  var buffer = [0; 2]
  expect push_batch(Numbers, [1, 2, 3]).outcome == :done
  Numbers.close()
  expect pop_some(Numbers, edit buffer) == Moved { count: 2, outcome: :done } and buffer == [1, 2]
  expect pop_some(Numbers, edit buffer) == Moved { count: 1, outcome: :done } and buffer[0] == 3
  expect pop_some(Numbers, edit buffer) == Moved { count: 0, outcome: :closed }
}

test "one batch wakes as many waiters as it can serve" with Numbers = queue_of(3) {
  (popped, _) = tasks.all(
    () => tasks.map_index(3, _ => pop(Numbers)),
    () => after(1s, () => push_batch(Numbers, [1, 2, 3])),
  )

  for n in 1..=3 { expect popped.has(:ok(n)) }

  var buffer = [0; 3]
  expect push_batch(Numbers, [1, 2, 3]).outcome == :done
  (_, pushed) = tasks.all(
    () => after(1s, () => pop_batch(Numbers, edit buffer)),
    () => tasks.map_index(3, n => push(Numbers, n)),
  )

  expect pushed == [:done, :done, :done]
}

test "an empty batch never waits" with Numbers = queue_of(1) {
  var buffer = List<Int>()
  expect pop_batch(Numbers, edit buffer) == Moved { count: 0, outcome: :done }
  expect push(Numbers, 1) == :done
  expect push_batch(Numbers, []) == Moved { count: 0, outcome: :done }
  Numbers.close()
  expect push_batch(Numbers, []) == Moved { count: 0, outcome: :closed }
  expect pop_batch(Numbers, edit buffer) == Moved { count: 0, outcome: :done }
}

// Leaves callers on one side that were told to watch, and never look again.
fn stall_watchers(side: Side, count: Int) {
  for _ in 0..count {
    var waiter = Waiter.new(), place = Place.new()
    expect Numbers.look(side, 1, edit waiter, edit place) is :watch
  }
}

test "an item wakes a consumer at once, whoever is watching" with Numbers = queue_of(2) {
  stall_watchers(:consumers, each(1..4))
  (popped, _) = tasks.all(
    () => timed(() => pop(Numbers)),
    () => after(1s, () => if each(false, true) {
      push_batch(Numbers, [7]).outcome
    } else {
      push(Numbers, 7)
    }),
  )

  expect popped == (:ok(7), 1s)
}

test "room wakes a producer at once, whoever is watching" with Numbers = queue_of(2) {
  var buffer = [0]
  expect push_batch(Numbers, [1, 2]).outcome == :done
  stall_watchers(:producers, each(1..4))
  (_, pushed) = tasks.all(
    () => after(1s, () => if each(false, true) {
      _ = pop_batch(Numbers, edit buffer)
    } else {
      _ = pop(Numbers)
    }),
    () => timed(() => push(Numbers, 3)),
  )

  expect pushed == (:done, 1s)
}

test "closing wakes a sleeper at once, whoever is watching" with Numbers = queue_of(2) {
  stall_watchers(:consumers, each(1..4))
  (popped, _) = tasks.all(() => timed(() => pop(Numbers)), () => after(1s, () => Numbers.close()))
  expect popped == (:closed, 1s)
}

// At each look, other callers push an item and pop it again. There's never one to be had, but the
// queue never stands still either.
type Traffic {}

Traffic is Meddler {
  fn look(self, side: Side, slide: Slide, edit waiter: Waiter, edit place: Place) -> Advice {
    var popped: Int? = none
    _ = Numbers.try_push(7, none)
    _ = Numbers.try_pop(edit popped, none)
    Numbers.look(side, slide, edit waiter, edit place)
  }
}

test "a watch ends at the first look after a cancel or a timeout" with Numbers = queue_of(2) {
  with Meddler = Traffic {}, Numbers = Meddled { ms_per_look: 1 } {
    expect timed(() => tasks.limit_waits(10ms, () => pop(Numbers))) == (:canceled, 11ms)
    expect timed(() => pop(Numbers, 10ms)) == (:timed_out, 11ms)
  }
}

// Has the next call find the queue empty, and sleep where no wake comes. That's how it goes when an
// item arrives after its sleep has run out, but before its thread runs again.
fn miss_the_next_item() {
  Numbers.try_pop.answer_next(:blocked(1))
  Numbers.look.answer_next(:sleep(tasks.Notify.new()))
}

test "a call whose time is up makes a last attempt" with Numbers = queue_of(1) {
  miss_the_next_item()
  expect push(Numbers, 7) == :done
  expect timed(() => pop(Numbers, 1s)) == (:ok(7), 1s)
}

test "a last attempt takes nothing from the next slide" with Numbers = queue_of(1) {
  miss_the_next_item()
  Numbers.close()
  expect reopen(Numbers) and push(Numbers, 7) == :done
  expect timed(() => pop(Numbers, 1s)) == (:closed, 1s) and Numbers.size() == 1
}

test "a call that's canceled makes no last attempt" with Numbers = queue_of(1) {
  miss_the_next_item()
  expect push(Numbers, 7) == :done
  expect timed(() => tasks.limit_waits(1s, () => pop(Numbers, 1h))) == (:canceled, 1s)
  expect Numbers.size() == 1
}

test "a sleeper that's woken, and canceled before it runs, takes nothing"
    with Numbers = queue_of(1) {
  popped = tasks.cancel_when(() => pop(Numbers), () => { _ = after(1s, () => push(Numbers, 7)) })
  expect popped == :canceled and Numbers.size() == 1
}

// A producer has a burst during any spin.
type Flood {}

Flood is Meddler {
  fn look(self, side: Side, slide: Slide, edit waiter: Waiter, edit place: Place) -> Advice {
    if waiter.is_watching() {
      for _ in 0..200 { _ = Numbers.try_push(7, none) }
    }

    Numbers.look(side, slide, edit waiter, edit place)
  }
}

test "a watcher that passes a deadline takes nothing, unless it's the call's own timeout"
    with Numbers = queue_of(10_000) {
  with Meddler = Flood {}, Numbers = Meddled { ms_per_look: 1 } {
    if each(false, true) {
      expect tasks.within(5ms, () => pop(Numbers)) == :cut_short(:canceled)
    } else {
      expect tasks.within(1h, () => pop(Numbers, 5ms)) == :whole(:ok(7))
    }
  }
}

test "a sleeper that's woken takes its turn even in a burst" with Numbers = queue_of(100) {
  var watcher = Waiter.new(), place = Place.new()
  expect Numbers.look(:consumers, 1, edit watcher, edit place) is :watch
  (looks, popped) = tasks.all(
    () => after(1s, () => {
      for n in 1..=40 { expect push(Numbers, n) == :done }

      // It's waiting out the burst.
      expect Numbers.look(:consumers, 1, edit watcher, edit place) is :watch
      Numbers.look.calls.size
    }),
    () => pop(Numbers),
  )

  expect popped == :ok(1) and Numbers.look.calls.size == looks + 1
}

// An item comes during any spin, as it could from another thread.
type Trickle {}

Trickle is Meddler {
  fn look(self, side: Side, slide: Slide, edit waiter: Waiter, edit place: Place) -> Advice {
    if waiter.is_watching() { _ = Numbers.try_push(7, none) }
    Numbers.look(side, slide, edit waiter, edit place)
  }
}

test "a caller doesn't spin its way past a sleeper on its thread" with Numbers = queue_of(2) {
  (sleeper, latecomer, _) = tasks.all(
    () => timed(() => pop(Numbers)),
    () => with Meddler = Trickle {}, Numbers = Meddled {} {
      timed(() => after(1s, () => pop(Numbers)))
    },
    () => after(2s, () => push(Numbers, 7)),
  )

  expect sleeper.0 == :ok(7) and latecomer.0 == :ok(7) and sleeper.1 <= latecomer.1
}

// The slide ends, and the next one's first item comes, during any spin.
type Changeover {}

Changeover is Meddler {
  fn look(self, side: Side, slide: Slide, edit waiter: Waiter, edit place: Place) -> Advice {
    if waiter.is_watching() {
      Numbers.close()
      expect reopen(Numbers) and Numbers.try_push(7, none) == :done
    }

    Numbers.look(side, slide, edit waiter, edit place)
  }
}

test "a watcher doesn't miss a close that comes and goes between two looks" {
  var queue = queue_of(2)
  queue.slide = each(1, Int.max_value())  // The count of slides may wrap.
  with Numbers = take queue {
    with Meddler = Changeover {}, Numbers = Meddled {} { expect pop(Numbers) == :closed }
    expect pop(Numbers, 0s) == :ok(7)
  }
}
