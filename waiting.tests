// How a blocked call watches, sleeps and makes its last attempt. These tests reach inside the
// queue.
import ./tests/helpers { Numbers, after, queue_of, timed }
import ./tests/meddling { Meddled, Meddler }

// Leaves callers on one side that were told to watch, and never look again.
fn stall_watchers(side: Side, count: Int) {
  for _ in 0..count {
    var waiter = Waiter.new()
    expect Numbers.advise(side, 1, edit waiter) is :watch
  }
}

test "an item wakes a consumer at once, whoever is watching" with Numbers = queue_of(2) {
  stall_watchers(:consumers, each(1..4))
  (popped, _) = tasks.all(
    () => timed(() => pop(Numbers)),
    () => after(1s, () => if each(false, true) {
      push_batch(Numbers, [7]).outcome
    } else {
      push(Numbers, 7)
    }),
  )

  expect popped == (:ok(7), 1s)
}

test "room wakes a producer at once, whoever is watching" with Numbers = queue_of(2) {
  var buffer = [0]
  expect push_batch(Numbers, [1, 2]).outcome == :done
  stall_watchers(:producers, each(1..4))
  (_, pushed) = tasks.all(
    () => after(1s, () => if each(false, true) {
      _ = pop_batch(Numbers, edit buffer)
    } else {
      _ = pop(Numbers)
    }),
    () => timed(() => push(Numbers, 3)),
  )

  expect pushed == (:done, 1s)
}

test "closing wakes a sleeper at once, whoever is watching" with Numbers = queue_of(2) {
  stall_watchers(:consumers, each(1..4))
  (popped, _) = tasks.all(() => timed(() => pop(Numbers)), () => after(1s, () => Numbers.close()))
  expect popped == (:closed, 1s)
}

// At each look, other callers push an item and pop it again. There's never one to be had, but the
// queue never stands still either.
type Traffic {}

Traffic is Meddler {
  fn advise(self, side: Side, slide: Slide, edit waiter: Waiter) -> Advice {
    _ = Numbers.try_push(7, none)
    _ = Numbers.try_pop(none)
    Numbers.advise(side, slide, edit waiter)
  }
}

test "a watch ends at the first look after a cancel or a timeout" with Numbers = queue_of(2) {
  with Meddler = Traffic {}, Numbers = Meddled { ms_per_look: 1 } {
    expect timed(() => tasks.limit_waits(10ms, () => pop(Numbers))) == (:canceled, 11ms)
    expect timed(() => pop(Numbers, 10ms)) == (:timed_out, 11ms)
  }
}

// Has the next call find the queue empty, and sleep where no wake comes. That's how it goes when an
// item arrives after its sleep has run out, but before its thread runs again.
fn miss_the_next_item() {
  Numbers.try_pop.answer_next(:blocked(1))
  Numbers.advise.answer_next(:sleep(tasks.Notify.new()))
}

test "a call whose time is up makes a last attempt" with Numbers = queue_of(1) {
  miss_the_next_item()
  expect push(Numbers, 7) == :done
  expect timed(() => pop(Numbers, 1s)) == (:ok(7), 1s)
}

test "a last attempt takes nothing from the next slide" with Numbers = queue_of(1) {
  miss_the_next_item()
  Numbers.close()
  expect reopen(Numbers) and push(Numbers, 7) == :done
  expect timed(() => pop(Numbers, 1s)) == (:closed, 1s) and Numbers.size() == 1
}

test "a call that's canceled makes no last attempt" with Numbers = queue_of(1) {
  miss_the_next_item()
  expect push(Numbers, 7) == :done
  expect timed(() => tasks.limit_waits(1s, () => pop(Numbers, 1h))) == (:canceled, 1s)
  expect Numbers.size() == 1
}

test "a sleeper that's woken, and canceled before it runs, takes nothing"
    with Numbers = queue_of(1) {
  popped = tasks.cancel_when(() => pop(Numbers), () => { _ = after(1s, () => push(Numbers, 7)) })
  expect popped == :canceled and Numbers.size() == 1
}

// A producer has a burst during any spin.
type Flood {}

Flood is Meddler {
  fn advise(self, side: Side, slide: Slide, edit waiter: Waiter) -> Advice {
    if waiter.watch.is_on() {
      for _ in 0..200 { _ = Numbers.try_push(7, none) }
    }

    Numbers.advise(side, slide, edit waiter)
  }
}

test "a watcher that passes a deadline takes nothing, unless it's the call's own timeout"
    with Numbers = queue_of(10_000) {
  with Meddler = Flood {}, Numbers = Meddled { ms_per_look: 1 } {
    if each(false, true) {
      expect tasks.within(5ms, () => pop(Numbers)) == :cut_short(:canceled)
    } else {
      expect tasks.within(1h, () => pop(Numbers, 5ms)) == :whole(:ok(7))
    }
  }
}

test "a sleeper that's woken takes its turn even in a burst" with Numbers = queue_of(100) {
  var watcher = Waiter.new()
  expect Numbers.advise(:consumers, 1, edit watcher) is :watch
  (looks, popped) = tasks.all(
    () => after(1s, () => {
      for n in 1..=40 { expect push(Numbers, n) == :done }

      // It's waiting out the burst.
      expect Numbers.advise(:consumers, 1, edit watcher) is :watch
      Numbers.advise.calls.size
    }),
    () => pop(Numbers),
  )

  expect popped == :ok(1) and Numbers.advise.calls.size == looks + 1
}

// An item comes during any spin, as it could from another thread.
type Trickle {}

Trickle is Meddler {
  fn advise(self, side: Side, slide: Slide, edit waiter: Waiter) -> Advice {
    if waiter.watch.is_on() { _ = Numbers.try_push(7, none) }
    Numbers.advise(side, slide, edit waiter)
  }
}

test "a caller doesn't spin its way past a sleeper on its thread" with Numbers = queue_of(2) {
  (sleeper, latecomer, _) = tasks.all(
    () => timed(() => pop(Numbers)),
    () => with Meddler = Trickle {}, Numbers = Meddled {} {
      timed(() => after(1s, () => pop(Numbers)))
    },
    () => after(2s, () => push(Numbers, 7)),
  )

  expect sleeper.0 == :ok(7) and latecomer.0 == :ok(7) and sleeper.1 <= latecomer.1
}

// The slide ends, and the next one's first item comes, during any spin.
type Changeover {}

Changeover is Meddler {
  fn advise(self, side: Side, slide: Slide, edit waiter: Waiter) -> Advice {
    if waiter.watch.is_on() {
      Numbers.close()
      expect reopen(Numbers) and Numbers.try_push(7, none) is :done(_)
    }

    Numbers.advise(side, slide, edit waiter)
  }
}

test "a watcher doesn't miss a close that comes and goes between two looks" {
  var queue = queue_of(2)
  queue.slide = each(1, Int.max_value())  // The count of slides may wrap.
  with Numbers = take queue {
    with Meddler = Changeover {}, Numbers = Meddled {} { expect pop(Numbers) == :closed }
    expect pop(Numbers, 0s) == :ok(7)
  }
}
