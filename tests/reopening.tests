// How one queue goes from slide to slide.
import boundedqueue { Moved, reopen }
import tasks
import ./helpers { Numbers, after, ledger, pop_now, push_now, queue_of, reclaim, timed, timed_wait }

fn place_now(items: [Int]) {
  for item in items {
    push_now([item])
    pop_now([item])
    expect Numbers.report_placed(1)
  }
}

test "a reopened queue is like a new one" with Numbers = queue_of(4) {
  push_now([1, 2, 3])
  Numbers.sign_off()
  pop_now([1, 2, 3])
  expect Numbers.report_placed(3) and ledger() == (3, 0, 0, 3, 0)
  expect boundedqueue.pop(Numbers) == :closed
  expect reopen(Numbers)
  expect not Numbers.is_closed() and Numbers.capacity() == 4 and ledger() == (0, 0, 0, 0, 0)
  push_now([4])
  pop_now([4])
  expect ledger() == (1, 0, 1, 0, 0)
}

test "only a complete queue can be reopened" with Numbers = queue_of(4) {
  expect not reopen(Numbers)
  push_now([1])
  Numbers.close()
  expect not reopen(Numbers)
  pop_now([1])
  expect not reopen(Numbers) and ledger() == (1, 0, 1, 0, 0)
  expect boundedqueue.push(Numbers, 2) == :closed
  expect Numbers.report_placed(1) and reopen(Numbers)
  expect not reopen(Numbers)
}

test "each slide has its own number of producers" with Numbers = queue_of(4, producers: 5) {
  Numbers.sign_off()
  Numbers.close()
  expect reopen(Numbers, producers: 2) and not reopen(Numbers, producers: 7)
  Numbers.sign_off()
  expect not Numbers.is_closed()
  Numbers.sign_off()
  expect Numbers.is_closed() and reopen(Numbers)
  Numbers.sign_off()
  expect Numbers.is_closed()
}

test "an aborted queue can't be reopened, even once it's empty" with Numbers = queue_of(4) {
  push_now([1])
  expect Numbers.abort() and reclaim() == (1, [1, 0, 0])
  expect not reopen(Numbers) and ledger() == (1, 0, 0, 0, 1)
  expect boundedqueue.push(Numbers, 2) == :aborted
}

test "the last slide's placements don't end a wait in the next" with Numbers = queue_of(2) {
  place_now([1, 2, 3, 4, 5])
  Numbers.close()
  expect reopen(Numbers) and timed_wait(0s) == (:done, 0s)
  expect boundedqueue.push_batch(Numbers, [6, 7, 8], 0s) == Moved { count: 2, outcome: :timed_out }
  expect timed_wait(50ms) == (:timed_out, 50ms)
  (waited, _) = tasks.all(
    () => timed_wait(),
    () => after(1s, () => {
      pop_now([6, 7])
      expect not Numbers.report_placed(3) and Numbers.report_placed(2)
    }),
  )

  expect waited == (:done, 1s) and ledger() == (2, 0, 0, 2, 0)
}

test "a canceled task can reopen, and the next slide can be aborted" with Numbers = queue_of(4) {
  place_now([1, 2, 3])
  Numbers.close()
  tasks.cancel_when(
    () => { expect tasks.sleep(1h) == :canceled and reopen(Numbers) },
    () => { _ = tasks.sleep(1s) },
  )

  push_now([8, 9])
  expect Numbers.abort() and reclaim() == (2, [8, 9, 0]) and ledger() == (2, 0, 0, 0, 2)
}

test "one queue takes 10,000 slides" with Numbers = queue_of(3) {
  for slide in 0..10_000 {
    items = [2 * slide, 2 * slide + 1]
    push_now(items)
    Numbers.sign_off()
    pop_now(items)
    expect Numbers.report_placed(2) and ledger() == (2, 0, 0, 2, 0)
    expect reopen(Numbers)
  }
}

// What the next slide has come to, by the time that a call from the last one runs again.
type NextSlide = empty | full | settled | closed | aborted | reopened

fn begin_slide(state: NextSlide) {
  expect reopen(Numbers)
  match state {
    :empty => {}
    :full => push_now(List.filled(Numbers.capacity(), 9))
    :settled => place_now([9])
    :closed => {
      push_now([9])
      Numbers.close()
    }
    :aborted => expect Numbers.abort()
    :reopened => {
      Numbers.close()
      expect reopen(Numbers)
    }
  }
}

test "a wait for placement that runs after a reopening hasn't missed its moment"
    with Numbers = queue_of(2) {
  push_now([1, 2])
  (waited, _) = tasks.all(
    () => timed_wait(1h),
    () => after(1s, () => {
      Numbers.sign_off()
      pop_now([1, 2])
      expect Numbers.report_placed(2)
      begin_slide(each(NextSlide.all))
    }),
  )

  expect waited == (:done, 1s)
}

// Makes a call that has to wait. After a second, the slide ends and the next begins before the call
// can run again. It has to end then, and leave the next slide alone.
fn across_reopening<R: Owned>(call: fn(Duration) -> R) -> R {
  ((result, time), counts) = tasks.all(
    () => timed(() => call(1h)),
    () => after(1s, () => {
      Numbers.sign_off()
      while Numbers.size() > 0 { expect boundedqueue.pop(Numbers, 0s) is :ok(_) }
      expect Numbers.report_placed(Numbers.ledger().in_hand)
      begin_slide(each(NextSlide.all))
      ledger()
    }),
  )

  expect time == 1s and ledger() == counts
  result
}

test "a push that runs after a reopening says that its slide closed" with Numbers = queue_of(2) {
  push_now([1])
  if each(false, true) {
    expect across_reopening(timeout => boundedqueue.push_batch(Numbers, [2, 3, 4], timeout))
      == Moved { count: 1, outcome: :closed }
  } else {
    push_now([2])
    expect across_reopening(timeout => boundedqueue.push(Numbers, 3, timeout)) == :closed
  }
}

test "a pop that runs after a reopening says that its slide closed" with Numbers = queue_of(2) {
  var buffer = [0; 3]
  match each(0..3) {
    0 => expect across_reopening(timeout => boundedqueue.pop(Numbers, timeout)) == :closed
    1 => {
      expect across_reopening(timeout => boundedqueue.pop_some(Numbers, edit buffer, timeout))
        == Moved { count: 0, outcome: :closed }
      expect buffer == [0, 0, 0]
    }
    else => {
      push_now([1])
      expect across_reopening(timeout => boundedqueue.pop_batch(Numbers, edit buffer, timeout))
        == Moved { count: 1, outcome: :closed }
      expect buffer == [1, 0, 0]
    }
  }
}
