// How a caller keeps its calls to the slide that it's working on.
import boundedqueue { Moved, Slide, reopen }
import tasks
import ./helpers { Numbers, after, ledger, pop_now, push_now, queue_of, timed, timed_wait }

// A tile's number is that of its slide.
fn scan_two_slides() {
  for slide in 1..=2 {
    while Numbers.current_slide() < slide { _ = tasks.sleep(1ms) }
    expect boundedqueue.push(Numbers, slide, slide: slide) == :done
    expect Numbers.sign_off_slide(slide)
    expect boundedqueue.wait_for_placement(Numbers) == :done
    _ = reopen(Numbers, producers: 2)
  }
}

// Returns the tiles that one slide gives out before it closes.
fn stitch(slide: Slide) -> List<Int> {
  var tiles = List<Int>()
  while boundedqueue.pop(Numbers, slide: slide) is :ok(tile) {
    tiles.push(tile)
    expect Numbers.report_placed(1)
  }

  tiles
}

test "a scanner that's ahead of another puts no tile in the wrong slide"
    with Numbers = queue_of(4, producers: 2) {
  _ = tasks.all(
    () => {
      expect stitch(1) == [1, 1]
      expect after(1s, () => stitch(2)) == [2, 2]
    },
    scan_two_slides,
    () => after(20ms, scan_two_slides),
  )
}

test "a scanner that's early is turned away until its slide comes"
    with Numbers = queue_of(4, producers: 2) {
  expect boundedqueue.push(Numbers, 10, slide: 1) == :done and Numbers.sign_off_slide(1)
  pop_now([10])
  expect Numbers.report_placed(1) and boundedqueue.wait_for_placement(Numbers) == :done
  expect not reopen(Numbers) and Numbers.current_slide() == 1
  expect boundedqueue.push(Numbers, 20, slide: 2) == :closed and not Numbers.sign_off_slide(2)
  expect not Numbers.is_closed() and ledger() == (1, 0, 0, 1, 0)

  expect boundedqueue.push(Numbers, 11, slide: 1) == :done and Numbers.sign_off_slide(1)
  expect Numbers.is_closed()
  pop_now([11])
  expect Numbers.report_placed(1) and ledger() == (2, 0, 0, 2, 0)
  expect reopen(Numbers) and Numbers.current_slide() == 2
  expect boundedqueue.push(Numbers, 20, slide: 2) == :done
}

test "a late sign-off doesn't count toward closing the next slide" with Numbers = queue_of(4) {
  expect Numbers.close_slide(1) and Numbers.is_closed()
  expect Numbers.close_slide(1) and Numbers.sign_off_slide(1)  // It's still on that slide.
  expect reopen(Numbers, producers: 2) and not Numbers.sign_off_slide(1)
  expect Numbers.sign_off_slide(2) and not Numbers.is_closed()
  expect Numbers.sign_off_slide(2) and Numbers.is_closed()
}

// Makes every call that can name a slide, with no timeout, and each batch call with no items too.
fn expect_closed_to(slide: Slide) {
  var buffer = [0; 2]
  refused = Moved { count: 0, outcome: :closed }
  (_, time) = timed(() => {
    expect not Numbers.sign_off_slide(slide) and not Numbers.close_slide(slide)
    expect boundedqueue.push(Numbers, 7, slide: slide) == :closed
    expect boundedqueue.pop(Numbers, slide: slide) == :closed
    expect boundedqueue.pop_some(Numbers, edit buffer, slide: slide) == refused
    for size in [2, 0] {
      expect boundedqueue.push_batch(Numbers, [7, 8][..size], slide: slide) == refused
      expect boundedqueue.pop_batch(Numbers, edit buffer[..size], slide: slide) == refused
    }
  })

  expect time == 0s and buffer == [0, 0]
}

test "the queue is closed to any other slide, even once it's aborted" with Numbers = queue_of(4) {
  expect Numbers.current_slide() == 1
  Numbers.close()
  expect reopen(Numbers) and Numbers.current_slide() == 2
  push_now([9])
  other = each(1, 3, 0, Int.min_value(), Int.max_value())
  expect_closed_to(other)
  expect not Numbers.is_closed() and ledger() == (1, 1, 0, 0, 0)

  expect Numbers.abort()
  expect_closed_to(other)
  expect boundedqueue.push(Numbers, 7, slide: 2) == :aborted
  expect boundedqueue.push(Numbers, 7) == :aborted
}

test "a call for another slide doesn't wait at a queue that's empty or full"
    with Numbers = queue_of(1) {
  expect_closed_to(2)
  push_now([9])
  expect_closed_to(2)
}

test "a call for the queue's own slide waits as any other does" with Numbers = queue_of(1) {
  var buffer = [0; 3]
  (popped, pushed) = tasks.all(
    () => timed(() => boundedqueue.pop_batch(Numbers, edit buffer, slide: 1)),
    () => after(1s, () => boundedqueue.push_batch(Numbers, [1, 2, 3], slide: 1)),
  )

  expect pushed == Moved { count: 3, outcome: :done } and popped == (pushed, 1s)
  expect buffer == [1, 2, 3]
  expect timed(() => boundedqueue.pop(Numbers, 5ms, slide: 1)) == (:timed_out, 5ms)
}

test "a refused close or sign-off doesn't end a wait in the queue's own slide"
    with Numbers = queue_of(2) {
  Numbers.close()
  expect reopen(Numbers)
  (popped, _) = tasks.all(
    () => timed(() => boundedqueue.pop(Numbers, slide: 2)),
    () => {
      expect after(1s, () => not Numbers.close_slide(1) and not Numbers.sign_off_slide(3))
      expect after(1s, () => Numbers.sign_off_slide(2))
    },
  )

  expect popped == (:closed, 2s)
}

test "the rest of a batch doesn't go into the next slide" with Numbers = queue_of(2) {
  batch = [1, 2, 3]
  expect boundedqueue.push_batch(Numbers, batch, 0s, slide: 1)
    == Moved { count: 2, outcome: :timed_out }
  expect Numbers.close_slide(1) and boundedqueue.pop(Numbers, slide: 2) == :closed
  for item in 1..=2 { expect boundedqueue.pop(Numbers, slide: 1) == :ok(item) }
  expect Numbers.report_placed(2) and reopen(Numbers)
  expect boundedqueue.push_batch(Numbers, batch[2..], slide: 1)
    == Moved { count: 0, outcome: :closed }
  expect ledger() == (0, 0, 0, 0, 0)
}

test "an aborted queue stays on its slide, and keeps its items for a reclaim"
    with Numbers = queue_of(2) {
  push_now([5])
  expect Numbers.abort()
  expect boundedqueue.push(Numbers, 6, slide: 2) == :closed and timed_wait(0s) == (:aborted, 0s)
  expect Numbers.sign_off_slide(1) and Numbers.close_slide(1)
  expect not reopen(Numbers) and Numbers.current_slide() == 1

  var buffer = [0; 2]
  expect boundedqueue.reclaim(Numbers, edit buffer[..0]) == 0 and ledger() == (1, 1, 0, 0, 0)
  expect boundedqueue.reclaim(Numbers, edit buffer) == 1 and buffer == [5, 0]
  expect ledger() == (1, 0, 0, 0, 1)
}

test "a canceled call says so whichever slide it names" with Numbers = queue_of(1) {
  slide = each(1, 2)
  expect tasks.limit_waits(1s, () => after(2s, () => boundedqueue.push(Numbers, 7, slide: slide)))
    == :canceled
}
