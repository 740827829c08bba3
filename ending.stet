// The steps that end a slide, and the one that begins the next. Each runs under the lock.

part of boundedqueue

// Refuses all further items of this slide, and wakes every producer and consumer. Consumers still
// get the items that are queued. Closing a second time does nothing.
pub fn Queue.close(edit self) uses tasks {
  claim @is_closed() and identical(@items(), (old self).items())
  claim never panics

  @closed = true
  @producers_line.wake_sleepers()
  @consumers_line.wake_sleepers()
}

// Does what `close` does if the queue is on `slide`. Otherwise it returns false, and changes
// nothing.
pub fn Queue.close_slide(edit self, slide: Slide) -> Bool uses tasks {
  claim result == not is_elsewhere(self, slide)
  claim if result { @is_closed() } else { identical(self, old self) }
  claim identical(@items(), (old self).items())
  claim never panics

  if @is_elsewhere(slide) { return false }
  @close()
  true
}

// Says that one producer has finished, and closes the queue if it was the last. The queue can't
// tell who is calling, so each has to call this just once for a slide. On a closed queue it does
// nothing.
pub fn Queue.sign_off(edit self) uses tasks {
  claim @closed == (old @closed or old @producers_left == 1)
  claim @closed or @producers_left == old @producers_left - 1
  claim identical(@items(), (old self).items())
  claim never panics

  if @closed { return }
  if @producers_left == 1 { @close() } else { @producers_left -= 1 }
}

// Does what `sign_off` does if the queue is on `slide`. Otherwise it returns false, and changes
// nothing.
pub fn Queue.sign_off_slide(edit self, slide: Slide) -> Bool uses tasks {
  claim result == not is_elsewhere(self, slide)
  claim if result {
    @closed == (old @closed or old @producers_left == 1)
      and (@closed or @producers_left == old @producers_left - 1)
  } else {
    identical(self, old self)
  }

  claim identical(@items(), (old self).items())
  claim never panics

  if @is_elsewhere(slide) { return false }
  @sign_off()
  true
}

// Says that `count` of the items in hand, which any pop gave out, have been placed. Returns false,
// and changes nothing, if `count` is negative or more than are in hand.
pub fn Queue.report_placed(edit self, count: Int) -> Bool uses tasks {
  claim result == (0 <= count <= old @in_hand)
  claim if result {
    @in_hand == old @in_hand - count and @placed == (old @placed).saturating_add(count)
  } else {
    identical(self, old self)
  }

  claim identical(@items(), (old self).items())
  claim never panics

  if count < 0 or count > @in_hand { return false }
  settles = @is_settled(after_placing: count) and not @aborted
  @in_hand -= count
  @placed = @placed.saturating_add(count)
  if settles {
    @settled_at = @placed
    @has_settled.wake_waiters()
  }

  true
}

// How many items of which slide have to be placed to end a wait for placement.
internal data Goal { slide: Slide, placed: Total }

// What a caller that waits for placement is told.
internal type Placement = done | aborted | sleep(tasks.Notify)

// Returns the goal of a wait that begins now, or none after an abort.
internal fn Queue.placement_goal(self) -> Goal? {
  if @aborted { none } else { Goal { slide: @slide, placed: @ledger().accepted } }
}

// Says whether the queue has been settled since it gave `goal`. It has if it's been reopened, since
// only a settled queue can be.
internal fn Queue.check_placement(edit self, goal: Goal) -> Placement {
  claim (result is :done) == (is_elsewhere(self, goal.slide) or @settled_at >= goal.placed)
  claim (result is :aborted) == (@aborted and result is not :done)
  claim if result is :sleep(key) { @has_settled.has_waiters and key == @has_settled.key }
  claim identical(@items(), (old self).items())
  claim never panics

  if @is_elsewhere(goal.slide) or @settled_at >= goal.placed { return :done }
  if @aborted { :aborted } else { :sleep(@has_settled.add_waiter()) }
}

// Closes the queue, and has every call that could wait give `:aborted` from now on. The queued
// items stay, for `reclaim`. Returns false, and changes nothing, if the queue is already aborted,
// or is complete: closed, with nothing queued or in hand.
pub fn Queue.abort(edit self) -> Bool uses tasks {
  claim result == not (old @aborted or is_complete(old self))
  claim if result { @aborted } else { identical(self, old self) }
  claim identical(@items(), (old self).items())
  claim never panics

  if @aborted or @is_complete() { return false }
  @close()
  @aborted = true
  @has_settled.wake_waiters()
  true
}

internal fn Queue.try_reclaim(edit self, edit buffer: [T]) -> Size {
  claim result == if @aborted { min(buffer.size, (old self).size()) } else { 0 }
  claim identical((old self).items(), buffer[..result] + @items())
  claim identical(buffer[result..], (old buffer)[result..])
  claim @reclaimed == (old @reclaimed).saturating_add(result)
  claim never panics

  if not @aborted { return 0 }
  count = @ring.pop_many(edit buffer)
  @reclaimed = @reclaimed.saturating_add(count)
  count
}

internal fn Queue.try_reopen(edit self, producers: ProducerCount) -> Bool uses tasks {
  claim result == (is_complete(old self) and not @aborted)
  claim @slide == if result { old @slide +% 1 } else { old @slide }
  claim if result {
    not @closed and @producers_left == producers and @ledger().accepted == 0
  } else {
    identical(self, old self)
  }

  claim identical(@items(), (old self).items())
  claim never panics

  if @aborted or not @is_complete() { return false }
  @slide +%= 1
  @closed = false
  @producers_left = producers
  @placed = 0
  @settled_at = 0
  @has_settled.wake_waiters()  // as every step does that can change `check_placement`'s answer
  true
}
