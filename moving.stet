// The steps that push and pop. Each is one *attempt*, which runs under the lock and moves all that
// it can.

part of boundedqueue

// How one attempt under the lock ended. `done` holds the item of a `pop`, and nothing for the other
// calls. A blocked caller waits for its turn, and then tries again.
//
// A call's first attempt names the slide that its caller did, if any. Each later one names the
// slide that the first was blocked in. An attempt that names another slide than the queue's is
// `closed`.
internal type Attempt<R> = done(R) | closed | aborted | blocked(Slide)

// How much of its buffer a consumer has to fill before it's done.
internal type Wanted = all | any

internal fn Queue.try_push(edit self, item: T, slide: Slide?) -> Attempt<()> uses tasks {
  claim (result is :done(_))
    == (not is_elsewhere(self, slide) and not @closed and (old self).size() < @capacity())
  claim (result is :closed) == (is_elsewhere(self, slide) or (@closed and not @aborted))
  claim (result is :aborted) == (@aborted and not is_elsewhere(self, slide))
  claim if result is :blocked(blocked_in) { blocked_in == @slide }
  claim identical(
    @items(),
    if result is :done(_) { (old self).items() + [item] } else { (old self).items() },
  )
  claim never panics

  if @closed or @is_elsewhere(slide) { return @refusal(slide) }
  if not @ring.push(item) { return :blocked(@slide) }
  @steps +%= 1
  @consumers_line.wake_sleepers()
  :done(())
}

internal fn Queue.try_pop(edit self, slide: Slide?) -> Attempt<T> uses tasks {
  claim (result is :done(_))
    == (not is_elsewhere(self, slide) and not @aborted and (old self).size() > 0)
  claim (result is :closed)
    == (is_elsewhere(self, slide) or (@closed and not @aborted and result is not :done(_)))
  claim (result is :aborted) == (@aborted and not is_elsewhere(self, slide))
  claim if result is :blocked(blocked_in) { blocked_in == @slide }
  claim identical(
    (old self).items(),
    if result is :done(item) { [item] + @items() } else { @items() },
  )
  claim @in_hand == (old @in_hand).saturating_add(Int(result is :done(_)))
  claim never panics

  if @aborted or @is_elsewhere(slide) { return @refusal(slide) }
  item = @ring.pop() else return @ran_dry()
  @in_hand = @in_hand.saturating_add(1)
  @steps +%= 1
  @producers_line.wake_sleepers()
  :done(item)
}

// Adds as much of `batch` as fits, and returns how many items that was.
internal fn Queue.try_push_batch(edit self, batch: [T], slide: Slide?) -> (Size, Attempt<()>)
    uses tasks {
  claim result.0
    == if is_elsewhere(self, slide) or @closed {
      0
    } else {
      min(batch.size, @capacity() - (old self).size())
    }

  claim identical(@items(), (old self).items() + batch[..result.0])
  claim (result.1 is :done(_))
    == (not is_elsewhere(self, slide) and not @closed and result.0 == batch.size)
  claim (result.1 is :closed) == (is_elsewhere(self, slide) or (@closed and not @aborted))
  claim (result.1 is :aborted) == (@aborted and not is_elsewhere(self, slide))
  claim if result.1 is :blocked(blocked_in) { blocked_in == @slide }
  claim never panics

  if @closed or @is_elsewhere(slide) { return (0, @refusal(slide)) }
  added = @ring.push_many(batch)
  if added > 0 {
    @steps +%= 1
    @consumers_line.wake_sleepers()
  }

  (added, if added == batch.size { :done(()) } else { :blocked(@slide) })
}

// Fills as much of `buffer` as it can, and returns how many items that was.
internal fn Queue.try_pop_batch(
  edit self,
  edit buffer: [T],
  wanted: Wanted,
  slide: Slide?,
) -> (Size, Attempt<()>) uses tasks {
  spec enough = if wanted is :all { buffer.size } else { min(buffer.size, 1) }

  claim result.0
    == if is_elsewhere(self, slide) or @aborted { 0 } else { min(buffer.size, (old self).size()) }
  claim identical((old self).items(), buffer[..result.0] + @items())
  claim identical(buffer[result.0..], (old buffer)[result.0..])
  claim (result.1 is :done(_))
    == (not is_elsewhere(self, slide) and not @aborted and result.0 >= enough)
  claim (result.1 is :closed)
    == (is_elsewhere(self, slide) or (@closed and not @aborted and result.1 is not :done(_)))
  claim (result.1 is :aborted) == (@aborted and not is_elsewhere(self, slide))
  claim if result.1 is :blocked(blocked_in) { blocked_in == @slide }
  claim @in_hand == (old @in_hand).saturating_add(result.0)
  claim never panics

  if @aborted or @is_elsewhere(slide) { return (0, @refusal(slide)) }
  removed = @ring.pop_many(edit buffer)
  if removed > 0 {
    @in_hand = @in_hand.saturating_add(removed)
    @steps +%= 1
    @producers_line.wake_sleepers()
  }

  is_enough = removed == buffer.size or (wanted is :any and removed > 0)
  (removed, if is_enough { :done(()) } else { @ran_dry() })
}

// Ends an attempt that may move nothing. An abort only ends the slide that the queue is on.
fn Queue.refusal<T: Plain, R: Plain>(self, slide: Slide?) -> Attempt<R> {
  if @aborted and not @is_elsewhere(slide) { :aborted } else { :closed }
}

// Ends the attempt of a consumer that wants more than the queue had.
fn Queue.ran_dry<T: Plain, R: Plain>(self) -> Attempt<R> {
  proved require @size() == 0

  if @closed { :closed } else { :blocked(@slide) }
}
