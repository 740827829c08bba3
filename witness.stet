// This file is only here for its proofs, and the package's users can't import it.
//
// A public call only sees a port, so its own claims can't say what became of the queue. Here each
// one runs against a witness, which hands every step to a real Queue and notes how the queued items
// changed. It never reads what a step returns, so a call's report is compared with the facts.

import ./boundedqueue {
  Attempt, Goal, Ledger, Moved, Outcome, Placement, Popped, ProducerCount, Queue, Side, Slide,
  Wanted, is_complete, is_elsewhere,
}
import ./line { Advice, Waiter }

// Stands for all the other threads, between two steps of the call. Nothing provides it, so a proof
// has to allow for it leaving the queue in any state.
pub port Others {
  take_steps(edit queue: Queue<Int>)
}

// `queue` begins as the call's first step finds it, which may be in any state, and ends as its last
// step leaves it. `added` and `removed` are the items that its steps put in the queue and took from
// it. `slide` is the one that its caller is working on, or else the one that it began in. It has
// `strayed` if it moved items in another.
pub type Witness {
  queue: Queue<Int>,
  is_past_first_step: Bool,
  added: ProofOnly<List<Int>>,
  removed: ProofOnly<List<Int>>,
  slide: ProofOnly<Slide>,
  strayed: ProofOnly<Bool>,
}

port Witnessed = Queue<Int>

pub type Call = push(Int) | push_batch | pop | pop_batch | pop_some

// What all five pushes and pops have in common: why they end, and that they keep to their slide.
// `items` is a batch call's batch or buffer.
pub fn push_or_pop(
  edit witness: Witness,
  call: Call,
  edit items: [Int],
  timeout: Duration,
  slide: Slide?,
) -> Outcome {
  require call is not :pop_some or not items.is_empty()

  spec side = if call is :push(_) | :push_batch { Side.producers } else { Side.consumers }

  claim if result is :closed { witness.is_closed_to(side) or witness.is_elsewhere() }
  claim if result is :timed_out { witness.queue.blocks(side) }
  claim result is :canceled or (result is :aborted) == witness.is_aborted()
  claim if witness.is_elsewhere() { result is :closed | :canceled }
  claim not witness.strayed
  claim before Queue.advise(_, _, asked, _) { asked == (old witness.queue).current_slide() }
  claim before Queue.advise(_, _, asked, _) { slide is none or slide == asked }
  claim Queue.close never called
  claim Queue.try_reopen never called

  witness.begin(slide)
  with Witnessed = edit witness {
    match call {
      :push(item) => boundedqueue.push(Witnessed, item, timeout, slide)
      :push_batch => boundedqueue.push_batch(Witnessed, items, timeout, slide).outcome
      :pop => match boundedqueue.pop(Witnessed, timeout, slide) {
        :ok(_) => :done
        :closed => :closed
        :aborted => :aborted
        :timed_out => :timed_out
        :canceled => :canceled
      }
      :pop_batch => boundedqueue.pop_batch(Witnessed, edit items, timeout, slide).outcome
      :pop_some => boundedqueue.pop_some(Witnessed, edit items, timeout, slide).outcome
    }
  }
}

// The next five say what differs, which is the items that each call moves.
pub fn push(edit witness: Witness, item: Int, timeout: Duration, slide: Slide?) -> Outcome {
  claim witness.added == (if result is :done { [item] } else { [] }) and witness.removed == []

  witness.begin(slide)
  with Witnessed = edit witness { boundedqueue.push(Witnessed, item, timeout, slide) }
}

pub fn pop(edit witness: Witness, timeout: Duration, slide: Slide?) -> Popped<Int> {
  claim witness.removed == (if result is :ok(item) { [item] } else { [] }) and witness.added == []

  witness.begin(slide)
  with Witnessed = edit witness { boundedqueue.pop(Witnessed, timeout, slide) }
}

pub fn push_batch(edit witness: Witness, batch: [Int], timeout: Duration, slide: Slide?) -> Moved {
  claim witness.added == batch[..result.count] and witness.removed == []
  claim batch.is_empty() or (result.outcome is :done) == (result.count == batch.size)

  witness.begin(slide)
  with Witnessed = edit witness { boundedqueue.push_batch(Witnessed, batch, timeout, slide) }
}

pub fn pop_batch(
  edit witness: Witness,
  edit buffer: [Int],
  timeout: Duration,
  slide: Slide?,
) -> Moved {
  claim witness.removed == buffer[..result.count] and witness.added == []
  claim buffer[result.count..] == (old buffer)[result.count..]
  claim buffer.is_empty() or (result.outcome is :done) == (result.count == buffer.size)

  witness.begin(slide)
  with Witnessed = edit witness {
    boundedqueue.pop_batch(Witnessed, edit buffer, timeout, slide)
  }
}

pub fn pop_some(
  edit witness: Witness,
  edit buffer: [Int],
  timeout: Duration,
  slide: Slide?,
) -> Moved {
  require not buffer.is_empty()

  claim witness.removed == buffer[..result.count] and witness.added == []
  claim buffer[result.count..] == (old buffer)[result.count..]
  claim (result.outcome is :done) == (result.count > 0)

  witness.begin(slide)
  with Witnessed = edit witness {
    boundedqueue.pop_some(Witnessed, edit buffer, timeout, slide)
  }
}

pub fn reclaim(edit witness: Witness, edit buffer: [Int]) -> Size {
  claim witness.removed == buffer[..result] and witness.added == []
  claim buffer[result..] == (old buffer)[result..]
  claim if witness.queue.is_aborted() {
    result == buffer.size or witness.queue.size() == 0
  } else {
    result == 0
  }

  witness.begin()
  with Witnessed = edit witness { boundedqueue.reclaim(Witnessed, edit buffer) }
}

pub fn wait_for_placement(edit witness: Witness, timeout: Duration) -> Outcome {
  spec first = old witness.queue

  claim result is :canceled or (result is :done) == witness.queue.has_settled_since(first)
  claim if result is :aborted { witness.queue.is_aborted() }
  claim if result is :timed_out { not witness.queue.is_aborted() }
  claim witness.added == [] and witness.removed == []
  claim Queue.close never called
  claim Queue.try_reopen never called

  witness.begin()
  witness.is_past_first_step = true  // That step only reads the goal, so `observe` doesn't see it.
  with Witnessed = edit witness { boundedqueue.wait_for_placement(Witnessed, timeout) }
}

pub fn reopen(edit witness: Witness, producers: ProducerCount) -> Bool {
  spec first = old witness.queue

  claim result == (is_complete(first) and not first.is_aborted())
  claim if result {
    not witness.queue.is_closed() and witness.queue.ledger().accepted == 0
  } else {
    identical(witness.queue, first)
  }

  claim witness.added == [] and witness.removed == []
  claim before Queue.try_reopen(_, given) { given == producers }

  witness.begin()
  with Witnessed = edit witness { boundedqueue.reopen(Witnessed, producers) }
}

// A closed queue is only closed to its consumers once it's empty.
spec fn Witness.is_closed_to(self, side: Side) -> Bool {
  @queue.is_closed() and (side is :producers or @queue.size() == 0)
}

// Whether the queue is on another slide than the call's own.
spec fn Witness.is_elsewhere(self) -> Bool { is_elsewhere(@queue, @slide) }

// Whether the call's own slide has been aborted.
spec fn Witness.is_aborted(self) -> Bool { @queue.is_aborted() and not @is_elsewhere() }

fn Witness.begin(edit self, slide: Slide? = none) {
  @is_past_first_step = false
  @slide = proof_only(slide else @queue.current_slide())
  @strayed = proof_only(false)
  @added = proof_only([])
  @removed = proof_only([])
}

// Takes one step of the call, after any that the others have taken since its last.
inline fn Witness.observe<R: Owned>(edit self, step: fn(edit Queue<Int>) -> R) -> R {
  if @is_past_first_step { Others.take_steps(edit @queue) }
  @is_past_first_step = true
  spec earlier = @queue.items()
  answer = step(edit @queue)
  spec later = @queue.items()
  @added = proof_only(@added + later[min(earlier.size, later.size)..])
  @removed = proof_only(@removed + earlier[..max(earlier.size - later.size, 0)])
  @strayed = proof_only(@strayed or (@is_elsewhere() and later.size != earlier.size))
  answer
}

Witness is Witnessed {
  fn capacity(self) -> Size { @queue.capacity() }

  fn size(self) -> Size { @queue.size() }

  fn is_closed(self) -> Bool { @queue.is_closed() }

  fn current_slide(self) -> Slide { @queue.current_slide() }

  fn ledger(self) -> Ledger { @queue.ledger() }

  fn close(edit self) { @observe((edit queue) => queue.close()) }

  fn close_slide(edit self, slide: Slide) -> Bool {
    @observe((edit queue) => queue.close_slide(slide))
  }

  fn sign_off(edit self) { @observe((edit queue) => queue.sign_off()) }

  fn sign_off_slide(edit self, slide: Slide) -> Bool {
    @observe((edit queue) => queue.sign_off_slide(slide))
  }

  fn report_placed(edit self, count: Int) -> Bool {
    @observe((edit queue) => queue.report_placed(count))
  }

  fn abort(edit self) -> Bool { @observe((edit queue) => queue.abort()) }

  fn try_reopen(edit self, producers: ProducerCount) -> Bool {
    @observe((edit queue) => queue.try_reopen(producers))
  }

  fn try_reclaim(edit self, edit buffer: [Int]) -> Size {
    @observe((edit queue) => queue.try_reclaim(edit buffer))
  }

  fn placement_goal(self) -> Goal? { @queue.placement_goal() }

  fn check_placement(edit self, goal: Goal) -> Placement {
    @observe((edit queue) => queue.check_placement(goal))
  }

  // These two claim that they leave the items alone, so there's nothing to note.
  fn advise(edit self, side: Side, slide: Slide, edit waiter: Waiter) -> Advice {
    Others.take_steps(edit @queue)
    @queue.advise(side, slide, edit waiter)
  }

  fn leave_line(edit self, side: Side, edit waiter: Waiter) -> Advice {
    Others.take_steps(edit @queue)
    @queue.leave_line(side, edit waiter)
  }

  fn try_push(edit self, item: Int, slide: Slide?) -> Attempt<()> {
    @observe((edit queue) => queue.try_push(item, slide))
  }

  fn try_pop(edit self, slide: Slide?) -> Attempt<Int> {
    @observe((edit queue) => queue.try_pop(slide))
  }

  fn try_push_batch(edit self, batch: [Int], slide: Slide?) -> (Size, Attempt<()>) {
    @observe((edit queue) => queue.try_push_batch(batch, slide))
  }

  fn try_pop_batch(
    edit self,
    edit buffer: [Int],
    wanted: Wanted,
    slide: Slide?,
  ) -> (Size, Attempt<()>) {
    @observe((edit queue) => queue.try_pop_batch(edit buffer, wanted, slide))
  }
}
