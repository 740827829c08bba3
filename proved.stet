// This file is only here for its proofs, and the package's users can't import it.
//
// The lock makes every run of any number of threads a series of single steps. So a law about any
// series of steps covers every way that their calls can overlap.

import ./boundedqueue { Goal, ProducerCount, Queue, Slide, Wanted, is_settled }

pub type Step =
  | push(Int, Slide?)
  | push_batch(List<Int>, Slide?)
  | pop(Slide?)
  | pop_batch(Size, Wanted, Slide?)
  | close
  | close_slide(Slide)
  | sign_off
  | sign_off_slide(Slide)
  | report_placed(Int)
  | check_placement(Goal)
  | abort
  | reclaim(Size)
  | reopen(ProducerCount)

// What the callers were told: the items that the queue accepted, those that pops and reclaims gave
// out, and the sum of the reports that it accepted. These run on from slide to slide, and
// `earlier` is how many items it had accepted when it was last reopened.
pub data History {
  accepted: List<Int> = [],
  delivered: List<Int> = [],
  reclaimed: List<Int> = [],
  placed: Int = 0,
  earlier: Size = 0,
}

// Every accepted item has been delivered, has been reclaimed or is still queued, once and in order,
// and the producers are never more than the capacity ahead of the consumers.
pub fn run(edit queue: Queue<Int>, steps: [Step]) -> History {
  require queue.ledger().accepted == 0

  claim result.accepted == result.delivered + result.reclaimed + queue.items()
  claim result.accepted.size - result.delivered.size <= (old queue).capacity()

  // The earlier slides' items were all delivered and placed, so no reopening discarded one.
  claim result.earlier <= result.placed <= result.delivered.size

  // The ledger agrees with what the callers were told since then, and so has each item of this
  // slide in just one state.
  claim queue.ledger().accepted == result.accepted.size - result.earlier
  claim queue.ledger().queued == queue.items().size
  claim queue.ledger().in_hand == result.delivered.size - result.placed
  claim queue.ledger().placed == result.placed - result.earlier
  claim queue.ledger().reclaimed == result.reclaimed.size

  var history = History {}
  for step in steps { take_step(edit queue, step, edit history) }
  history
}

// Returns whether there's a moment, from before the first step to after the last, at which nothing
// is queued or in hand and there has been no abort. That's just what `has_settled_since` says, by
// which witness.stet judges a wait for placement.
pub fn has_settled_moment(
  edit queue: Queue<Int>,
  steps: [Step],
  edit history: History,
) -> ProofOnly<Bool> {
  require queue.ledger().accepted < Int.max_value()
  require history.placed == queue.ledger().placed

  claim result == queue.has_settled_since(old queue)

  // So a slide isn't unloaded before as many items are placed as had been accepted at the start.
  // The history counts those, since a reopening clears the ledger.
  claim if result { history.placed >= (old queue).ledger().accepted }

  spec first = queue
  spec var has_come = is_settled(queue) and not queue.is_aborted()
  for at, step in steps {
    // The law holds after every step. A later settled moment has placed at least the items that
    // were accepted at the start, since that count never falls within a slide. And there are too
    // few steps for the count of slides to come round again.
    invariant has_come == queue.has_settled_since(first)
    invariant slides_since(queue, first) <= at
    invariant if slides_since(queue, first) == 0 {
      queue.ledger().accepted >= first.ledger().accepted and history.placed >= queue.ledger().placed
    } else {
      history.placed >= first.ledger().accepted
    }

    invariant if first.is_aborted() { queue.is_aborted() and slides_since(queue, first) == 0 }

    take_step(edit queue, step, edit history)
    spec has_come = has_come or (is_settled(queue) and not queue.is_aborted())
  }

  proof_only(has_come)
}

spec fn slides_since(queue: Queue<Int>, earlier: Queue<Int>) -> u64 {
  u64.wrap(queue.current_slide() -% earlier.current_slide())
}

inline fn take_step(edit queue: Queue<Int>, step: Step, edit history: History) {
  match step {
    :push(item, slide) => if queue.try_push(item, slide) is :done(_) { history.accepted.push(item) }
    :push_batch(batch, slide) => {
      (count, _) = queue.try_push_batch(batch, slide)
      history.accepted.extend(batch[..count])
    }
    :pop(slide) => if queue.try_pop(slide) is :done(item) { history.delivered.push(item) }
    :pop_batch(size, wanted, slide) => {
      var buffer = List.filled(size, 0)
      (count, _) = queue.try_pop_batch(edit buffer, wanted, slide)
      history.delivered.extend(buffer[..count])
    }
    :close => queue.close()
    :close_slide(slide) => _ = queue.close_slide(slide)
    :sign_off => queue.sign_off()
    :sign_off_slide(slide) => _ = queue.sign_off_slide(slide)
    :report_placed(count) => if queue.report_placed(count) { history.placed += count }
    :check_placement(goal) => _ = queue.check_placement(goal)
    :abort => _ = queue.abort()
    :reclaim(size) => {
      var buffer = List.filled(size, 0)
      count = queue.try_reclaim(edit buffer)
      history.reclaimed.extend(buffer[..count])
    }
    :reopen(producers) => if queue.try_reopen(producers) { history.earlier = history.accepted.size }
  }
}
