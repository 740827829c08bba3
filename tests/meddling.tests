// Lets a test stand between a blocked call and the queue, to play what other threads do there:
//
//     with Meddler = Traffic {}, Numbers = Meddled {} { boundedqueue.pop(Numbers) }
//
// The meddler answers each of the call's looks, and its own calls go to the real queue.
import sim
import tasks
import /boundedqueue { Attempt, Side, Slide, Wanted }
import /line { Advice, Waiter }
import ./helpers { Numbers }

pub port Meddler {
  advise(side: Side, slide: Slide, edit waiter: Waiter) -> Advice
}

// Whatever the meddler does, an attempt by a canceled task fails the test. The time that a look
// takes is set here, since a `Sim.delay` in the meddler wouldn't reach the call.
pub data Meddled { ms_per_look: Int = 0 }

pub Meddled is Numbers {
  forward capacity, size, is_closed, current_slide, ledger
  forward close, close_slide, sign_off, sign_off_slide, report_placed, abort
  forward try_reclaim, try_reopen, placement_goal, check_placement, leave_line

  fn advise(self, side: Side, slide: Slide, edit waiter: Waiter) -> Advice {
    if @ms_per_look > 0 { Sim.delay(@ms_per_look) }
    Meddler.advise(side, slide, edit waiter)
  }

  fn try_push(self, item: Int, slide: Slide?) -> Attempt<()> {
    expect not tasks.is_canceled()
    Numbers.try_push(item, slide)
  }

  fn try_pop(self, slide: Slide?) -> Attempt<Int> {
    expect not tasks.is_canceled()
    Numbers.try_pop(slide)
  }

  fn try_push_batch(self, batch: [Int], slide: Slide?) -> (Size, Attempt<()>) {
    expect not tasks.is_canceled()
    Numbers.try_push_batch(batch, slide)
  }

  fn try_pop_batch(self, edit buffer: [Int], wanted: Wanted, slide: Slide?) -> (Size, Attempt<()>) {
    expect not tasks.is_canceled()
    Numbers.try_pop_batch(edit buffer, wanted, slide)
  }
}
