// Cancels each kind of call at some point in its wait, with the other side idle or at work. Whoever
// canceled a call may drop its result, so an item that it moved afterward would be lost, or be sent
// again. `Meddled` fails these tests at any attempt after the cancel.
import tasks
import ./boundedqueue { Outcome, Queue, Side, Slide }
import ./line { Advice, Waiter }
import ./tests/helpers { Call, Numbers, make, pop_now, push_now, queue_of }
import ./tests/meddling { Meddled, Meddler }

const capacity = 500

fn side_of(call: Call) -> Side {
  match call {
    :push | :push_batch => :producers
    :pop | :pop_batch | :pop_some => :consumers
  }
}

// The batches are larger than the queue, so they have to wait more than once.
fn outcome_of(call: Call, slide: Slide? = none) -> Outcome {
  var items = [7; 2 * capacity]
  make(call, edit items, slide: slide).outcome
}

// How many steps the other side takes at a time. A burst keeps a watcher watching.
table Pace | steps: Int {
  idle     | 0
  single   | 1
  burst    | 150
}

// Makes room or items for the callers on `side`.
fn serve(side: Side, pace: Pace) {
  for _ in 0..pace.steps {
    match side {
      :producers => _ = Numbers.try_pop(none)
      :consumers => _ = Numbers.try_push(7, none)
    }
  }
}

// The other side is at work at each look.
type Busy { paces: [Pace; 4] }

Busy is Meddler {
  fn advise(self, side: Side, slide: Slide, edit waiter: Waiter) -> Advice {
    serve(side, @paces[Numbers.advise.calls.size % @paces.size])
    Numbers.advise(side, slide, edit waiter)
  }
}

// Returns a queue at which a caller on `side` has to wait.
fn queue_that_blocks(side: Side) -> Queue<Int> {
  var queue = queue_of(capacity)
  if side is :producers { _ = queue.try_push_batch([7; capacity], none) }
  queue
}

type Millis = Int where 1 <= it <= 40

test "a call makes no attempt after a deadline, and says :canceled just if it's cut short" (
  paces: [Pace; 4],
  deadline: Millis,
  names_slide: Bool,
) {
  call = each(Call.all)
  with Numbers = queue_that_blocks(side_of(call)) {
    with Meddler = Busy { paces }, Numbers = Meddled { ms_per_look: 1 } {
      slide: Slide? = if names_slide { 1 } else { none }
      expect tasks.within(1ms * deadline, () => outcome_of(call, slide)) is :whole(:done)
        | :cut_short(:canceled)
    }
  }
}

test "a call makes no attempt after a cancel, even one that comes with its wake" (
  paces: [Pace; 4],
  delay: Millis,
  last_pace: Pace,
) {
  call = each(Call.all)
  with Numbers = queue_that_blocks(side_of(call)) {
    outcome = tasks.cancel_when(
      () => with Meddler = Busy { paces }, Numbers = Meddled { ms_per_look: 1 } {
        outcome_of(call)
      },
      () => {
        _ = tasks.sleep(1ms * delay)
        serve(side_of(call), last_pace)
      },
    )

    expect outcome is :done | :canceled
  }
}

type Waker = nobody | last_report | reopening | abort

test "a wait for placement says :canceled, even if the cancel comes with its wake"
    with Numbers = queue_that_blocks(:consumers) {
  push_now([7])
  pop_now([7])
  outcomes = tasks.cancel_when(
    () => [1h, 1h, 0s].map(timeout => boundedqueue.wait_for_placement(Numbers, timeout)),
    () => {
      _ = tasks.sleep(1s)
      match each(Waker.all) {
        :nobody => {}
        :last_report => expect Numbers.report_placed(1)
        :reopening => {
          Numbers.close()
          expect Numbers.report_placed(1) and boundedqueue.reopen(Numbers)
        }
        :abort => expect Numbers.abort()
      }
    },
  )

  expect outcomes == [:canceled, :canceled, :canceled]
}
