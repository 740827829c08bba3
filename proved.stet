// This file is only here for its proofs, and the package's users can't import it.
//
// The lock makes every run of any number of threads a series of single steps. So a law about any
// series of steps covers every way that their calls can overlap.

import ./boundedqueue { Queue, Wanted }

pub type Step = push(Int) | push_batch(List<Int>) | pop | pop_batch(Size, Wanted) | close

// What the producers were told that the queue accepted, and what the consumers were given.
pub data History { accepted: List<Int> = [], delivered: List<Int> = [] }

// Every accepted item has been delivered or is still queued, once and in order, and the producers
// are never more than the capacity ahead of the consumers.
pub fn run(edit queue: Queue<Int>, steps: [Step]) -> History {
  require queue.size() == 0

  claim result.accepted == result.delivered + queue.items()
  claim result.accepted.size - result.delivered.size <= (old queue).capacity()

  var history = History {}
  for step in steps {
    match step {
      :push(item) => if queue.try_push(item) is :done { history.accepted.push(item) }
      :push_batch(batch) => {
        (count, _) = queue.try_push_batch(batch)
        history.accepted.extend(batch[..count])
      }
      :pop => {
        var popped: Int? = none
        _ = queue.try_pop(edit popped)
        if popped is some(item) { history.delivered.push(item) }
      }
      :pop_batch(size, wanted) => {
        var buffer = List.filled(size, 0)
        (count, _) = queue.try_pop_batch(edit buffer, wanted)
        history.delivered.extend(buffer[..count])
      }
      :close => queue.close()
    }
  }

  history
}
