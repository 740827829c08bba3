// The pushes and pops that races.tests and model.tests draw, and the items that each one moved.
import boundedqueue { Outcome, Slide }
import ./helpers { Call, make }

pub type SmallCapacity = Int where 1 <= it <= 4
pub type BatchSize = Int where 1 <= it <= 5

pub type PushStyle = push | push_batch(BatchSize)
pub type PopStyle = pop | pop_batch(BatchSize) | pop_some(BatchSize)
pub data Transfer { items: List<Int>, outcome: Outcome }

// Pushes numbers that count up from `first`, and returns those that the queue says it accepted.
pub fn push_as(style: PushStyle, first: Int, timeout: Duration, slide: Slide? = none) -> Transfer {
  match style {
    :push => transfer(:push, [first], timeout, slide)
    :push_batch(size) => transfer(:push_batch, List.filled_by(size, n => first + n), timeout, slide)
  }
}

pub fn pop_as(style: PopStyle, timeout: Duration, slide: Slide? = none) -> Transfer {
  match style {
    :pop => transfer(:pop, [-2], timeout, slide)
    :pop_batch(size) => transfer(:pop_batch, List.filled(size, -2), timeout, slide)
    :pop_some(size) => transfer(:pop_some, List.filled(size, -2), timeout, slide)
  }
}

fn transfer(call: Call, given: [Int], timeout: Duration, slide: Slide?) -> Transfer {
  var items = copy given
  moved = make(call, edit items, timeout, slide)
  Transfer { items: copy items[..moved.count], outcome: moved.outcome }
}
