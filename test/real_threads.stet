// Races every kind of call on real threads and a real clock, which the simulated tests only
// imitate. In each round the queue is closed while producers and consumers are still at work.

import boundedqueue { Moved, Queue }
import cores
import tasks

const producers = 3
const consumers = 3

data Item { producer: Int, number: Int }

const blank = Item { producer: -1, number: -1 }

locked port Items = Queue<Item>
locked port Auditor = Audit { add_accepted, add_received, is_balanced }

// For each producer, how many of its items the queue accepted, and the numbers that came out.
type Audit {
  accepted: [Int; producers] = [0; producers],
  received: [List<Int>; producers] = [[], [], []],
}

fn Audit.add_accepted(edit self, producer: Int, count: Int) { @accepted[producer] = count }

fn Audit.add_received(edit self, items: [Item]) {
  for item in items { @received[item.producer].push(item.number) }
}

fn Audit.is_balanced(self) -> Bool {
  every producer in 0..producers {
    @received[producer].sorted() == List.filled_by(@accepted[producer], n => n)
  }
}

// The first thread of each side has no timeout, so a lost wake would leave it asleep for good.
fn timeout_of(thread: Int) -> Duration { [forever, 1ms, 0s][thread] }

fn produce(producer: Int) {
  var accepted = 0
  loop {
    size = 1 + Random.below(6)
    batch = List.filled_by(size, n => Item { producer, number: accepted + n })
    moved = if size == 1 {
      outcome = boundedqueue.push(Items, batch[0], timeout_of(producer))
      Moved { count: Int(outcome == :done), outcome }
    } else {
      boundedqueue.push_batch(Items, batch, timeout_of(producer))
    }

    accepted += moved.count
    if Items.size() > Items.capacity() { panic("the queue is over its capacity") }
    if moved.outcome == :closed { break }
  }

  Auditor.add_accepted(producer, accepted)
}

fn consume(consumer: Int) {
  var received = List<Item>(), buffer = [blank; 5]
  timeout = timeout_of(consumer)
  loop {
    style = Random.below(3)
    if style == 0 {
      popped = boundedqueue.pop(Items, timeout)
      if popped is :ok(item) { received.push(item) }
      if popped is :closed { break }
    } else {
      moved = if style == 1 {
        boundedqueue.pop_batch(Items, edit buffer, timeout)
      } else {
        boundedqueue.pop_some(Items, edit buffer, timeout)
      }

      received.extend(buffer[..moved.count])
      if moved.outcome == :closed { break }
    }
  }

  for producer in 0..producers {
    numbers = received.filter(item => item.producer == producer).map(item => item.number)
    if not numbers.is_sorted() { panic("a consumer got items out of order") }
  }

  Auditor.add_received(received)
}

fn main() {
  for round in 0..200 {
    with Items = Queue<Item>.new(1 + round % 8, blank), Auditor = Audit {} {
      cores.each(producers + consumers + 1, thread => {
        if thread < producers {
          produce(thread)
        } else if thread < producers + consumers {
          consume(thread - producers)
        } else {
          _ = tasks.sleep(1ms * Random.below(20))
          Items.close()
        }
      })

      if not Auditor.is_balanced() { panic("what came out isn't what was accepted") }
    }
  }
}
