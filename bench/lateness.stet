// Measures how long a flood holds up another task on its thread. One task pushes batches of 256 as
// fast as it can while another thread pops single items, and a task beside the producer sleeps for
// 1 ms at a time, as a stage controller would.

import boundedqueue { Capacity, Queue }
import cores
import tasks

const naps = 1000

locked port Numbers = Queue<Int>

fn main() {
  capacities: List<Capacity> = [1024, 100_000, 1_000_000]
  for capacity in capacities {
    with Numbers = Queue<Int>.new(capacity, 0) {
      cores.each(2, thread => if thread == 0 { _ = tasks.all(time_naps, flood) } else { drain() })
    }
  }
}

fn flood() {
  batch = [7; 256]
  while boundedqueue.push_batch(Numbers, batch).outcome == :done {}
}

fn drain() {
  while boundedqueue.pop(Numbers) is :ok(_) {}
}

fn time_naps() {
  delays = List.filled_by(naps, _ => lateness_of_nap()).sorted()
  Numbers.close()
  name = "capacity {Numbers.capacity().with_commas()}"
  Console.print("{name.pad_end(20)} median {delays[naps / 2]}, worst {delays[naps - 1]}")
}

fn lateness_of_nap() -> Duration {
  start = Clock.monotonic()
  _ = tasks.sleep(1ms)
  Clock.monotonic() - start - 1ms
}
