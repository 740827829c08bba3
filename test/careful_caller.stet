// A caller that rules out panics can use these calls. `stet prove` fails here if a change to the
// package leaves a guard in one of them.

must not panic

import boundedqueue { Queue }

locked port Numbers = Queue<Int>

fn main() -> u8 {
  var buffer = [0; 2]
  with Numbers = Queue<Int>.new(2, blank: 0) {
    for number in 1..=2 { _ = boundedqueue.push(Numbers, number, 1s) }
    popped = boundedqueue.pop(Numbers, 1s)
    moved = boundedqueue.pop_some(Numbers, edit buffer, 1s)
    if popped == :ok(1) and moved.count == 1 and buffer[0] == 2 { 0 } else { 1 }
  }
}
