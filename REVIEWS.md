# Reviews

## 2027-01-07, after "Reopen the queue for the next slide"
**No bug found.** I read the package, its claims and the demo, and ran callers from a separate program on four cores:
- Trays of 20,000 slides at capacities 1, 3 and 64, with four scanners and five stitchers on four threads, and random timeouts and deadlines. No tile was lost, repeated, out of order or in the wrong slide, and each slide's ledger was right.
- Timeouts from the most negative to the largest, 10,000 timeouts and deadlines in a row, batches of 50 million cut off after 5 ms, and four million pushes from a canceled task.
- Items that are `none`, NaN, -0.0, empty records or 64 KB arrays, reports of the smallest and largest Int, and batches of up to a million from isolated tasks.
- The demo with `--abort-after` at 0, at the last tile and past it, the largest slide, and the extremes of its threads.

### For the owner to decide
README.md names each of these gaps. I tried them, and each could hurt a user.

1. **A caller can end up in the wrong slide, with no warning.** Only a call that has already taken the lock is kept to its slide.
   - Two scanners share a queue made for two. Each pushes a tile, signs off, waits for placement and tries to reopen, and then does so again for slide 2. If one is 20 ms behind, the other's wait is `:done` and its reopening is refused. If it carries on, its second sign-off closes slide 1. So each ledger counted one scanner's tiles from both slides, and every push was `:done`.
   - After `close` and `reopen`, a late `sign_off` closed the new slide, and its first push gave `:closed`.
   - A stitcher that pops and reports until `:closed` missed the close in 26 of 3,000 scans, where the scanners reopened once their waits ended. With no timeout, it would wait for the next slide.
   - It can happen on one thread too, since a push or pop may let other tasks run before it takes the lock. One task repeats `pop(queue, 0s)` while `is_closed()`, and another reopens and pushes 9. The pop gave `:ok(9)`, though README.md says that a pop at a complete queue gives `:closed` at once. A push in its place gave `:done`, into the new slide.

   Should a caller be able to say which slide it's working on, or to wait for the next?
2. **Many idle callers can turn seconds into minutes,** most of all at a small queue, for which README.md gives no times. SPEC.md asks for a few million tiles in seconds. These are single runs of the demo's four million, and all were correct:

   | Options | Time |
   |-|-|
   | none | 0.7 s |
   | `--stitchers 128` | 21 s |
   | `--stitchers 128 --batch 1` | 87 s |
   | `--capacity 1` | 11 s |
   | `--capacity 1 --stitchers 32` | 58 s |
   | `--capacity 1 --stitchers 128` | 279 s |

   Tasks cost in the same way. 20,000 items, sent one at a time, took 0.01 s with one waiting consumer and 1.7 s with 1,000. Do so many callers have to be fast?
3. **A task that polls can keep a waiter out for good.** One task pushes an item each millisecond and at once pops with `0s`, while another waits in `pop`. The first got all 500 items, and the waiter none. Is that fair enough?

## 2027-01-07, second review
**Two bugs found.** Neither loses an item. I looked where the first review didn't, with callers in a separate program that had added the package. These were all correct:
- Callers in `tasks.workers` that panic, in cleanups, under `cancel_on_wake`, and behind a port in `isolated_yielding`. Batches of four million from isolated tasks, through a queue of one.
- Timeouts that begin after a long computation, none of which ended early. Memory, which didn't grow over three million items with timeouts of hours.
- Turns on 300 new queues in a row, items of 768 KB, the CPU that idle consumers use, and an importer's `must not panic` with two queues of other item types.
- The demo with odd options, on two CPUs, and beside four busy processes.

### Bugs
1. **Waiting tasks are passed over for good when their thread gets many unrelated wakes.** In this program, four scanners share a thread with 1,100 tasks that each wait on a key of their own and never touch the queue. Another thread wakes those tasks and pops a tile, while the scanners' thread is busy for 5 ms. Then everyone has 25 ms to run.

   ```stet
   import lab/boundedqueue { Queue }
   import cores
   import tasks

   locked port Tiles = Queue<Int>

   fn main() {
     keys = List.filled_by(1100, _ => tasks.Notify.new())
     with Tiles = Queue<Int>.new(1, 0) {
       cores.each(2, thread => if thread == 0 {
         _ = tasks.race(
           () => tasks.each_index(4, id => { while boundedqueue.push(Tiles, id) == :done {} }),
           () => tasks.each_index(keys.size, k => { while keys[k].wait() is :woke {} }),
           () => {
             while keys[0].wait() is :woke {
               start = Clock.monotonic()
               while Clock.monotonic() - start < 5ms {}
             }
           },
         )
       } else {
         var shares = [0; 4]
         for _ in 0..200 {
           _ = tasks.sleep(25ms)
           keys[0].wake_all()
           _ = tasks.sleep(1ms)
           for key in keys { key.wake_all() }
           if boundedqueue.pop(Tiles) is :ok(id) { shares[id] += 1 }
         }

         Console.print("{shares}")
         Tiles.close()
       })
     }
   }
   ```

   - **Right answer:** each scanner gets a tile in during any 8 servings in a row, by README.md's "Taking turns" and rule 8 of NOTES.md. The four are the only callers on their side, and none pauses or times out. With 1,000 keys it prints `[51, 50, 50, 49]`.
   - **What it did:** it printed `[200, 0, 0, 0]` in three runs of three. Four consumers in place of the scanners got the same shares. In a like program, 1,020 keys were fair and 1,030 weren't.
   - The busy task isn't needed to break the bound. Without it, and with 50 ms between servings, a scanner went unserved for up to 24 servings with 2,000 keys, and 98 with 10,000.
2. **On one CPU, two threads at a small queue take minutes.** Build the demo, and run `taskset -c 0 tmp/microscope --capacity 1 --stitchers 1`.
   - **Right answer:** seconds, as SPEC.md asks for a few million tiles. No thread is idle, so this isn't the first review's second question. On one CPU, a plain C queue of one, with a mutex and two condition variables, passed four million items in 10 s, or in 22 s if it woke its sleepers under the lock. The stitching itself takes under 3 s.
   - **What it did:** it took 378 s. These are single runs, and all ended with every tile:

     | Options | Four CPUs | One CPU |
     |-|-|-|
     | `--capacity 1 --stitchers 1` | 4.8 s | 378 s |
     | `--capacity 4 --stitchers 1` | 2.7 s | 99 s |
     | `--capacity 16 --stitchers 1` | not run | 27 s |
     | `--stitchers 1` | not run | 2.7 s |

   - A busy machine can be slow too. Beside four busy processes on four CPUs, the second row took 38 s.
   - Stet's own `queue` is as slow on one CPU, at 38 s for a tenth of the items. So is a copy of this package that never spins.

### For the owner to decide
1. **A `pop_batch` that's stopped as it waits loses the items that it has taken.** In a `tasks.isolated` call, one task had 3 of the 8 that it wanted when another task panicked. The call never returned, so no code saw the items or their count. The ledger kept them in hand, a wait for placement timed out, reopening was refused, and after an abort `reclaim` gave 0. README.md says that Stet may stop a task, but not what that costs. Should it advise `pop_some` there, which holds nothing while it waits?
