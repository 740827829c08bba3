# Reviews

## 2027-01-07, after "Reopen the queue for the next slide"
**No bug found.** I read the package, its claims and the demo, and ran callers from a separate program on four cores:
- Trays of 20,000 slides at capacities 1, 3 and 64, with four scanners and five stitchers on four threads, and random timeouts and deadlines. No tile was lost, repeated, out of order or in the wrong slide, and each slide's ledger was right.
- Timeouts from the most negative to the largest, 10,000 timeouts and deadlines in a row, batches of 50 million cut off after 5 ms, and four million pushes from a canceled task.
- Items that are `none`, NaN, -0.0, empty records or 64 KB arrays, reports of the smallest and largest Int, and batches of up to a million from isolated tasks.
- The demo with `--abort-after` at 0, at the last tile and past it, the largest slide, and the extremes of its threads.

### For the owner to decide
README.md names each of these gaps. I tried them, and each could hurt a user.

1. **A caller can end up in the wrong slide, with no warning.** Only a call that has already taken the lock is kept to its slide.
   - Two scanners share a queue made for two. Each pushes a tile, signs off, waits for placement and tries to reopen, and then does so again for slide 2. If one is 20 ms behind, the other's wait is `:done` and its reopening is refused. If it carries on, its second sign-off closes slide 1. So each ledger counted one scanner's tiles from both slides, and every push was `:done`.
   - After `close` and `reopen`, a late `sign_off` closed the new slide, and its first push gave `:closed`.
   - A stitcher that pops and reports until `:closed` missed the close in 26 of 3,000 scans, where the scanners reopened once their waits ended. With no timeout, it would wait for the next slide.
   - It can happen on one thread too, since a push or pop may let other tasks run before it takes the lock. One task repeats `pop(queue, 0s)` while `is_closed()`, and another reopens and pushes 9. The pop gave `:ok(9)`, though README.md says that a pop at a complete queue gives `:closed` at once. A push in its place gave `:done`, into the new slide.

   Should a caller be able to say which slide it's working on, or to wait for the next?
2. **Many idle callers can turn seconds into minutes,** most of all at a small queue, for which README.md gives no times. SPEC.md asks for a few million tiles in seconds. These are single runs of the demo's four million, and all were correct:

   | Options | Time |
   |-|-|
   | none | 0.7 s |
   | `--stitchers 128` | 21 s |
   | `--stitchers 128 --batch 1` | 87 s |
   | `--capacity 1` | 11 s |
   | `--capacity 1 --stitchers 32` | 58 s |
   | `--capacity 1 --stitchers 128` | 279 s |

   Tasks cost in the same way. 20,000 items, sent one at a time, took 0.01 s with one waiting consumer and 1.7 s with 1,000. Do so many callers have to be fast?
3. **A task that polls can keep a waiter out for good.** One task pushes an item each millisecond and at once pops with `0s`, while another waits in `pop`. The first got all 500 items, and the waiter none. Is that fair enough?
