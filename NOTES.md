# Notes

## Open questions about the spec
- **Should the demo's `--abort-after N` abort if the report that reaches N is the slide's last?** Decided: the stitcher tries, and the queue's answer stands. The scan is nearly always complete by then, so the abort is refused and the run exits with 0. If a scanner has yet to sign off, it's accepted, and the run exits with 3 and nothing reclaimed. The alternative is for the demo never to abort a slide that's all placed.

## Rules that must always hold
1. Every item that the queue accepted is in exactly one state: queued, in hand, placed or reclaimed. It leaves the queue once, in the order it went in, by a pop or a reclaim.
2. A call that's cut short says exactly how many items got through, and they're the first ones.
3. The queue never holds more than its capacity. Items in hand take no room.
4. Nobody stays asleep when they could proceed, or after an abort, and no push or pop does after a close. That holds whoever's turn it is, and even if that caller times out or is canceled. A caller that spins for at most about 0.5 ms, and needs nobody's wake, doesn't count as asleep.
5. A closed queue accepts nothing more, and still gives out all that it holds: to pops until it's aborted, and only to reclaims after that. The last producer's sign-off closes it.
6. The queue allocates nothing once it has been created.
7. A canceled push or pop moves nothing more. Signing off, reporting, aborting, reclaiming and reading the ledger never wait, and work in a canceled task.
8. No task that keeps waiting is passed over for good by the other waiting tasks on its thread, while the other side keeps serving them. README.md gives the bound.
9. Nothing is held back for a waiter.
10. A wait for placement never gives `:done` while an item accepted before it began is unplaced, and never sleeps through a moment, before any abort, when nothing is queued or in hand.
11. An abort is final, and drops no item. A complete queue can't be aborted.

## Other rules
- A call whose timeout is zero or less makes exactly one attempt, so its batch moves in one step.
- A call that has waited makes one last attempt when its own timeout runs out, but none once it's canceled, even if it had been woken first. If there's room or an item for that attempt, the other tasks that are ready on its thread run first.
- So a wait for placement that's canceled before it runs again gives `:canceled`, even if its moment had come.
- The package needs only the grant `may use tasks`, so it can't read the clock.
- An empty batch never waits. Its outcome is `:done`, except that it's `:aborted` on an aborted queue, and pushing one to any other closed queue gives `:closed`.
- With `--abort-after 0`, the demo aborts before it places any tile.
