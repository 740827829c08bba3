# Notes

## Rules that must always hold
1. Every item that the queue accepted is in exactly one state: queued, in hand, placed or reclaimed. It leaves the queue once, in the order it went in, by a pop or a reclaim. Neither an abort nor a reopening drops one.
2. A call that's cut short says exactly how many items got through, and they're the first ones.
3. The queue never holds more than its capacity, and items in hand take no room. It allocates nothing once it has been created.
4. Nobody stays asleep when they could proceed, or after an abort, and no push or pop does after a close. That holds whoever's turn it is, and even if that caller times out or is canceled. A caller that needs nobody's wake doesn't count as asleep while it spins for at most about 0.5 ms, or gives way a limited number of times.
5. No task that keeps waiting is passed over for good by the other waiting tasks on its thread, while the other side keeps serving them, whatever else is woken there. README.md gives the bound. Nothing is held back for a waiter, so a task that polls may beat one.
6. A canceled push or pop moves nothing more. Signing off, reporting, aborting, reclaiming, reopening and reading the ledger or the slide never wait, and work in a canceled task.
7. A close, the last producer's sign-off or an abort closes the queue. It then accepts nothing more unless it's reopened, and still gives out all that it holds: to pops until it's aborted, and only to reclaims after that. An abort is final, and a complete queue can't be aborted.
8. A wait for placement never gives `:done` while an item accepted before it began is unplaced, and never sleeps through a moment, before any abort, when nothing is queued or in hand.
9. Only a complete queue that hasn't been aborted can be reopened. A new queue is on slide 1, and each reopening adds one, with no limit. The ledger and the sign-offs count for the current slide alone.
10. A call belongs to the slide that it names, or else to the one that its first step found. It moves no item in any other, never closes one or counts toward closing it, and doesn't wait for its own to come: to any other slide the queue is closed, even if it's aborted. However soon the queue is reopened, a waiting call gets what it would have got had it run at once.
11. A refused report, abort, reopening, sign-off or close changes nothing, and its caller is told.

## Other rules
- A call whose timeout is zero or less makes exactly one attempt, so its batch moves in one step.
- A call that has waited makes one last attempt when its own timeout runs out. If there's room or an item for that attempt, the other tasks that are ready on its thread run first.
- A call that's canceled before it runs again gives `:canceled`, even if it had been woken, or its placement had come. A canceled push or pop gives that at a closed queue too, and whichever slide it names.
- An empty batch never waits, and is `:closed` if it names another slide. Otherwise its outcome is `:done`, except that it's `:aborted` on an aborted queue, and pushing one to any other closed queue gives `:closed`.
- With `--abort-after 0`, the demo aborts before it places any tile.
- If the report that reaches `--abort-after N` is the slide's last, the stitcher still tries to abort, and the queue's answer stands. The scan is nearly always complete by then, so the run exits with 0. If a scanner has yet to sign off, it exits with 3 and nothing reclaimed.
