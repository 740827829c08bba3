# Notes

## Open questions about the spec
- **May a task that never has to wait starve one that does?** Decided: yes. The owner asks that no task be passed over for good, and also that a call that finds room or items take them at once. The two clash if a task pauses between its calls, and always comes just after a serving. With `push` and a 1 ms sleep in one task, and `pop` and a 1 ms sleep in another, a third that waited in `push` got 2 of 200 places. The alternative is to have a new call yield to waiters that have been passed over, which holds room back for them.
- **Does a task that times out and calls again "keep waiting"?** Decided: no, since the queue can't tell it from one that was just served. It starts at the back each time, so if its timeout is shorter than a round of the other waiters, it may never be served. The alternative is a ticket that the caller keeps between calls, which changes the interface.

## Rules that must always hold
1. Every item that the queue accepted comes out exactly once, in the order it went in.
2. A call that's cut short says exactly how many items got through, and they're the first ones.
3. The queue never holds more than its capacity.
4. Nobody stays asleep when they could proceed, or when the queue has closed, whoever's turn it is, and even if that caller times out or is canceled. A caller that spins for at most about 0.5 ms, and needs nobody's wake, doesn't count as asleep.
5. A closed queue accepts nothing more, and still gives out all that it holds.
6. The queue allocates nothing once it has been created.
7. A canceled call moves nothing more.
8. No task that keeps waiting is passed over for good by the other waiting tasks on its thread, while the other side keeps serving them. README.md gives the bound.
9. Nothing is held back for a waiter.

## Other rules
- A call whose timeout is zero or less makes exactly one attempt, so its batch moves in one step.
- A call that has waited makes one last attempt when its own timeout runs out, but none once it's canceled, even if it had been woken first. If there's room or an item for that attempt, the other tasks that are ready on its thread run first.
- The package needs only the grant `may use tasks`, so it can't read the clock.
- An empty batch never waits. Its outcome is `:done`, except that pushing one to a closed queue gives `:closed`.
