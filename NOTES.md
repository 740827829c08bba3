# Notes

## Open questions about the spec
- **Are waiting callers served in turn?** Decided: no. The spec orders the items, and not the callers. But one can be passed over for good: of four producer tasks on one thread, one got all of 1,000 places, and on four threads the shares ran from 65 to 609. The alternative is a line of waiters, which would also spare waking them all. It needs a place for each waiter without allocating, and makes a running caller wait for one that's still waking.
- **Must the queue carry items that own memory, such as Text?** Decided: no. Such an item may be copied on the heap as it passes a lock, and the spec says that the queue allocates nothing after creation. Items are plain values, so a large tile travels as its index in a pool.
- **Must a batch stay in one piece?** Decided: no. The spec lets a batch be cut short, so a batch moves as much as it can at each turn, and other callers' items may come between its parts.
- **Does a caller that spins count as asleep?** Decided: no. It's awake and needs nobody's wake, though at a large queue it may sit out the other side's burst for 6 to 10 ms while it could proceed. Other tasks on its thread then run up to 25 ms late, against 1 or 2 ms behind a caller that's only busy. The alternative is a `longest_watch` of 0.5 ms, which made that 2 ms as a rule and 7 ms at worst. It cost nothing at a capacity of 1,024, and 25 to 30% at 100,000 or more.

## Rules that must always hold
1. Every item that the queue accepted comes out exactly once, in the order it went in.
2. A call that's cut short says exactly how many items got through, and they're the first ones.
3. The queue never holds more than its capacity.
4. Nobody stays asleep when they could proceed, or when the queue has closed.
5. A closed queue accepts nothing more, and still gives out all that it holds.
6. The queue allocates nothing once it has been created.

## Other rules
- A call whose timeout is zero or less makes exactly one attempt, so its batch moves in one step.
- A call that has waited makes one last attempt when its own timeout runs out, but none once it's canceled, even if it had been woken first.
- The package needs only the grant `may use tasks`, so it can't read the clock.
- An empty batch never waits. Its outcome is `:done`, except that pushing one to a closed queue gives `:closed`.
