# Notes

## Open questions about the spec
None.

## Rules that must always hold
1. Every item that the queue accepted comes out exactly once, in the order it went in.
2. A call that's cut short says exactly how many items got through, and they're the first ones.
3. The queue never holds more than its capacity.
4. Nobody stays asleep when they could proceed, or when the queue has closed. A caller that spins for at most about 0.5 ms, and needs nobody's wake, doesn't count as asleep.
5. A closed queue accepts nothing more, and still gives out all that it holds.
6. The queue allocates nothing once it has been created.
7. A canceled call moves nothing more.

## Other rules
- A call whose timeout is zero or less makes exactly one attempt, so its batch moves in one step.
- A call that has waited makes one last attempt when its own timeout runs out, but none once it's canceled, even if it had been woken first.
- The package needs only the grant `may use tasks`, so it can't read the clock.
- An empty batch never waits. Its outcome is `:done`, except that pushing one to a closed queue gives `:closed`.
