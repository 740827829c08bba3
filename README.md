# boundedqueue

A blocking first-in, first-out queue of fixed capacity, for any number of producers and consumers, with batches, timeouts and orderly closing. It can follow each item until it's placed, or abort and give back what's queued, and it can be reopened for the next slide. It's a Stet package, built from a ring buffer, one lock and three condition variables: for room, for items and for placement. Its callers can be threads, or tasks on one thread.

## Using it
Add the package to your program with `stet add PATH_TO_THIS_FOLDER lab/boundedqueue`, and write `  may use tasks` below its new entry in your package.stet. In this program (examples/basic.stet), one thread sends a thousand numbers through a queue of 16, and two others add them up.

```stet
import lab/boundedqueue { Queue }
import cores

locked port Numbers = Queue<Int>

fn produce() {
  for number in 1..=1000 {
    outcome = boundedqueue.push(Numbers, number, timeout: 10s)
    if outcome != :done {
      Log.line("stopped at {number}: {outcome}")
      break
    }
  }

  Numbers.close()
}

fn consume() {
  var buffer = [0; 8], total = 0
  loop {
    moved = boundedqueue.pop_some(Numbers, edit buffer)
    total += buffer[..moved.count].sum()
    if moved.outcome != :done { break }
  }

  Console.print("my share adds up to {total}")
}

fn main() {
  with Numbers = Queue<Int>.new(16, blank: 0) {
    cores.each(3, thread => if thread == 0 { produce() } else { consume() })
  }
}
```

A queue is a `locked port`, so declare one for each queue, and put its `with` around the code that starts the threads. Items are plain values, such as numbers and records of numbers. To pass a Text or a tile's pixels, send its index in a pool.

| Call | What it does |
|-|-|
| `Queue<T>.new(capacity, blank, producers)` | Makes a queue. `producers` is 1 by default. That or a capacity below 1 panics. `blank` is any T. It fills the unused slots, and is never given out. |
| `push(queue, item)` | Waits for room, adds the item, and returns an outcome. |
| `pop(queue)` | Waits for an item, and returns `:ok(item)` or the reason that there's none. |
| `push_batch(queue, items)` | Adds all of the items, waiting for room as often as it has to. |
| `pop_batch(queue, edit buffer)` | Fills the buffer, waiting for items as often as it has to. |
| `pop_some(queue, edit buffer)` | Waits for one item, and then takes all that are queued and fit. It panics if the buffer's size is 0. |
| `queue.close()` | Refuses new items, and wakes every producer and consumer. Consumers still get what's queued. |
| `queue.sign_off()` | Says that one producer has finished, and closes the queue if it was the last. Each has to call it just once for a slide. On a closed queue it does nothing. |
| `queue.size()`, `capacity()`, `is_closed()` | Report the queue's state at that moment. |

Each push and pop takes a `timeout` for the whole call. It's `forever` by default, and `0s` tries once without waiting for room or items. Any longer one is rounded up to a whole millisecond. A call's outcome is one of these:

| Outcome | Meaning |
|-|-|
| `:done` | It moved all that it was asked to. |
| `:closed` | The queue is closed, or is on another slide than the call's. A consumer only sees this while its slide has no items queued. |
| `:aborted` | The queue has been aborted, so the call moves nothing more. Even an empty batch gets this. |
| `:timed_out` | Its timeout ran out first. |
| `:canceled` | Its task was canceled, or passed a deadline such as `tasks.within`'s. Once a call sees that, it moves nothing more, even if it could. |

The three batch calls return `Moved { count, outcome }`. **Whatever the outcome, exactly the first `count` items were moved,** so handle those before you look at the outcome, even if `tasks.within` returns them as `:cut_short`. A batch may be larger than the queue. If it has to wait, other callers' items may come between its parts.

A program that says `must not panic` can use every call, and can slice its batch or buffer by `count`.

### Seeing a scan through, or aborting it
Every item that the queue accepted is *queued*, *in hand*, *placed* or *reclaimed*. Any pop puts its items in hand, where they take no room, until someone reports them placed. A program that doesn't need these calls can leave them all out.

| Call | What it does |
|-|-|
| `queue.report_placed(count)` | Says that `count` items in hand are placed. It returns false, and changes nothing, if `count` is negative or more than are in hand. It works after a close or an abort. |
| `wait_for_placement(queue)` | Waits until nothing is queued or in hand. It takes a `timeout`, and returns an outcome. |
| `queue.abort()` | Closes the queue for good, and has every push, pop and wait for placement give `:aborted`. It returns false if the queue was already aborted, or is *complete*: closed, with nothing queued or in hand. |
| `reclaim(queue, edit buffer)` | After an abort, moves as many of the oldest queued items as fit to the start of the buffer, and returns their count. Before one, it returns 0. |
| `queue.ledger()` | Returns `Ledger { accepted, queued, in_hand, placed, reclaimed }`, from a single moment, for the items accepted since the queue was made or last reopened. The counts are exact up to the largest Int, 2⁶³ − 1, and stop there. |

So a producer ends with `sign_off` and `wait_for_placement`, a consumer reports each batch once it's placed, and whoever's `abort` returns true calls `reclaim` until that returns 0. src/microscope/scan.stet does all three.

- A wait for placement is `:done` if nothing was queued or in hand at any moment during the call, before any abort, even if more items have come since. It waits for every producer's items, so others that keep the queue busy keep it waiting. A close doesn't end it, and it's never `:closed`.
- After an abort it doesn't wait for the items that are still in hand. The ledger shows those.
- The queue only counts reports, so report each item once. That includes the `count` items of a batch that was cut short.
- Only the wait for placement ever waits. The other four calls and `sign_off` work even in a canceled task, so that it can clean up.

### Reopening for the next slide
| Call | What it does |
|-|-|
| `reopen(queue, producers)` | Moves a complete queue on to the next slide, where it's like a new one of the same capacity: open, with a ledger of zeros, until `producers` more have signed off. `producers` is 1 by default, and below 1 it panics. It returns false, and changes nothing, if the queue is open, has items queued or in hand, or has been aborted. |

So a slide ends with the last `sign_off`, a `wait_for_placement` and a `reopen`. Anyone may reopen, for any number of slides. It never waits, and works even in a canceled task. A program that reopens has to report its items placed.

If the queue is closed and reopened before a waiting call runs again, a push or pop still gives `:closed`, and moves nothing in the next slide. A wait for placement still gives `:done`. That's so even if the next slide has been aborted.

### Keeping to a slide
A new queue is on slide 1, and each accepted reopening adds one. **Only calls that name their slide are kept to it,** so in a program that reopens, name it in every push, pop, sign-off and close.

| Call | What it does |
|-|-|
| `queue.current_slide()` | Returns the slide that the queue is on, as an Int. It never waits. |
| `push(queue, item, slide: 2)`, and likewise the other four pushes and pops | Acts as usual while the queue is on that slide. On any other it gives `:closed` without waiting, and moves nothing. That goes for an empty batch and an aborted queue too. |
| `queue.sign_off_slide(2)`, `queue.close_slide(2)` | Signs off or closes, and returns true, while the queue is on that slide. On any other it returns false, and changes nothing. |

- **Nothing waits for a slide to come.** A caller that's early gets the same `:closed` or false as one that's late. It has to make the call again once its slide has come, so it needs a signal of your own, or has to poll.
- **A caller is early while `queue.current_slide()` is less than its own slide.** Ask before the call, since the slide may come just after a refusal. Once it has come, a `:closed` or a false is final.
- An aborted queue never reaches another slide, so a caller that polls should stop when `wait_for_placement(queue, 0s)` gives `:aborted`.
- A call that names no slide belongs to the one that it finds when it first takes the lock. So a caller that's ahead of the others puts its tiles in their slide. One that's behind may never see `:closed`, and its next push, pop, close or sign-off counts for the new slide.
- Reports, waits for placement, aborts, reclaims and reopenings can't name a slide.

### If a call is stopped
A panic or a limit stops every task in its unit of work, such as a `tasks.isolated` call. A call that's stopped as it waits never returns, so nobody gets its count. The queue goes on working for everyone else.

- **A stopped `pop_batch` strands the items that it had taken.** The queue can't know what became of them, so they stay in hand. Unless someone reports them, no wait for placement is `:done` and reopening is refused. An abort doesn't bring them back, since `reclaim` only gives what's queued. The same goes for items that a consumer had got from any pop, and not yet reported.
- **`pop` and `pop_some` hold nothing while they wait,** and `pop_batch` with a timeout of `0s` doesn't wait for items. So where a stop is possible, use one of those, and report what it gave before you wait again.
- **A stopped `push_batch` leaves the first items that had got in.** They're accepted, and are given out as usual. The rest never go in, and nor does the item of a `push` that's stopped as it waits. Only the ledger's `accepted` shows how far it got, among other producers' items. Its producer hasn't signed off, so someone else has to, or has to close or abort the queue.

### Taking turns
**Tasks on one thread that wait on the same side share what comes.** Call it a *serving* when the other side brings room or items, and the waiting tasks then get to run before it brings more. If n such tasks are the only callers on their side, each that keeps waiting moves at least one item in any 2n servings in a row. That goes for all five pushes and pops, in any mix, so a long batch doesn't keep the turn until it's finished. It holds however many other tasks share their thread, and whatever else is woken there.

To keep that order, a waiter that finds room or items may first *give way* to one that has waited longer: it lets the other ready tasks on its thread run, and looks again. The queue can't tell which thread the longer waiter is on, so if that one is slow to run, a waiter gives way several times, and at most 33. That takes under a microsecond each time, plus however long those tasks run.

It isn't a strict line:
- Nothing is held back for a waiter. A step moves all that it can, and a call that finds room or items takes them at once. So a task that pauses between its calls, and always comes just after a serving, can keep the waiters out.
- Shares between threads may be uneven.
- A call that times out loses its place, and the next one starts at the back. So choose a timeout that lasts 2n servings.
- If another thread brings room or items every 30 µs or so, or faster, one task can keep up without sleeping. The tasks then take turns of a few milliseconds each.

## The microscope
The demo scans a slide of 2,000 by 2,000 tiles as fast as the queue lets it, while three threads stitch them. It exits with 1 if a tile was lost, repeated or out of order. `--help` lists its options for the slide, the threads, the queue and the work for each tile.

    stet build src/microscope/main.stet -o tmp/microscope
    tmp/microscope

It prints something like this:

    scanned   4,000,000 tiles
    stitched  4,000,000 tiles in 0.796 s
    held up   12,539 times by a full queue
    mosaic    7ca5d7877f14beab
    every tile arrived once, and in order

Its scanners sign off, and stay until the tiles are placed. With `--abort-after N`, a stitcher aborts once at least N tiles are placed, and reclaims those that are queued. That run exits with 3, or with 1 if its check fails. It counts only the tiles that the queue accepted as scanned:

    scanned   104,704 tiles
    stitched  100,608 tiles in 0.027 s
    reclaimed 4,096 tiles
    held up   328 times by a full queue
    aborted: every tile was placed or reclaimed once

## Speed
A batch takes the lock once for all the items that it can move. bench/scans.stet passes four million 16-byte tiles through a queue of 1,024, with almost no work for each. These are its times in seconds on four cores, as medians of 21 runs.

    stet build bench/scans.stet -o tmp/scans
    tmp/scans

| Producers and consumers | One at a time | Batches of 16 | Batches of 256 |
|-|-|-|-|
| 1 and 3 | 0.62 | 0.11 | 0.06 |
| 4 and 4 | 0.51 | 0.12 | 0.05 |
| 2 and 32 | 1.31 | 0.32 | 0.16 |

The nine take 3.3 s in all. In an earlier trial, a version whose callers never spin took half as long again. One that put off its wakes took 40% less time, but it left callers asleep who could have proceeded.

A report takes the lock too, so report a batch at a time. Reports cost the demo nothing measurable with its batches of 256, but with `--batch 1` they make it take about half as long again.

Cores that compete for a lock slow each other down, so a blocked caller may spin before it sleeps. It keeps off the lock while the other side is using it flat out, and goes when that stops or the queue has filled or drained. So under a heavy load the sides take turns. Sleepers are woken whether or not anyone is spinning.

A spin ends within some tens of microseconds if the queue stands still. Otherwise it ends after about 0.5 ms, by a count and not by a clock. A queue whose spins are wasted, as when both sides share a thread or items come 100 µs or more apart, soon all but stops making them. At 30 µs apart, each waiting consumer keeps a core busy.

Other tasks on its thread don't run during a spin. In bench/lateness.stet, one task floods the queue with batches of 256 while another thread pops single items. This is how late a task on the producer's thread is, when it sleeps for 1 ms at a time, over five runs on a quiet machine.

| Capacity | Median | Worst |
|-|-|-|
| 1,024 | 0.05 ms | 2.1 ms |
| 100,000 | 0.45 ms | 3.6 ms |
| 1,000,000 | 0.46 ms | 3.6 ms |

Keep the number of threads near the number of cores. A wake reaches everyone who is asleep, so each idle thread adds to its cost. On four cores, the demo takes under a second with 32 stitchers and 4 to 6 s with 96. With 128 stitchers or 128 scanners it takes 7 to 30 s, and now and then more than 100 s.

Idle stitchers cost far more at a small queue, where nearly every tile wakes them all. With `--capacity 1 --rows 200`, which is a tenth of the slide, the demo takes about 1 s with its 3 stitchers, 5 s with 32 and 20 s with 128. So with 128, the whole slide takes minutes.

Sleeping tasks cost in the same way, so limit how many push at once: 4,000 that push one item each take 0.1 s, and 16,000 take 1.4 s.

### On one CPU
**Threads that share one CPU crawl at a small queue, so give it a capacity of at least 256.** They lose about 90 µs each time that it fills and drains. These are the demo's times in seconds for 400,000 tiles, with `--stitchers 1 --rows 200`. slow/one_cpu.sh repeats the first row.

| Capacity | 1 | 4 | 16 | 64 | 256 | 4,096 |
|-|-|-|-|-|-|-|
| One CPU | 36 | 10 | 2.1 | 0.5 | 0.3 | 0.3 |
| Four CPUs | 0.4 | 0.2 | 0.2 | 0.2 | 0.2 | 0.2 |

So on one CPU the whole slide of four million takes about six minutes at a capacity of 1, and under 3 s at 256. A machine whose CPUs are all busy can be slow in the same way.

A step sends its wake while it holds the lock. Linux gives the CPU to the woken thread at once, and Stet has that thread spin for a lock whose holder can't run. By perf, those spins are 81% of the time at a capacity of 1, and the kernel is 11%. A trial that sent its wakes after releasing the lock took 2.1 s. But a caller that's stopped between the two would leave others asleep, and the proof that the very step sends the wake would be lost, so the package doesn't do that.

If the queue has to be small, make its callers tasks on one thread, where a million items pass through a queue of one in 0.5 s. Or start the program with `chrt --batch 0`, under which a woken thread waits for the CPU, and the 36 s becomes 3 s.

## What's proved
A call works in *steps*, and holds the lock for each one. A call that has to wait takes several. The proofs hold for any capacity, whatever other threads do between a call's steps.

**The queue** (boundedqueue.stet and proved.stet)
- Every accepted item is still queued, or has left exactly once, by a pop or a reclaim. Items leave in the order they entered. That holds across reopenings.
- The ledger counts each item accepted since the last reopening in just one state. Its counts agree with what was pushed, popped, reported and reclaimed.
- A step moves as many items as it can, and says exactly how many. Pushes and pops move none after an abort, and reclaims none before one.
- The queue never holds more than its capacity.
- A closed queue stays closed unless it's reopened. Until then it accepts nothing, and it gives out all that it holds before a consumer gets `:closed`.
- A queue for n producers closes at the nth sign-off, whoever makes it, and at no earlier one.
- A report is accepted exactly when its count is from 0 to the number of items in hand.
- An abort is accepted exactly when the queue is neither aborted nor complete. It's final, and drops no item.
- A reopening is accepted exactly when the queue is complete and not aborted. It leaves the queue open, with a ledger of zeros and the given number of producers to sign off.
- A new queue is on slide 1. An accepted reopening adds one, and nothing else changes that number. After the largest Int it wraps around.
- A sign-off or close that names a slide is accepted exactly when the queue is on that slide, and then does what one that names none would.
- A refused report, abort, reopening, sign-off or close changes nothing.

**What a call has moved** (witness.stet)
- `push` has added its item once if it says `:done`, and otherwise not at all. `pop` has removed just the item that it returns, or none.
- Whatever its outcome, `push_batch` has added exactly its first `count` items, in order. `pop_batch`, `pop_some` and `reclaim` have removed exactly the items in `buffer[..count]`, in order, and left the rest of the buffer alone.
- A batch that isn't empty is `:done` exactly when all of it was moved, and `pop_some` exactly when it got anything.
- A push or pop moves items only in its own slide. That's the one that it names, or else the one that its first step finds. Other tasks may run before that step, even on the caller's thread, and may reopen the queue.
- No push, pop or wait for placement closes or reopens the queue.

**Why a call ended,** unless it says `:canceled` (witness.stet)
- A push or pop says `:closed` if its last step found the queue on another slide than its own. If its first step did, it neither spins nor sleeps.
- Otherwise it says `:aborted` exactly when its last step found the queue aborted. It says `:closed` only if that step left the queue closed, and for a pop empty too. It says `:timed_out` only if that step left the queue open, and full for a push or empty for a pop.
- A wait for placement says `:done` exactly when nothing was queued or in hand at some moment from its first step to its last, before any abort. Otherwise it says `:aborted` if the queue is aborted, and `:timed_out` if it isn't.
- When that wait is `:done`, as many items have been reported placed as had been accepted when it began, even if a reopening has since cleared the ledger.

**Sleeping** (boundedqueue.stet)
- A push goes to sleep only after it finds the queue full, and a pop only after it finds it empty. Neither does if it finds the queue closed, or on another slide.
- The very step that brings room or items, or closes or aborts the queue, sends a wake to the pushes or pops that were waiting for it.
- A wait for placement goes to sleep only after it finds that it's neither `:done` nor `:aborted` yet. The very step that makes it one of those sends it a wake.
- The queue never tells a push or pop to begin a spin while another on its side is waiting for a wake.

**Panics.** The package's code never panics, except in `pop_some` with an empty buffer. A capacity or a number of producers below 1 panics in the caller, and a capacity that doesn't fit in memory ends the program. Stet itself may stop a canceled task that goes on calling.

### Where the proofs stop
- **Timeouts and cancels are only tested.** The proofs don't say that a call returns, or when. A call that timed out too early, or said `:canceled` with no cancel, would still meet them.
- **A wake is proved to be sent, and only tested to arrive.** The claims about sleeping name five one-line wrappers in place of the real calls: `sleep_on`, `wake_all_on`, `look`, `placement_goal` and `check_placement`. It's only tested that those do their jobs, and that a call doesn't sleep in some other way, or miss its wake by letting other tasks run just before it sleeps. Stet's lock and its delivery of wakes are taken on trust.
- The proofs in proved.stet and witness.stet are checked for Int items alone, and the rest for the item types that this project uses.
- They assume that a call lasts through fewer than 2⁶⁴ reopenings, and that a wait for placement begins before the ledger's counts reach the largest Int.

## What the compiler checks
None of the package's own code allocates once a queue is made, on any path of any call. `claim never allocates` counts every sleep and wake as an allocation, so only the ring can say it directly. test/no_heap.sh makes that claim of all the calls, for Int, on a copy with a stand-in for std/tasks.

## What's only tested
- That sleepers do wake, that a spin ends, and that timeouts and cancels end a call when they should, with the right one of those two outcomes, and that a canceled call moves nothing more. They're tested with exact simulated times, with racing cores against a plain model and a plain queue, and on real threads.
- That a wait for placement takes its first step before it lets other tasks run, and that the calls which never wait work in a canceled task (test/real_endings.stet, tests/endings.tests and tests/reopening.tests).
- What a stopped call leaves (tests/stops.tests).
- That a spin's pauses add up to 0.53 ms at most. The tests add up what it counts, so they don't depend on the machine. Its looks at the queue take time on top of that.
- That tasks take turns, and that giving way ends. Turns rely on `tasks.sleep(0s)` letting a thread's other ready tasks run, but not on the order in which it resumes them. tests/turns.tests draws mixes of calls and timeouts, and wake_orders.tests draws orders and rivals on other threads. test/real_turns.stet checks real threads, and test/crowded_turns.stet ones with up to 10,000 other tasks.
- That Stet's runtime doesn't allocate for each lock, sleep or wake. It makes a few tables for each thread as it first needs them. test/heap_log.sh passes 50,000 items through a queue of two, and checks that no thread asks for as much as 64 KB in all. It checks 60,000 waits for placement, and a tray of 20,000 slides, in the same way.
- The microscope. It checks the order of tiles as it runs, and checks for lost or repeated ones by a count and a 64-bit checksum.
