# boundedqueue

A slide-scanning microscope can produce tiles faster than its stitching threads can place them, so something has to make it wait. This Stet package is that something: a blocking first-in, first-out queue of fixed capacity, for any number of producers and consumers. They can be threads, or tasks on one thread.

Callers move single items or batches, and can give up after a timeout. The queue can follow each item until it's placed, abort and give back what's queued, and reopen for the next slide. Read [Limits and warnings](#limits-and-warnings) before you rely on it.

## Running the microscope
The demo scans a slide of 2,000 by 2,000 tiles as fast as the queue lets it, while three threads stitch them.

    stet build src/microscope/main.stet -o tmp/microscope
    tmp/microscope

It prints something like this:

    scanned   4,000,000 tiles
    stitched  4,000,000 tiles in 0.796 s
    held up   12,539 times by a full queue
    mosaic    7ca5d7877f14beab
    every tile arrived once, and in order

It exits with 1 if a tile was lost, repeated or out of order, and with 2 if an option is wrong. `--help` lists the options. With `--abort-after N`, a stitcher aborts once at least N tiles are placed, and reclaims those that are queued. That run counts only the tiles that the queue accepted as scanned, and exits with 3 if its check passes.

## Using the queue
Add the package to your program with `stet add PATH_TO_THIS_FOLDER lab/boundedqueue`, and write `  may use tasks` below its new entry in your package.stet. That's the only grant that it needs. A queue is a `locked port`, so declare one for each queue, and put its `with` around the code that starts the threads.

In examples/basic.stet, one thread sends a thousand numbers through a queue of 16, and two others add them up.

```stet
import lab/boundedqueue { Queue }
import cores

locked port Numbers = Queue<Int>

fn produce() {
  for number in 1..=1000 {
    outcome = boundedqueue.push(Numbers, number, timeout: 10s)
    if outcome != :done {
      Log.line("stopped at {number}: {outcome}")
      break
    }
  }

  Numbers.close()
}

fn consume() {
  var buffer = [0; 8], total = 0
  loop {
    moved = boundedqueue.pop_some(Numbers, edit buffer)
    total += buffer[..moved.count].sum()
    if moved.outcome != :done { break }
  }

  Console.print("my share adds up to {total}")
}

fn main() {
  with Numbers = Queue<Int>.new(16, blank: 0) {
    cores.each(3, thread => if thread == 0 { produce() } else { consume() })
  }
}
```

In examples/tray.stet, one queue takes a tray of two slides. The scanner pushes a slide's tiles, signs off, waits until the stitchers have reported them all placed, and reopens the queue for the next.

```stet
import lab/boundedqueue { Queue, Slide }
import cores
import tasks

const slides = 2

locked port Tiles = Queue<Int>

fn scan_tray() {
  for slide in 1..=slides {
    if not scan(slide) {
      _ = Tiles.abort()  // This stops the stitchers.
      return
    }

    Console.print("slide {slide}: {Tiles.ledger().placed} tiles placed")
    if slide < slides and not boundedqueue.reopen(Tiles) { return }
  }
}

// Returns true once all of the slide's tiles are placed.
fn scan(slide: Slide) -> Bool {
  for tile in 0..500 * slide {
    if boundedqueue.push(Tiles, tile, timeout: 10s, slide: slide) != :done { return false }
  }

  Tiles.sign_off_slide(slide) and boundedqueue.wait_for_placement(Tiles, timeout: 10s) == :done
}

fn stitch_tray() {
  var tiles = [0; 8]
  for slide in 1..=slides {
    if not wait_for_slide(slide) { return }
    loop {
      moved = boundedqueue.pop_some(Tiles, edit tiles, slide: slide)
      if moved.outcome != :done { break }

      // A real stitcher would place `tiles[..moved.count]` here.
      if not Tiles.report_placed(moved.count) { panic("a tile was reported twice") }
    }
  }
}

// The queue turns away a caller that's early, so it has to poll. Returns false if it should stop.
fn wait_for_slide(slide: Slide) -> Bool {
  while Tiles.current_slide() < slide {
    if boundedqueue.wait_for_placement(Tiles, timeout: 0s) == :aborted { return false }
    if tasks.sleep(1ms) != :woke { return false }
  }

  true
}

fn main() {
  with Tiles = Queue<Int>.new(16, blank: 0, producers: 1) {
    cores.each(3, thread => if thread == 0 { scan_tray() } else { stitch_tray() })
  }
}
```

It prints:

    slide 1: 500 tiles placed
    slide 2: 1000 tiles placed

## The calls
### Pushing and popping
| Call | What it does |
|-|-|
| `Queue<T>.new(capacity, blank, producers)` | Makes a queue for `producers` producers, or for one if you leave that out. `blank` is any T. It fills the unused slots, and is never given out. |
| `push(queue, item)` | Waits for room, adds the item, and returns an outcome. |
| `pop(queue)` | Waits for an item, and returns `:ok(item)` or the reason that there's none. |
| `push_batch(queue, items)` | Adds all of the items, waiting for room as often as it has to. |
| `pop_batch(queue, edit buffer)` | Fills the buffer, waiting for items as often as it has to. |
| `pop_some(queue, edit buffer)` | Waits for one item, and then takes all that are queued and fit. |
| `queue.size()`, `capacity()`, `is_closed()` | Report the queue's state at that moment. |

The three batch calls return `Moved { count, outcome }`, and a batch may be larger than the queue. Each call that waits takes a `timeout` for the whole call. It's `forever` by default, `0s` tries once without waiting, and any longer one is rounded up to a whole millisecond.

| Outcome | Meaning |
|-|-|
| `:done` | The call moved all that it was asked to. |
| `:closed` | The queue is closed, or is on another slide than the call's. A consumer only sees this while its slide has no items queued. |
| `:aborted` | The queue has been aborted, so the call moves nothing more. |
| `:timed_out` | The call's timeout ran out first. |
| `:canceled` | Its task was canceled, or passed a deadline such as `tasks.within`'s. Once a call sees that, it moves nothing more, even if it could. |

### Ending a slide
Every item that the queue accepted is *queued*, *in hand*, *placed* or *reclaimed*. Any pop puts its items in hand, where they take no room, until someone reports them placed. A queue is *complete* when it's closed, with nothing queued or in hand. A program that never waits for placement or reopens needn't report.

| Call | What it does |
|-|-|
| `queue.close()` | Refuses new items, and wakes every producer and consumer. Consumers still get what's queued. |
| `queue.sign_off()` | Says that one producer has finished, and closes the queue if it was the last. On a closed queue it does nothing. |
| `queue.report_placed(count)` | Says that `count` items in hand are placed, even after a close or an abort. It returns false if `count` is negative or more than are in hand. |
| `wait_for_placement(queue)` | Waits until nothing is queued or in hand. It's `:done` if that was so at any moment during the call, before any abort. A close doesn't end it, and it's never `:closed`. |
| `queue.abort()` | Closes the queue for good, and has every push, pop and wait for placement give `:aborted`. It returns false if the queue is complete or already aborted. |
| `reclaim(queue, edit buffer)` | After an abort, moves as many of the oldest queued items as fit into the buffer, and returns their count. Before one, it returns 0. Whoever's `abort` returned true should call it until it returns 0. |
| `queue.ledger()` | Returns `Ledger { accepted, queued, in_hand, placed, reclaimed }` for the current slide, from a single moment. |

### Going on to the next slide
| Call | What it does |
|-|-|
| `reopen(queue, producers)` | Moves a complete queue on to the next slide, where it's open and has a ledger of zeros. It closes again once `producers` have signed off, or one if you leave that out. It returns false if the queue isn't complete, or has been aborted. |
| `queue.current_slide()` | Returns the slide that the queue is on. A new queue is on slide 1, and each reopening adds one. |
| `push(queue, item, slide: 2)`, and likewise the other pushes and pops | Acts as usual while the queue is on that slide. On any other it moves nothing, and gives `:closed` without waiting, even if the queue is aborted. |
| `queue.sign_off_slide(2)`, `queue.close_slide(2)` | Signs off or closes, and returns true, while the queue is on that slide. On any other it returns false. |

A call that returns false has changed nothing. Only pushes, pops and the wait for placement ever wait. The other calls work even in a canceled task, so that it can clean up.

If the queue is closed and reopened before a waiting call runs again, a push or pop still gives `:closed`, and a wait for placement still gives `:done`. That's so even if the next slide has been aborted.

### Taking turns
Tasks on one thread that wait on the same side share what comes. Call it a *serving* when the other side brings room or items, and the waiting tasks then get to run before it brings more. If n such tasks are the only callers on their side, each that keeps waiting moves at least one item in any 2n servings in a row. That goes for any mix of the five pushes and pops, however many other tasks share the thread.

## Speed
A batch takes the lock once for all the items that it can move. bench/scans.stet passes four million 16-byte tiles through a queue of 1,024, with almost no work for each. These are its times in seconds on four cores, as medians of 21 runs.

    stet build bench/scans.stet -o tmp/scans
    tmp/scans

| Producers and consumers | One at a time | Batches of 16 | Batches of 256 |
|-|-|-|-|
| 1 and 3 | 0.62 | 0.11 | 0.06 |
| 4 and 4 | 0.51 | 0.12 | 0.05 |
| 2 and 32 | 1.31 | 0.32 | 0.16 |

A report takes the lock too, so report a batch at a time. With `--batch 1`, reports make the demo take about half as long again.

## Limits and warnings
### Items and counts
- **Whatever a batch's outcome, exactly its first `count` items were moved.** Handle those before you look at the outcome, even if `tasks.within` returns them as `:cut_short`. If a batch has to wait, other callers' items may come between its parts.
- Items have to be plain values, such as numbers and records of numbers. To pass a Text or a tile's pixels, send its index in a pool.
- It's a panic to give a capacity below 1, a number of producers below 1, or an empty buffer to `pop_some`. A capacity that doesn't fit in memory ends the program, and Stet may stop a canceled task that goes on pushing, popping or waiting.
- The queue only counts sign-offs and reports, and can't tell who makes them. So have each producer sign off just once for a slide, and report each item just once, including those of a batch that was cut short.
- A wait for placement waits for every producer's items, so others that keep the queue busy keep it waiting. After an abort it doesn't wait for the items that are still in hand, which the ledger shows.
- The ledger's counts stop at the largest Int, 2⁶³ − 1. The slide's number wraps around after it.

### Slides
- **Only calls that name their slide are kept to it,** so in a program that reopens, name it in every push, pop, sign-off and close. The other calls can't name one.
- A call that names no slide belongs to the one that it finds when it first takes the lock, and other tasks may run before that. So a caller that's ahead puts its tiles in the others' slide. One that's behind may never see `:closed`, and its next call counts for the new slide.
- **Nothing waits for a slide to come.** A caller that's early gets the same `:closed` or false as one that's late, so it needs a signal of your own, or has to poll as `wait_for_slide` does above. It should ask `current_slide()` before its call, since the slide may come just after a refusal. Once its slide has come, a refusal is final.
- An aborted queue never reaches another slide, so a caller that polls has to check for an abort.

### If a call is stopped
A panic or a limit stops every task in its unit of work, such as a `tasks.isolated` call. A call that's stopped as it waits never returns, so nobody gets its count. The queue goes on working for everyone else.

- **A stopped `pop_batch` strands the items that it had taken.** They stay in hand, as do any that a stopped consumer hadn't yet reported. Unless someone reports them, no wait for placement is `:done` and reopening is refused. An abort doesn't bring them back.
- `pop` and `pop_some` hold nothing while they wait, and `pop_batch` with a timeout of `0s` doesn't wait. So where a stop is possible, use one of those, and report what it gave before you wait again.
- A stopped `push_batch` leaves the first items that had got in, and they're given out as usual. The rest never go in, and nor does the item of a stopped `push`. Only the ledger's `accepted` shows how far it got, among other producers' items. Someone else has to sign off for its producer, or close or abort the queue.

### Turns aren't a strict line
- Nothing is held back for a waiter. A task that polls, or always comes just after a serving, can keep the waiters out.
- Shares between threads may be uneven.
- A call that times out loses its place, so choose a timeout that lasts 2n servings.
- If another thread brings room or items every 30 µs or faster, one task can keep up without sleeping. The tasks then take turns of a few milliseconds each.
- A waiter may *give way* to one that has waited longer, by letting its thread's other ready tasks run. It does that at most 33 times between two sleeps, and each takes under a microsecond, plus however long those tasks run.

### Threads and CPUs
- **A blocked caller may spin before it sleeps, and its thread's other tasks don't run meanwhile.** A spin ends within some tens of microseconds if the queue stands still, and otherwise after about 0.5 ms, by a count and not by a clock. In bench/lateness.stet, a task beside a flooding producer typically runs 0.05 ms late at a capacity of 1,024, and 0.5 ms late at 100,000 or more. The worst was 3.6 ms.
- When items come 30 µs apart, each waiting consumer keeps a core busy. When they come 100 µs or more apart, or both sides share a thread, callers all but stop spinning.
- **Keep the number of threads near the number of cores,** since a wake reaches everyone who is asleep. On four cores, the demo takes under a second with 32 stitchers, and 4 to 6 s with 96. With 128 stitchers or scanners it takes 7 to 30 s, and now and then more than 100 s.
- Idle threads cost far more at a small queue. With `--capacity 1 --rows 200`, which is a tenth of the slide, the demo takes about 1 s with 3 stitchers, 5 s with 32 and 20 s with 128.
- Sleeping tasks cost in the same way, so limit how many push at once. It takes 0.1 s for 4,000 to push one item each, and 1.4 s for 16,000.
- **Threads that share one CPU crawl at a small queue, so give it a capacity of at least 256.** On one CPU, with `--stitchers 1 --rows 200`, the demo takes 36 s at a capacity of 1, 10 s at 4, 2.1 s at 16 and 0.3 s at 256. slow/one_cpu.sh measures that. A machine whose CPUs are all busy can be slow in the same way.
- If the queue has to be small there, make its callers tasks on one thread, where a million items pass through a queue of one in 0.5 s. Or start the program with `chrt --batch 0`, and the 36 s becomes 3 s.

## What's proved
A call works in *steps*, and holds the lock for each one. A call that has to wait takes several. The proofs hold for any capacity, whatever other threads do between a call's steps. `stet prove --thorough` checks them.

**The queue**
- Every accepted item is still queued, or has left exactly once, by a pop or a reclaim. Items leave in the order they entered, even across reopenings. The queue never holds more than its capacity.
- A step moves as many items as it can, and says exactly how many. Pushes and pops move none after an abort, and reclaims none before one.
- The ledger counts each item of the current slide in just one state, and agrees with what was pushed, popped, reported and reclaimed.
- A closed queue accepts nothing, and stays closed unless it's reopened. It gives out all that it holds before a consumer of that slide gets `:closed`. Sign-offs close a queue for n producers at the nth, and no earlier.
- A report, an abort, a reopening, and a sign-off or close that names a slide are each accepted exactly when the tables above say. A refused one changes nothing.
- An abort is final, and drops no item. A reopening adds one to the slide's number, which nothing else changes, and leaves the queue open, with a ledger of zeros and the given number of producers to sign off.

**What a call has moved**
- `push` has added its item once if it says `:done`, and otherwise not at all. `pop` has removed just the item that it returns, or none.
- Whatever its outcome, `push_batch` has added exactly its first `count` items, in order. `pop_batch`, `pop_some` and `reclaim` have removed exactly the items in `buffer[..count]`, in order, and left the rest of the buffer alone.
- A batch that isn't empty is `:done` exactly when all of it was moved, and `pop_some` exactly when it got anything.
- A push or pop moves items only in its own slide. No push, pop or wait for placement closes or reopens the queue.

**Why a call ended,** unless it says `:canceled`
- A push or pop says `:closed` if its last step found the queue on another slide than its own. If its first step did, it neither spins nor sleeps.
- Otherwise it says `:aborted` exactly when its last step found the queue aborted. It says `:closed` only if that step left the queue closed, and for a pop empty too. It says `:timed_out` only if that step left the queue open, and full for a push or empty for a pop.
- A wait for placement says `:done` exactly when nothing was queued or in hand at some moment from its first step to its last, before any abort. By then, as many items have been reported as had been accepted when it began. Otherwise it says `:aborted` if the queue is aborted, and `:timed_out` if it isn't.

**Sleeping**
- A push goes to sleep only after it finds the queue full, and a pop only after it finds it empty. Neither does if it finds the queue closed, or on another slide. A wait for placement goes to sleep only after it finds that it's neither `:done` nor `:aborted` yet.
- The very step that brings what a sleeper is waiting for sends it a wake. So does an abort, and for a push or pop a close.
- The queue never tells a push or pop to begin a spin while another on its side is waiting for a wake.

**Panics and memory**
- The package never panics, apart from the cases under [Items and counts](#items-and-counts). A program that says `must not panic` can use every call, and can slice its batch or buffer by `count`.
- None of the package's own code allocates once a queue is made. test/no_heap.sh has the compiler check that for Int items, on a copy with a stand-in for std/tasks.

**What the proofs assume**
- They take Stet's lock and its delivery of wakes on trust.
- Those about whole calls and histories (witness.stet and proved.stet) are checked for Int items alone, and the rest for the item types that this project uses.
- They assume that a call lasts through fewer than 2⁶⁴ reopenings, and that a wait for placement begins before the ledger's counts reach the largest Int.

## What's only tested
`stet test --thorough --scripts` runs the tests. They use exact simulated times, cores that race against a plain model and a plain queue, and real threads.

- **Timeouts and cancels are only tested.** The proofs don't say that a call returns, or when. A call that timed out too early, said `:canceled` with no cancel, or moved an item after one would still meet them.
- **A wake is proved to be sent, and only tested to arrive.** The claims about sleeping name five one-line wrappers in place of the real calls: `sleep_on`, `wake_all_on`, `look`, `placement_goal` and `check_placement`. It's only tested that those do their jobs, and that a call doesn't sleep in some other way, or miss its wake by letting other tasks run just before it sleeps.
- **Taking turns is only tested,** with drawn mixes of calls, timeouts and wake orders, and on real threads with up to 10,000 other tasks. It relies on `tasks.sleep(0s)` letting a thread's other ready tasks run, but not on the order in which they're resumed.
- Tests show that giving way ends, and that a spin's pauses add up to 0.53 ms at most. Its looks at the queue take time on top of that.
- Tests show what a stopped call leaves, that the calls which never wait work in a canceled task, and that a wait for placement takes its first step before it lets other tasks run.
- test/heap_log.sh shows that Stet's runtime doesn't allocate for each lock, sleep or wake. No thread asks for as much as 64 KB over 50,000 items, 60,000 waits for placement or 20,000 slides.
- The microscope is only tested. It checks the order of tiles as it runs, and checks for lost or repeated ones by a count and a 64-bit checksum.
