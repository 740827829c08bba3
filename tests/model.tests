// Compares the queue with a model that takes one call at a time, while several cores call at once.
import boundedqueue { Ledger, Outcome, Queue }
import concurrency_check { Timing }
import cores
import sim
import tasks
import ./helpers { Numbers }
import ./transfers { BatchSize, SmallCapacity, Transfer, pop_as, push_as }

// A call that takes effect in one step. `push_batch` and `pop_batch` only do so if they can't wait.
type Step =
  | push(NearSlide?)
  | push_batch(BatchSize, NearSlide?)
  | pop(NearSlide?)
  | pop_batch(BatchSize, NearSlide?)
  | pop_some(BatchSize, NearSlide?)
  | close(NearSlide?)
  | sign_off(NearSlide?)
  | report(Few)
  | wait
  | ledger
  | abort
  | reclaim(Few)
  | reopen(Producers)
  | current_slide

type Few = Int where 0 <= it <= 2
type NearSlide = Int where 1 <= it <= 2
type Producers = Int where 1 <= it <= 3

type Answer =
  | moved(Transfer)
  | accepted(Bool)
  | waited(Outcome)
  | counts(Ledger)
  | reclaimed(List<Int>)
  | slide(Int)

// A push's numbers count up from `first`.
fn take_step(step: Step, first: Int) -> Answer {
  match step {
    :push(slide) => :moved(push_as(:push, first, 5ms, slide))
    :push_batch(size, slide) => :moved(push_as(:push_batch(size), first, 0s, slide))
    :pop(slide) => :moved(pop_as(:pop, 5ms, slide))
    :pop_batch(size, slide) => :moved(pop_as(:pop_batch(size), 0s, slide))
    :pop_some(size, slide) => :moved(pop_as(:pop_some(size), 5ms, slide))
    :close(some(slide)) => :accepted(Numbers.close_slide(slide))
    :close(none) => {
      Numbers.close()
      :accepted(true)
    }
    :sign_off(some(slide)) => :accepted(Numbers.sign_off_slide(slide))
    :sign_off(none) => {
      Numbers.sign_off()
      :accepted(true)
    }
    :report(count) => :accepted(Numbers.report_placed(count))
    :wait => :waited(boundedqueue.wait_for_placement(Numbers, 5ms))
    :ledger => :counts(Numbers.ledger())
    :abort => :accepted(Numbers.abort())
    :reclaim(size) => {
      var buffer = List.filled(size, -2)
      count = boundedqueue.reclaim(Numbers, edit buffer)
      :reclaimed(copy buffer[..count])
    }
    :reopen(producers) => :accepted(boundedqueue.reopen(Numbers, producers))
    :current_slide => :slide(Numbers.current_slide())
  }
}

// A queue for one caller at a time, written from the specification.
data Model {
  capacity: Int,
  slide: Int = 1,
  items: List<Int> = [],
  is_closed: Bool = false,
  is_aborted: Bool = false,
  producers: Int = 1,
  accepted: Int = 0,
  in_hand: Int = 0,
  placed: Int = 0,
  reclaimed: Int = 0,
}

fn Model.take_step(edit self, step: Step, first: Int) -> Answer {
  match step {
    :push(slide) => :moved(@refusal(slide) else @add(first, 1))
    :push_batch(size, slide) => :moved(@refusal(slide) else @add(first, size))
    :pop(slide) => :moved(@refusal(slide) else @remove(1, 1))
    :pop_batch(size, slide) => :moved(@refusal(slide) else @remove(size, size))
    :pop_some(size, slide) => :moved(@refusal(slide) else @remove(1, size))
    :close(some(slide)) | :sign_off(some(slide)) if slide != @slide => :accepted(false)
    :close(_) => {
      @is_closed = true
      :accepted(true)
    }
    :sign_off(_) => {
      @producers -= 1
      if @producers == 0 { @is_closed = true }
      :accepted(true)
    }
    :report(count) if count > @in_hand => :accepted(false)
    :report(count) => {
      @in_hand -= count
      @placed += count
      :accepted(true)
    }
    :wait => :waited(@end_of_wait() else :timed_out)
    :ledger => :counts(Ledger {
      accepted: @accepted,
      queued: @items.size,
      in_hand: @in_hand,
      placed: @placed,
      reclaimed: @reclaimed,
    })
    :abort if @is_aborted or (@is_closed and @placed == @accepted) => :accepted(false)
    :abort => {
      @is_closed = true
      @is_aborted = true
      :accepted(true)
    }
    :reclaim(size) => {
      items = @take_oldest(if @is_aborted { size } else { 0 })
      @reclaimed += items.size
      :reclaimed(items)
    }
    :reopen(_) if @is_aborted or not @is_closed or @placed < @accepted => :accepted(false)
    :reopen(producers) => {
      self = Model { capacity: @capacity, slide: @slide + 1, producers }
      :accepted(true)
    }
    :current_slide => :slide(@slide)
  }
}

// Returns how a push or pop ends if it may move nothing at all.
fn Model.refusal(self, slide: NearSlide?) -> Transfer? {
  if (slide else @slide) != @slide { return Transfer { items: [], outcome: :closed } }
  if @is_aborted { Transfer { items: [], outcome: :aborted } } else { none }
}

fn Model.add(edit self, first: Int, size: Int) -> Transfer {
  var items = List<Int>()
  for item in first..first + size {
    if @is_closed { return Transfer { items, outcome: :closed } }
    if @items.size == @capacity { return Transfer { items, outcome: :timed_out } }
    @items.push(item)
    @accepted += 1
    items.push(item)
  }

  Transfer { items, outcome: :done }
}

fn Model.take_oldest(edit self, at_most: Int) -> List<Int> {
  var items = List<Int>()
  while items.size < at_most and not @items.is_empty() { items.push(@items.remove(0)) }
  items
}

fn Model.remove(edit self, at_least: Int, at_most: Int) -> Transfer {
  items = @take_oldest(at_most)
  @in_hand += items.size
  if items.size >= at_least { return Transfer { items, outcome: :done } }
  Transfer { items, outcome: if @is_closed { :closed } else { :timed_out } }
}

// Returns how a wait for placement ends at this moment, or none if it goes on.
fn Model.end_of_wait(self) -> Outcome? {
  if @is_aborted { :aborted } else if @placed == @accepted { :done } else { none }
}

// Takes a step on both the queue and the model.
fn Model.follow(edit self, step: Step, first: Int) {
  expected = @take_step(step, first)
  expect take_step(step, first) == expected
}

fn Model.begin_with(edit self, in_hand: Few, queued: Few) {
  for n in 0..in_hand + queued {
    @follow(:push(none), -10 - n)
    if n < in_hand { @follow(:pop(none), 0) }
  }
}

// Has three cores take their steps at once, on a queue that's in the same state as `start`.
fn race_steps(start: Model, callers: [List<Step>]) {
  pace = Timing { gaps: [0ms, 1ms, 3ms] }
  records = simulate(only: [], () => cores.map([0, 1, 2], caller => {
    List.filled_by(callers[caller].size, n => {
      request = (callers[caller][n], caller * 100 + n * 10)
      concurrency_check.call(request, pace, ((step, first)) => take_step(step, first))
    })
  }))

  violation = concurrency_check.find_violation(
    start,
    concurrency_check.merge(records),
    (edit model, call) => call.result == model.take_step(call.request.0, call.request.1),
  )

  expect violation is none
}

// Picks a step of a program that only pushes, pops and closes. A `where` on Step could say that,
// but then most of what's drawn would be thrown away.
data Pick { kind: Int where 0 <= it < 6, size: BatchSize }
type Picks = List<Pick> where it.size <= 4

fn Pick.step(self) -> Step {
  steps: [Step; 6] = [
    :push(none),
    :push_batch(@size, none),
    :pop(none),
    :pop_batch(@size, none),
    :pop_some(@size, none),
    :close(none),
  ]
  steps[@kind]
}

test "overlapping calls act as if they came one at a time" (
  capacity: SmallCapacity,
  callers: [Picks; 3],
) {
  with Numbers = Queue<Int>.new(capacity, -1) {
    race_steps(Model { capacity }, callers.map(picks => picks.map(pick => pick.step())))
  }
}

test "calls that end a scan also act as if they came one at a time" (
  producers: Producers,
  in_hand: Few,
  queued: Few,
  callers: [[Step; 4]; 3],
) {
  var start = Model { capacity: 2, producers }
  with Numbers = Queue<Int>.new(2, -1, producers) {
    start.begin_with(in_hand, queued)
    race_steps(start, callers.map(steps => steps.list()))
  }
}

// Steps that are drawn at random seldom complete a slide and reopen, so one caller tries just that.
test "calls that overlap a reopening also act as if they came one at a time" (
  producers: Producers,
  in_hand: Few,
  next: Step,
  others: [[Step; 4]; 2],
) {
  var start = Model { capacity: 2 }
  with Numbers = Queue<Int>.new(2, -1) {
    start.begin_with(in_hand, queued: 0)
    race_steps(start, [
      [:sign_off(none), :report(in_hand), :reopen(producers), next],
      others[0].list(),
      others[1].list(),
    ])
  }
}

// A waiter begins before each round. Most steps don't wait, so it seldom runs inside one.
test "each wait for placement ends as and when the model says" (
  producers: Producers,
  in_hand: Few,
  rounds: [[Step; 4]; 4],
) {
  sim.set_max_delay(0ms)
  start = Clock.monotonic()
  var model = Model { capacity: 2, producers }, expected = List<(Outcome, Duration)>()
  with Numbers = Queue<Int>.new(2, -1, producers) {
    model.begin_with(in_hand, each(0, 1))
    (_, actual) = tasks.all(
      () => for round, steps in rounds {
        if model.end_of_wait() is some(outcome) { expected.push((outcome, 2s * round)) }
        sim.sleep(start + 2s * round + 1s - Clock.monotonic())
        for n, step in steps {
          model.follow(step, round * 100 + n * 10)
          if model.end_of_wait() is some(outcome) {
            expected.grow_to(round + 1, (outcome, Clock.monotonic() - start))
          }
        }
      },
      () => tasks.map_index(rounds.size, round => {
        sim.sleep(2s * round)
        outcome = boundedqueue.wait_for_placement(Numbers, 1m - 2s * round)
        (outcome, Clock.monotonic() - start)
      }),
    )

    expected.grow_to(rounds.size, (:timed_out, 1m))
    expect actual == expected
  }
}
