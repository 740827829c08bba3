// The life of a push or pop, from its first attempt to its outcome.
//
// 1. It makes an *attempt*, which is one of the steps in moving.stet. Most calls end there.
// 2. If that's blocked, the call *looks* at the queue, under the lock, and does as it's advised. It
//    may *watch*, which is to spin for a while (pacing.stet), *sleep* until it's woken, or *give
//    way* to a caller that has waited longer (line.stet). After each of those it looks again.
// 3. Once it's told to *go*, it makes another attempt. If that's blocked too, because another
//    caller got there first or a batch has more to move, it goes back to 2.
// 4. If its own timeout runs out, it leaves the line, and makes one last attempt. If its task is
//    canceled, it leaves the line and makes none.
//
// `keep_trying` is the whole of that, and `wait_for_turn` is 2. They run with the lock released.

part of boundedqueue

internal type Side = producers | consumers

// Makes attempts until one isn't blocked, the time is up or the task is canceled. It's inline so
// that an importer's proof can follow a count through its loop.
inline fn keep_trying<T: Plain, R: Plain>(
  queue: port Queue<T>,
  side: Side,
  named: Slide?,
  timeout: Duration,
  attempt: nonblocking fn(Slide?) -> Attempt<R>,
) -> Popped<R> uses tasks {
  // Without this, a task that's never blocked would hog its core, and never see a cancel.
  if not tasks.may_wait() { return :canceled }

  var latest = attempt(named)
  if latest is :done(value) { return :ok(value) }  // By the match below, an item is copied twice.
  if latest is :blocked(slide) and timeout > 0s {
    var place = Place.new()
    tasks.limit_waits(timeout, () => {
      while wait_for_turn(queue, side, slide, edit place) {
        invariant latest is :blocked(_)

        latest = attempt(slide)
        if latest is not :blocked(_) { break }
      }
    })

    if latest is :blocked(_) {
      if not wait_for_last_turn(queue, side, edit place) { return :canceled }
      latest = attempt(slide)
    }
  }

  match latest {
    :done(value) => :ok(value)
    :closed => :closed
    :aborted => :aborted
    :blocked(_) => if tasks.is_canceled() { :canceled } else { :timed_out }
  }
}

// Follows a wait that was cut short, and returns false if the task is canceled.
fn wait_for_last_turn<T: Plain>(queue: port Queue<T>, side: Side, edit place: Place) -> Bool
    uses tasks {
  while queue.give_up(side, edit place) and tasks.sleep(0s) is :woke {}
  not tasks.is_canceled()
}

// Watches, sleeps or gives way until another attempt is worth making. Returns false if a deadline
// or a cancel comes first.
fn wait_for_turn<T: Plain>(
  queue: port Queue<T>,
  side: Side,
  slide: Slide,
  edit place: Place,
) -> Bool uses tasks {
  // A caller only sleeps on the key that a look just gave it, so Queue's claims cover its sleep.
  claim before sleep_on(key) { last look returned :sleep(given) and given == key }

  // One that has been woken says so, or it could be made to wait out every burst.
  claim before watch(_, _, _, woken, _) { woken == (sleep_on called) }

  // One whose sleep is cut short gives up.
  claim before look(_, _, _, _, _) { not sleep_on returned false }

  // A long batch may go from watch to watch and never sleep, so this lets other tasks run.
  if not tasks.may_wait() { return false }

  // No wake is missed between the last look and the sleep, as long as nothing else waits there.
  var was_woken = false
  loop {
    invariant was_woken == (sleep_on called)

    match watch(queue, side, slide, was_woken, edit place) {
      :sleep(key) => {
        if not sleep_on(key) { return false }
        was_woken = true
      }
      :give_way => if tasks.sleep(0s) is not :woke { return false }
      else => break
    }
  }

  // A deadline may have ended the watch, or a cancel may have come after the wake. An item that was
  // moved then could be lost, since whoever cancels a call may drop its result.
  not tasks.is_canceled()
}

// Looks until the caller is told to do something other than watch. It never waits.
fn watch<T: Plain>(
  queue: port Queue<T>,
  side: Side,
  slide: Slide,
  was_woken: Bool,
  edit place: Place,
) -> Advice uses tasks {
  var waiter = Waiter.new(was_woken)
  loop {
    advice = look(queue, side, slide, edit waiter, edit place)
    if advice is not :watch { return advice }
    waiter.spin()
    if tasks.is_canceled() { waiter.stop_watching() }
  }
}

// Claims name these four, since they can't ask about the calls of a port parameter or std/tasks.
fn look<T: Plain>(
  queue: port Queue<T>,
  side: Side,
  slide: Slide,
  edit waiter: Waiter,
  edit place: Place,
) -> Advice {
  queue.look(side, slide, edit waiter, edit place)
}

fn placement_goal<T: Plain>(queue: port Queue<T>) -> Goal? { queue.placement_goal() }

fn check_placement<T: Plain>(queue: port Queue<T>, goal: Goal) -> Placement {
  queue.check_placement(goal)
}

fn sleep_on(key: tasks.Notify) -> Bool uses tasks { key.wait() is :woke }

// Tells a caller that was blocked in `slide` what to do next.
internal fn Queue.look(
  edit self,
  side: Side,
  slide: Slide,
  edit waiter: Waiter,
  edit place: Place,
) -> Advice uses tasks {
  claim identical(@items(), (old self).items())
  claim if result is :sleep(key) {
    sleepers = @condition_of(side)
    sleepers.has_waiters
      and key == if (old waiter).was_woken { sleepers.front } else { sleepers.back }
  }

  claim if result is not :watch { (result is :sleep(_)) == (@blocks(side) and slide == @slide) }

  // A close or a cancel ends a watch, and a woken caller that can proceed doesn't begin one.
  claim if @closed or slide != @slide { result is :go }
  claim if (old waiter).must_stop { result is not :watch }
  claim if (old waiter).role is :off_duty and not @blocks(side) { result is :go | :give_way }

  // Nor does any caller while another on its side is asleep.
  claim if (old self).condition_of(side).has_waiters and result is :watch {
    (old waiter).is_watching()
  }

  // Giving way is always counted, and a place's type limits that count.
  claim if result is :give_way { place.yields == (old place).yields + 1 }
  claim if result is :watch { place.yields == (old place).yields }

  claim never panics

  match side {
    :producers => @has_room.advise(edit waiter, edit place, @sight_of(@capacity() - @size(), slide))
    :consumers => @has_items.advise(edit waiter, edit place, @sight_of(@size(), slide))
  }
}

// Ends a wait that was cut short. Returns whether the caller should give way and ask again.
internal fn Queue.give_up(edit self, side: Side, edit place: Place) -> Bool uses tasks {
  claim identical(@items(), (old self).items())
  claim never panics

  match side {
    :producers => @has_room.give_up(edit place, @capacity() - @size())
    :consumers => @has_items.give_up(edit place, @size())
  }
}

fn Queue.sight_of(self, available: Size, slide: Slide) -> Sight {
  require available <= @capacity()

  Sight { available, capacity: @capacity(), is_closed: @closed or slide != @slide, steps: @steps }
}
