// The life of a push or pop, from its first attempt to its outcome.
//
// 1. It makes an *attempt*, which is one of the steps in moving.stet. Most calls end there.
// 2. If that's blocked, the call *looks* at the queue, under the lock, and does as it's advised. It
//    may *watch*, which is to spin for a while (pacing.stet), *sleep* until it's woken, or *give
//    way* to a caller that has waited longer (line.stet). After each of those it looks again.
// 3. Once it's told to *go*, it makes another attempt. If that's blocked too, because another
//    caller got there first or a batch has more to move, it goes back to 2.
// 4. If its own timeout runs out, it leaves the line, and makes one last attempt. If its task is
//    canceled, it leaves the line and makes none.
//
// `keep_trying` is the whole of that, and `wait_for_turn` is 2. They run with the lock released.

part of boundedqueue

internal type Side = producers | consumers

// Makes attempts until one isn't blocked, the time is up or the task is canceled. It's inline so
// that an importer's proof can follow a count through its loop.
inline fn keep_trying<T: Plain, R: Plain>(
  queue: port Queue<T>,
  side: Side,
  named: Slide?,
  timeout: Duration,
  attempt: nonblocking fn(Slide?) -> Attempt<R>,
) -> Popped<R> uses tasks {
  // Without this, a task that's never blocked would hog its core, and never see a cancel.
  if not tasks.may_wait() { return :canceled }

  var latest = attempt(named)
  if latest is :done(value) { return :ok(value) }  // The match below would copy an item once more.
  if latest is :blocked(slide) and timeout > 0s {
    var waiter = Waiter.new()
    tasks.limit_waits(timeout, () => {
      while wait_for_turn(queue, side, slide, edit waiter) {
        invariant latest is :blocked(_)

        latest = attempt(slide)
        if latest is not :blocked(_) { break }
      }
    })

    if latest is :blocked(_) {
      while queue.leave_line(side, edit waiter) is :give_way and give_way() {}
      if tasks.is_canceled() { return :canceled }
      latest = attempt(slide)
    }
  }

  match latest {
    :done(value) => :ok(value)
    :closed => :closed
    :aborted => :aborted
    :blocked(_) => if tasks.is_canceled() { :canceled } else { :timed_out }
  }
}

// Looks, and does as it's advised, until another attempt is worth making. Returns false if a
// deadline or a cancel comes first.
fn wait_for_turn<T: Plain>(
  queue: port Queue<T>,
  side: Side,
  slide: Slide,
  edit waiter: Waiter,
) -> Bool uses tasks {
  // A caller only sleeps on the key that a look just gave it, so Queue's claims cover its sleep.
  claim before sleep_on(key) { last look returned :sleep(given) and given == key }

  // It keeps the place and the role that each look leaves it with. So one that has been woken says
  // so, or it could be made to wait out every burst.
  claim before look(_, _, _, asker) { is_as_last_left(asker) }

  // One whose sleep is cut short gives up.
  claim before look(_, _, _, _) { not sleep_on returned false }

  waiter = Waiter.new()

  // A long batch may go from watch to watch and never sleep, so this lets other tasks run.
  if not tasks.may_wait() { return false }

  // No wake is missed between a look and the sleep, as long as nothing else waits there.
  loop {
    invariant is_as_last_left(waiter)

    match look(queue, side, slide, edit waiter) {
      :watch => {
        waiter.watch.spin()
        if tasks.is_canceled() { waiter.watch.stop() }
      }
      :sleep(key) => if not sleep_on(key) { return false }
      :give_way => if not give_way() { return false }
      :go => break
    }
  }

  // A deadline may have ended the watch, or a cancel may have come after the wake. An item that was
  // moved then could be lost, since whoever cancels a call may drop its result.
  not tasks.is_canceled()
}

spec fn is_as_last_left(waiter: Waiter) -> Bool {
  if look called {
    last look(_, _, _, left) returned _
      and waiter.is_in_line() == left.is_in_line()
      and waiter.watch.role == left.watch.role
  } else {
    not waiter.is_in_line()
  }
}

// Lets the other ready tasks on this thread run. Returns false at a deadline or a cancel.
fn give_way() -> Bool uses tasks { tasks.sleep(0s) is :woke }

// Claims name these four, since they can't ask about the calls of a port parameter or std/tasks.
fn look<T: Plain>(queue: port Queue<T>, side: Side, slide: Slide, edit waiter: Waiter) -> Advice {
  queue.advise(side, slide, edit waiter)
}

fn placement_goal<T: Plain>(queue: port Queue<T>) -> Goal? { queue.placement_goal() }

fn check_placement<T: Plain>(queue: port Queue<T>, goal: Goal) -> Placement {
  queue.check_placement(goal)
}

fn sleep_on(key: tasks.Notify) -> Bool uses tasks { key.wait() is :woke }

// The step that answers a look, from a caller that was blocked in `slide`.
internal fn Queue.advise(edit self, side: Side, slide: Slide, edit waiter: Waiter) -> Advice
    uses tasks {
  spec earlier = old waiter

  claim identical(@items(), (old self).items())
  claim if result is :sleep(key) {
    sleepers = if earlier.is_in_line() { @line_of(side).front } else { @line_of(side).back }
    sleepers.has_waiters and key == sleepers.key
  }

  claim if result is not :watch {
    (result is :sleep(_)) == (@blocks(side) and not is_elsewhere(self, slide))
  }

  // A close or a cancel ends a watch, and a woken caller that can proceed doesn't begin one.
  claim if @closed or is_elsewhere(self, slide) { result is :go }
  claim if earlier.watch.must_stop { result is not :watch }
  claim if earlier.watch.role is :off_duty and not @blocks(side) { result is :go | :give_way }

  // Nor does any caller while another on its side is asleep.
  claim if (old self).line_of(side).has_waiters() and result is :watch { earlier.watch.is_on() }

  // A caller is in line from its first sleep until it goes, and is off duty whenever it's resumed.
  claim waiter.is_in_line() == (result is :sleep(_) or (earlier.is_in_line() and result is not :go))
  claim if result is not :watch { waiter.watch.role is :off_duty }

  // Giving way is always counted, and a waiter's type limits that count.
  claim if result is :give_way { waiter.yields == earlier.yields + 1 }
  claim if result is :watch { waiter.yields == earlier.yields }

  claim never panics

  match side {
    :producers => @producers_line.advise(edit waiter, @sight_of(@capacity() - @size(), slide))
    :consumers => @consumers_line.advise(edit waiter, @sight_of(@size(), slide))
  }
}

// The step that ends a wait that was cut short. It says to go, or to give way and take it again.
internal fn Queue.leave_line(edit self, side: Side, edit waiter: Waiter) -> Advice uses tasks {
  claim identical(@items(), (old self).items())
  claim never panics

  match side {
    :producers => @producers_line.leave(edit waiter, @capacity() - @size())
    :consumers => @consumers_line.leave(edit waiter, @size())
  }
}

fn Queue.sight_of(self, available: Size, slide: Slide) -> Sight {
  require available <= @capacity()

  Sight {
    available,
    capacity: @capacity(),
    is_closed: @closed or @is_elsewhere(slide),
    steps: @steps,
  }
}
