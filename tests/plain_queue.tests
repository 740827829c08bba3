// Compares the queue with a plain one, whose callers sleep as soon as they're blocked and are all
// woken by every change. Watching takes no simulated time, so the two have to move each item at the
// same moment. A caller that's left asleep even for a while shows up as a late item.
import boundedqueue { Queue }
import cores
import sim
import tasks

locked port Fast = Queue<Int>
locked port Plain = PlainQueue { key, try_push, try_pop, close }

type PlainQueue { changed: tasks.Notify, capacity: Int, size: Int = 0, is_closed: Bool = false }
type Attempt = done | closed | blocked

fn PlainQueue.key(self) -> tasks.Notify { @changed }

fn PlainQueue.try_push(edit self) -> Attempt {
  if @is_closed { return :closed }
  if @size == @capacity { return :blocked }
  @size += 1
  @changed.wake_all()
  :done
}

fn PlainQueue.try_pop(edit self) -> Attempt {
  if @size == 0 {
    return if @is_closed { :closed } else { :blocked }
  }

  @size -= 1
  @changed.wake_all()
  :done
}

fn PlainQueue.close(edit self) {
  @is_closed = true
  @changed.wake_all()
}

fn plainly(attempt: nonblocking fn() -> Attempt) -> Bool {
  var latest: Attempt = :blocked
  _ = Plain.key().wait_until(forever, () => {
    latest = attempt()
    latest is not :blocked
  })

  latest is :done
}

type Few = Int where 1 <= it <= 4
type Ticks = Int where 0 <= it <= 2

// The threads of a side are all alike, so it makes no difference which of them is served first.
data Crew { threads: Few, start: Ticks, rest: Ticks }
data Load { capacity: Few, producers: Crew, consumers: Crew }

// The queue is closed between two ticks, so that no call ties with that.
const tick = 2ms
const closing_time = 9ms

locked port Diary = Times { add_push, add_pop, all }

data Times { pushes: List<Duration> = [], pops: List<Duration> = [] }

fn Times.add_push(edit self, time: Duration) { @pushes.push(time) }

fn Times.add_pop(edit self, time: Duration) { @pops.push(time) }

fn Times.all(self) -> Times { self }

fn times_of(
  load: Load,
  push: concurrent fn() -> Bool,
  pop: concurrent fn() -> Bool,
  close: concurrent fn(),
) -> Times {
  start = Clock.monotonic()
  closer = load.producers.threads + load.consumers.threads
  with Diary = Times {} {
    cores.each(closer + 1, thread => {
      if thread == closer {
        sim.sleep(closing_time)
        close()
      } else if thread < load.producers.threads {
        sim.sleep(tick * load.producers.start)
        while push() {
          Diary.add_push(Clock.monotonic() - start)
          sim.sleep(tick * load.producers.rest)
        }
      } else {
        sim.sleep(tick * load.consumers.start)
        while pop() {
          Diary.add_pop(Clock.monotonic() - start)
          sim.sleep(tick * (1 + load.consumers.rest))
        }
      }
    })

    Diary.all()
  }
}

test "each item moves at the same moment as in a plain queue" (load: Load) {
  sim.set_max_delay(0ms)
  with Fast = Queue<Int>.new(load.capacity, -1),
      Plain = PlainQueue { changed: tasks.Notify.new(), capacity: load.capacity } {
    expected = times_of(
      load,
      () => plainly(() => Plain.try_push()),
      () => plainly(() => Plain.try_pop()),
      () => Plain.close(),
    )

    actual = simulate(
      only: [],
      () => times_of(
        load,
        () => boundedqueue.push(Fast, 7) == :done,
        () => boundedqueue.pop(Fast) == :ok(7),
        () => Fast.close(),
      ),
    )

    expect actual == expected
  }
}
