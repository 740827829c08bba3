// Callers on several cores use one queue at once, in many simulated orders. These tests see only
// what a user of the package sees. A lost wake shows up as a task that waits forever.
import boundedqueue { Queue }
import cores
import sim
import tasks
import ./helpers { Numbers }
import ./transfers { PopStyle, PushStyle, SmallCapacity, Transfer, pop_as, push_as }

// Whether a caller waits for as long as it takes, or gives up soon in one of two ways.
type Patience = endless | timeout | cancel

fn with_patience(patience: Patience, call: fn(Duration) -> Transfer) -> Transfer {
  match patience {
    :endless => call(forever)
    :timeout => call(1ms * Sim.below(4))
    :cancel => tasks.limit_waits(1ms * (1 + Sim.below(4)), () => call(forever))
  }
}

type Role = producer(Int) | consumer(Int) | closer

data Plan {
  capacity: SmallCapacity,
  producers: [(PushStyle, Patience); 2],
  consumers: [(PopStyle, Patience); 2],
  closes_early: Bool,
}

locked port Finishers = Tally { add }

type Tally { count: Int = 0 }

fn Tally.add(edit self) -> Int {
  @count += 1
  @count
}

// Plays one part in a plan, and returns the items that it moved. A producer's numbers count up from
// a hundred times its own.
fn play(plan: Plan, role: Role) -> List<Int> {
  var items = List<Int>()
  match role {
    :producer(number) => {
      (style, patience) = plan.producers[number]
      for _ in 0..3 {
        pushed =
          with_patience(patience, timeout => push_as(style, number * 100 + items.size, timeout))
        if patience == :endless and not plan.closes_early { expect pushed.outcome == :done }
        items.extend(pushed.items)
        expect Numbers.size() <= plan.capacity
      }

      if Finishers.add() == plan.producers.size { Numbers.close() }
    }
    :consumer(number) => {
      (style, patience) = plan.consumers[number]
      loop {
        popped = with_patience(patience, timeout => pop_as(style, timeout))
        items.extend(popped.items)
        if popped.outcome == :closed { break }
        if popped.outcome != :done {
          expect patience != :endless
          sim.sleep(50ms)
        }
      }
    }
    :closer => if plan.closes_early {
      sim.sleep(1ms * Sim.below(5))
      Numbers.close()
    }
  }

  items
}

fn check_delivery(plan: Plan) {
  roles: List<Role> = [:producer(0), :producer(1), :consumer(0), :consumer(1), :closer]
  with Numbers = Queue<Int>.new(plan.capacity, -1), Finishers = Tally {} {
    moved = simulate(only: [], () => cores.map(roles, role => play(plan, role)))
    expect (moved[2] + moved[3]).sorted() == moved[0] + moved[1]
    for received in moved[2..4] {
      for producer in 0..2 { expect received.filter(n => n / 100 == producer).is_sorted() }
    }
  }
}

test "every accepted item is delivered once, and in its producer's order" (plan: Plan) {
  check_delivery(plan)
}

test "nobody is left asleep at a queue of one, where nearly every call waits" {
  check_delivery(Plan {
    capacity: 1,
    producers: [(:push, :endless), (:push_batch(2), :endless)],
    consumers: [(:pop, :endless), (each(:pop_batch(2), :pop_some(2)), :endless)],
    closes_early: each(false, true),
  })
}

test "no waiter on another core sleeps through the last report or an abort" {
  aborts = each(false, true)
  with Numbers = Queue<Int>.new(1, -1) {
    expect boundedqueue.push(Numbers, 7) == :done and boundedqueue.pop(Numbers) == :ok(7)
    simulate(only: [], () => cores.each(3, thread => if thread == 0 {
      expect if aborts { Numbers.abort() } else { Numbers.report_placed(1) }
    } else {
      expect boundedqueue.wait_for_placement(Numbers) == if aborts { :aborted } else { :done }
    }))
  }
}

test "no caller on another core sleeps through a close that's followed by a reopening" {
  style: PopStyle = each(:pop, :pop_batch(2), :pop_some(2))
  with Numbers = Queue<Int>.new(1, -1) {
    expect boundedqueue.push(Numbers, 7) == :done and boundedqueue.pop(Numbers) == :ok(7)
    simulate(only: [], () => cores.each(3, thread => match thread {
      0 => {
        sim.sleep(1m)  // The other two are waiting by then.
        Numbers.sign_off()
        expect Numbers.report_placed(1) and boundedqueue.reopen(Numbers)
        expect boundedqueue.push(Numbers, 8) == :done
      }
      1 => expect boundedqueue.wait_for_placement(Numbers) == :done
      else => expect pop_as(style, forever) == Transfer { items: [], outcome: :closed }
    }))

    expect Numbers.size() == 1
  }
}
