test "batches wrap around the end of the slots" {
  var ring = Ring<Int>.new(4, 0), buffer = [-1; 5]
  expect ring.push_many([1, 2, 3]) == 3
  expect ring.pop() == 1 and ring.pop() == 2
  expect ring.push_many([4, 5, 6, 7]) == 3
  expect not ring.push(8)
  expect ring.pop_many(edit buffer) == 4
  expect buffer == [3, 4, 5, 6, -1]
  expect ring.pop() is none
}

// Small sizes make the ring fill, empty and wrap often.
type SmallCapacity = Int where 1 <= it <= 7
type BatchSize = Int where 0 <= it <= 9
type Step = push | pop | push_many(BatchSize) | pop_many(BatchSize)

test "a ring agrees with a plain list" (capacity: SmallCapacity, steps: List<Step>) {
  compare_with_list(capacity, steps)
}

test "warming up never overwrites an item, wherever the head is" {
  capacity = each(stretch - 1, stretch, stretch + 1, 2 * stretch + 9)
  var steps = List<Step>()
  for _ in 0..each(0..capacity) { steps.extend([:push, :pop]) }
  steps.grow_by(capacity + 1, each(:push, :push_many(7)))
  steps.grow_by(capacity / 9 + 1, :pop_many(9))
  compare_with_list(capacity, steps)
}

fn compare_with_list(capacity: Capacity, steps: [Step]) {
  var ring = Ring<Int>.new(capacity, -1), model = List<Int>()
  for index, step in steps {
    match step {
      :push => {
        expect ring.push(index * 10) == (model.size < capacity)
        if model.size < capacity { model.push(index * 10) }
      }
      :pop => {
        expect ring.pop() == model.first()
        if not model.is_empty() { _ = model.remove(0) }
      }
      :push_many(size) => {
        batch = List.filled_by(size, n => index * 10 + n)
        size_before = model.size
        for item in batch {
          if model.size < capacity { model.push(item) }
        }

        expect ring.push_many(batch) == model.size - size_before
      }
      :pop_many(size) => {
        var buffer = List.filled(size, -2), expected = List<Int>()
        while expected.size < size and not model.is_empty() { expected.push(model.remove(0)) }
        expect ring.pop_many(edit buffer) == expected.size
        expected.grow_to(size, -2)
        expect buffer == expected
      }
    }

    expect ring.size == model.size
  }
}
