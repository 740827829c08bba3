fn times_given_way(edit line: Line, edit place: Place) -> Int {
  while line.gives_way(edit place) {}
  place.yields
}

test "a waiter gives way no less often than one that has waited longer, and at most 33 times" (
  start: Wakes,
  gaps: [Wakes; 3],
) {
  var line = Line { wakes: start }, places = [Place.new(); 3]
  for n, gap in gaps {
    line.join(edit places[n])
    line.wakes +%= gap / 4 + 1  // The count may wrap.
  }

  for edit place in places { line.join(edit place) }
  line.note_wake()

  var given_up = Place.new()
  counts = List.filled_by(3, n => times_given_way(edit line, edit places[n]))
  expect 0 == counts[0] < counts[1] <= counts[2] < times_given_way(edit line, edit given_up) <= 33
}

test "a waiter keeps its place when it sleeps again, and loses it when it leaves" {
  var line = Line.new(), first = Place.new(), second = Place.new()
  line.join(edit first)
  line.note_wake()
  line.join(edit second)
  line.join(edit first)
  line.note_wake()
  expect line.gives_way(edit second) and not line.gives_way(edit first)

  line.leave(edit first)
  line.join(edit first)
  line.join(edit second)
  line.note_wake()
  expect line.gives_way(edit first) and not line.gives_way(edit second)
}
