const sample = Directions { from: :bakery, heading: :north, first: 2, turn: :left, second: 3 }

test "each habit makes its one mistake" {
  expect Habit.mirror.amend(sample) == Directions { ..sample, turn: :right }
  expect Habit.old_bakery.amend(sample) == Directions { ..sample, from: :dentist }
  expect Habit.about_face.amend(sample) == Directions { ..sample, heading: :south }
  expect Habit.weathercock.amend(sample) == Directions { ..sample, heading: :east }
  expect Habit.transposer.amend(sample) == Directions { ..sample, first: 3, second: 2 }
  expect Habit.overshoot.amend(sample) == Directions { ..sample, second: 4 }
  expect Habit.shortcut.amend(sample) == Directions { ..sample, first: 1 }
}

test "errors pile up, and sometimes cancel" {
  expect amend_all([:shortcut, :shortcut, :shortcut], sample).first == -1
  expect amend_all([:mirror, :mirror], sample) == sample
  expect amend_all([:weathercock, :about_face, :weathercock], sample) == sample
  expect amend_all([:overshoot, :transposer, :shortcut, :transposer], sample) == sample
}

test "the order of the helpers matters" {
  expect amend_all([:overshoot, :transposer], sample)
    == Directions { ..sample, first: 4, second: 2 }
  expect amend_all([:transposer, :overshoot], sample)
    == Directions { ..sample, first: 3, second: 3 }
}

test "any line of helpers can be led to say what's wanted" (habits: List<Habit>) {
  var heard = undo_all(habits, sample)
  for habit in habits { heard = habit.amend(heard) }
  expect heard == sample
}

test "a turn is taken from the way we face after meeting the edge of town" {
  start = Corner { column: 1, row: 1 }
  expect sample.follow(start, start).end == Corner { column: 4, row: 1 }
}
