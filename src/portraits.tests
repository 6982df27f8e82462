test "each history is about its own neighbor, and each motto is left open" {
  neighbor = each(Neighbor.all)
  expect of(neighbor).history.replace("\n", " ").contains(neighbor.title)
  expect not of(neighbor).motto.ends_with(".")
}

test "every habit has at least four neighbors, so that errors can cancel" {
  habit = each(Habit.all)
  expect Neighbor.all.count(neighbor => neighbor.habit == habit) >= 4
}
