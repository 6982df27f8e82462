test "every seed finds a long night, with many different balconies" (seed: Int) {
  played = Story(seed).night
  expect played.clock >= 300 and played.crowd.helpers.size >= 4
  expect played.visits.size <= played.crowd.helpers.size + 1
}

test "every ending turns up, with and without the sweetheart in the procession" {
  nights = List.filled_by(60, seed => Story(seed).night)
  expect Set.of(nights.map(played => (played.ending(), played.crowd.has(:sweetheart)))).size == 6
}

test "starting at ten changes nothing" (seed: Int) {
  expect Story(seed).starting_at(0) == Story(seed)
}
