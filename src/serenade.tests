// Holds what's said under a wrong balcony against what the band played there.
import ./replay { Replay, on_one_line }

test "nobody takes a chorus gently for Don Aurelio, whose track is like any other" {
  scene = on_one_line(Replay(9).stops[3].chapter)
  expect scene.contains("a mouthful of pins") and not scene.contains("chorus gently")
}

test "the dancing teacher doesn't call a song in two a waltz" {
  scene = on_one_line(Replay(0).stops[4].chapter)
  expect scene.contains("\"The Horse Knows the Way\"") and scene.contains("standing on her")
  expect not scene.contains("waltz")
}
