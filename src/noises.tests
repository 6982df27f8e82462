import ./ear { expect_clean, silence, strokes }

test "midnight is twelve strokes" {
  var out = silence(6.0)
  midnight(edit out)
  expect strokes(out) == 12
  expect_clean(out)
}
