import ./ear { between, strokes }

test "each cue takes its own stretch of the recording, to the sample" {
  samples = make([:block(5), :bells, :block(5)])
  expect samples.size == 7 * 22050
  expect between(samples, 0.5, 6.5) == render(:bells, 1)
  expect strokes(between(samples, 0.5, 6.5)) == 12
}
