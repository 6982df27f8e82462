import ./ear { between, strokes }

test "each cue takes its own stretch of the recording, to the sample" {
  samples = make([:block(5), :bells, :block(5)])
  expect samples.size == 7 * 22050
  expect between(samples, 0.5, 6.5) == render(:bells, 1)
  expect strokes(between(samples, 0.5, 6.5)) == 12
}

test "the voices take a second each, in turn" {
  speakers: List<cues.Voice> = [:neighbor(:ulloa), :low_g, :neighbor(:chonita), :neighbor(:petra)]
  expect make([:directions(speakers)]) == speakers.flat_map(voices.spoken_by)
}
