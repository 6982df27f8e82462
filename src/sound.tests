import ./ear { between, pitch_of, silence, volume }

test "a partial rings at its pitch, dies away, and stops when it's damped" {
  var out = silence(1.0)
  ring(edit out, 0.1, 0.5, Partial { hertz: hertz(69.0), level: 0.5, decay: 0.3 })
  expect pitch_of(between(out, 0.1, 0.6), 57, 81) == 69
  expect (volume(between(out, 0.2, 0.3)) / volume(between(out, 0.5, 0.6))).is_near(2.72, 0.02)
  expect volume(between(out, 0.0, 0.1)) == 0.0 and volume(between(out, 0.67, 1.0)) == 0.0
}

test "a sound is made as loud as asked, unless it would clip" {
  var even: List<F64> = [2.0, -2.0], spiky: List<F64> = [0.0, 0.0, 0.0, -2.0]
  set_loudness(edit even, 0.5)
  set_loudness(edit spiky, 0.5)
  expect even == [0.5, -0.5] and spiky == [0.0, 0.0, 0.0, -0.9]
}
