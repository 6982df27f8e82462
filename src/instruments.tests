import ./ear { between, cents_off, pitch_of, silence, strength, volume }

fn sounded(instrument: Instrument, pitch: Int) -> List<F64> {
  var out = silence(1.2)
  play(edit out, Note { instrument, start: 0.0, seconds: 1.0, pitch, level: 1.0 })
  out
}

test "every instrument is in tune, to within two cents" {
  instrument = each(Instrument.all)
  pitch = each(57, 64, 69, 78, 83) - if instrument is :guitarron { 19 } else { 0 }
  samples = sounded(instrument, pitch)
  expect pitch_of(samples, pitch - 12, pitch + 11) == pitch
  expect cents_off(samples, pitch).abs() < 2.0
}

test "strings that are plucked die away, and the rest hold their note" {
  instrument = each(Instrument.all)
  samples = sounded(instrument, 57)
  kept = volume(between(samples, 0.8, 0.9)) / volume(between(samples, 0.1, 0.2))
  expect if instrument is :vihuela | :guitarron { kept < 0.3 } else { kept > 0.9 }
}

test "the trumpet is brassier than the violins, and speaks sooner" {
  pitch = each(62, 69, 74)
  (brass, bowed) = (sounded(:trumpet, pitch), sounded(each(:first_violin, :second_violin), pitch))
  expect strength(brass, F64(pitch + 12)) > 0.8 * strength(brass, F64(pitch))
  expect strength(bowed, F64(pitch + 12)) < 0.5 * strength(bowed, F64(pitch))
  expect volume(between(brass, 0.0, 0.03)) > 2.0 * volume(between(bowed, 0.0, 0.03))
}
