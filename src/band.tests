import ./ear { between, cents_off, expect_clean, silence, volume }
import ./noises { stride }
import ./serenade { Touch, repertoire }

pub fn heard(played: Performance) -> List<F64> {
  var out = silence(16.0)
  play_serenade(edit out, played)
  out
}

test "a serenade is clean, ends in tune, and is louder than the whole town's feet" {
  song = each(repertoire)
  samples = heard(Performance { song, touch: :flawless })
  expect_clean(samples)
  expect cents_off(between(samples, 14.3, 15.1), song.tune.key.keynote).abs() < 5.0
  expect volume(samples) > 2.0 * volume(stride(120, 0))
}

test "however it's played, a serenade is clean and as loud as any other" {
  samples = heard(Performance { song: each(repertoire), touch: each(Touch.all) })
  expect_clean(samples)
  expect 0.12 < volume(samples) < 0.16
}
