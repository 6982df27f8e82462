import ./ear { between, cents_off, expect_clean, silence, strength, volume }
import ./noises { stride }
import ./songbook { love_songs, repertoire }
import ./touches { Touch }

pub fn heard(played: Performance) -> List<F64> {
  var out = silence(16.0)
  play_serenade(edit out, played)
  out
}

test "a serenade is clean, ends in tune, and is louder than the whole town's feet" {
  song = each(repertoire)
  samples = heard(Performance { song, touch: :flawless })
  expect_clean(samples)
  expect cents_off(between(samples, 14.3, 15.1), song.tune.key.keynote).abs() < 5.0
  expect volume(samples) > 2.0 * volume(stride(120, 0))
}

test "however it's played, a serenade is clean and as loud as any other" {
  samples = heard(Performance { song: each(repertoire), touch: each(Touch.all) })
  expect_clean(samples)
  expect 0.12 < volume(samples) < 0.16
}

test "the client's song is clean, and swells when the street joins in" {
  tune = each(love_songs).tune
  var samples = silence(32.0)
  play_clients_song(edit samples, tune)
  expect_clean(samples)
  expect volume(between(samples, 0.0, 13.0)) > 1.5 * volume(stride(120, 0))
  expect volume(between(samples, 13.1, 28.0)) > 1.2 * volume(between(samples, 0.0, 13.0))

  // By the end of the last chord the guitarrón has faded, and only voices are this low. None of
  // them is quite on the note, so it's measured in tenths of a second, which can't tell.
  last = between(samples, 30.0, 31.0)
  low = last.chunks(2205).map(slice => strength(slice, F64(tune.key.keynote - 24))).sum() / 10.0
  expect low > 0.1 * volume(last)
}
