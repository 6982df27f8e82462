// Listens to samples, for the tests. It shares no code with what makes them.
import math { tau }

pub fn silence(seconds: F64) -> List<F64> { List.filled(index_at(seconds), 0.0) }

fn index_at(seconds: F64) -> Int {
  (seconds * 22050.0).round().to_int() else panic("not a time")
}

pub fn between(samples: [F64], from: F64, to: F64) -> [F64] {
  samples[index_at(from)..index_at(to)]
}

pub fn volume(samples: [F64]) -> F64 { (samples.sum(x => x * x) / F64(samples.size)).sqrt() }

// The amplitude of one pitch, by Goertzel's method. Pitch 69 is 440 Hz, and each step a semitone.
pub fn strength(samples: [F64], pitch: F64) -> F64 {
  turn = 2.0 * (tau * 440.0 * F64(2).pow((pitch - 69.0) / 12.0) / 22050.0).cos()
  var last = 0.0, before = 0.0
  for i, sample in samples {
    x = F64(i) / F64(samples.size)
    (last, before) = (sample * 6.0 * x * (1.0 - x) + turn * last - before, last)
  }

  2.0 * (last * last + before * before - turn * last * before).abs().sqrt() / F64(samples.size)
}

// The strongest semitone from `low` to `high`.
pub fn pitch_of(samples: [F64], low: Int, high: Int) -> Int {
  List.filled_by(high - low + 1, i => low + i).max_by(pitch => strength(samples, F64(pitch)))
    else panic("no pitches")
}

// How many cents above this pitch the sound around it is centered. Vibrato spreads a note to both
// sides, so its strongest frequency wouldn't do.
pub fn cents_off(samples: [F64], pitch: Int) -> F64 {
  var moment = 0.0, total = 0.0
  for cents in -60..=60 by 3 {
    power = strength(samples, F64(pitch) + F64(cents) / 100.0).powi(2)
    moment += F64(cents) * power
    total += power
  }

  moment / total
}

// Counts the times that the sound suddenly gets louder.
pub fn strokes(samples: [F64]) -> Int {
  var count = 0, previous = 0.0, was_rising = false
  for chunk in samples.chunks(1103) {
    now = volume(chunk)
    is_rising = now > 1.5 * previous and now > 0.01
    if is_rising and not was_rising { count += 1 }
    (previous, was_rising) = (now, is_rising)
  }

  count
}

// Expects a sound that begins at once, comes from silence and returns to it, and never clips or
// clicks. A click has treble up to the top of the range, which a fourth difference picks out.
pub fn expect_clean(samples: [F64]) {
  expect samples[0] == 0.0 and samples[samples.size - 1] == 0.0
  expect volume(samples[..220]) > 0.0001
  expect samples.all(x => x.abs() < 0.95)

  padded = silence(0.001) + samples + silence(0.001)
  var sharpest = 0.0
  for i in 4..padded.size {
    bend = padded[i] + padded[i - 4] - 4.0 * (padded[i - 1] + padded[i - 3]) + 6.0 * padded[i - 2]
    sharpest = max(sharpest, bend.abs())
  }

  expect sharpest < 0.15
}
