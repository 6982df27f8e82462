// The mechanics of sound. Samples run from -1 to 1, and times are in seconds.
import math { tau }
import random

pub const rate = 22_050
pub const half_second = rate / 2  // In samples.

const ceiling = 0.9  // No sample goes beyond this.

pub fn sample_count(seconds: F64) -> Int {
  (seconds * F64(rate)).round().to_int(low: 0) else panic("time runs forward")
}

// Pitches count semitones as MIDI does, so 69 is the A that the band tunes to.
pub fn hertz(pitch: F64) -> F64 { 440.0 * ((pitch - 69.0) / 12.0).exp2() }

// Rises smoothly from 0 to 1 as `progress` does, and stays there.
pub fn ease(progress: F64) -> F64 {
  x = progress.clamp(0.0, 1.0)
  x * x * (3.0 - 2.0 * x)
}

// Mixes in a sound, asking for each sample in turn by the time since it began. Whatever would ring
// on past the end of `out` is left to `finish` to fade.
pub fn add(edit out: [F64], start: F64, seconds: F64, sample_at: fn(F64) -> F64) {
  first = sample_count(start)
  for i in first..min(first + sample_count(seconds), out.size) {
    out[i] += sample_at(F64(i - first) * (1.0 / F64(rate)))
  }
}

// One frequency of something struck or plucked. It falls to about a third in each `decay`.
pub data Partial { hertz: F64, level: F64, decay: F64 }

// Lets a partial ring, until it has died away or is damped after `held`.
pub fn ring(edit out: [F64], start: F64, held: F64, partial: Partial) {
  seconds = min(held + 0.06, 6.0 * partial.decay)
  angle = tau * partial.hertz / F64(rate)
  loss = (-1.0 / (partial.decay * F64(rate))).exp()
  (pull, drag) = (2.0 * loss * angle.cos(), loss * loss)
  var now = 0.0, next = partial.level * loss * angle.sin()
  add(edit out, start, seconds, time => {
    (now, next) = (next, pull * next - drag * now)
    now * ease(min(time * 300.0, (seconds - time) * 17.0))
  })
}

// A swish of noise around this frequency, which swells quickly and fades slowly.
pub fn rustle(edit out: [F64], start: F64, seconds: F64, center: F64, edit rng: random.Rng) {
  pull = 1.6 * (tau * center / F64(rate)).cos()
  var now = 0.0, before = 0.0, dulled = 0.0
  add(edit out, start, seconds, time => {
    dulled += 0.3 * (rng.float() - 0.5 - dulled)
    (now, before) = (dulled + pull * now - 0.64 * before, now)
    now * ease(5.0 * time / seconds) * ease(1.0 - time / seconds)
  })
}

// The delays of the street's echoes, in samples. They share no factor, so that no pitch stands out.
const walls = [601, 691, 797, 887, 1009, 1103]

// Adds the sound of a narrow street. Each wall takes a little of the treble.
pub fn echo(edit out: [F64]) {
  dry = copy out
  for delay in walls {
    var air = List.filled(delay, 0.0), at = 0, dulled = 0.0
    for i, sample in dry {
      dulled += 0.6 * (air[at] - dulled)
      out[i] += 0.075 * dulled
      air[at] = sample + 0.74 * dulled
      at = if at + 1 == delay { 0 } else { at + 1 }
    }
  }
}

// The root of the mean square.
pub fn loudness(samples: [F64]) -> F64 { (samples.sum(x => x * x) / F64(samples.size)).sqrt() }

// Makes it this loud, or as near as it can be without passing the ceiling.
pub fn set_loudness(edit out: [F64], wanted: F64) {
  var peak = 0.0
  for sample in out { peak = max(peak, sample.abs()) }
  gain = min(wanted / loudness(out), ceiling / peak)
  for edit sample in out { sample *= gain }
}

// Brings a sound in from silence and fades it out again, so that any two can meet without a click.
pub fn finish(edit out: [F64], fade: F64, wanted_loudness: F64) {
  (rise, fall) = (sample_count(0.002), sample_count(fade))
  for i in 0..rise { out[i] *= ease(F64(i) / F64(rise)) }
  for i in 0..fall { out[out.size - 1 - i] *= ease(F64(i) / F64(fall)) }
  set_loudness(edit out, wanted_loudness)
}
