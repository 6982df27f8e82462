// Sustained notes, whether bowed, blown or sung.
import math { tau }
import ./sound { ease, rate }

// A resonance of the instrument's body or the singer's mouth. Its width is in hertz too.
pub data Formant { hertz: F64, width: F64, gain: F64 }

pub data Timbre {
  formants: List<Formant>,
  attack: F64,
  release: F64,  // This comes after the note's own length.
  scoop: F64,    // How many semitones flat the note begins.
  vibrato: F64,  // In semitones, to either side.
  vibrato_hertz: F64,
}

// `slide` is how many semitones the pitch has risen by the end.
pub data Tone { start: F64, seconds: F64, pitch: F64, level: F64, slide: F64 = 0.0 }

const semitone = 0.0578  // How much a small bend changes the frequency, for each semitone.

const cycle_size = 512
const sine = List.filled_by(cycle_size, i => (tau * F64(i) / F64(cycle_size)).sin())

// Harmonics fade out toward this frequency, which is far enough below the rate that none folds
// back.
const highest_harmonic = 6000.0

// Reads one cycle of a wave, round and round.
inline fn wave_at(cycle: [F64], turns: F64) -> F64 {
  place = turns * F64(cycle_size)
  at = place.to_int(low: 0) else panic("a wave runs forward")
  (here, next) = (cycle[at % cycle_size], cycle[(at + 1) % cycle_size])
  here + (next - here) * (place - F64(at))
}

// One cycle of a sawtooth as the formants shape it, with a loudness of 1. `top` is where it fades.
fn cycle_of(timbre: Timbre, fundamental: F64, top: F64) -> List<F64> {
  var cycle = List.filled(cycle_size, 0.0), harmonic = 1
  while F64(harmonic) * fundamental < top {
    frequency = F64(harmonic) * fundamental
    resonance = timbre.formants.sum(each => {
      each.gain / (1.0 + ((frequency - each.hertz) / each.width).powi(2))
    })

    level = resonance * ease(2.0 - 2.0 * frequency / top) / F64(harmonic)

    // Harmonics that all began together would add up to a spike in each cycle.
    head_start = 37 * harmonic * harmonic
    for i in 0..cycle_size {
      cycle[i] += level * sine[(harmonic * i + head_start) % cycle_size]
    }

    harmonic += 1
  }

  loudness = sound.loudness(cycle)
  cycle.map(sample => sample / loudness)
}

// A note is duller while it's soft, and its vibrato only comes once it has settled.
pub fn play(edit out: [F64], timbre: Timbre, tone: Tone) {
  fundamental = sound.hertz(tone.pitch)
  bright = cycle_of(timbre, fundamental, highest_harmonic)
  dull = cycle_of(timbre, fundamental, min(fundamental + 1500.0, highest_harmonic))
  length = tone.seconds + timbre.release
  var turns = 0.0
  sound.add(edit out, tone.start, length, time => {
    waver = wave_at(sine, tone.pitch + time * timbre.vibrato_hertz) * ease(time * 4.0 - 0.2)
    bend =
      timbre.vibrato * waver - timbre.scoop * ease(1.0 - time * 25.0) + tone.slide * time / length
    turns += fundamental * (1.0 + semitone * bend) / F64(rate)

    arch = 0.85 + 0.6 * time / length * (1.0 - time / length)
    swell = ease(time / timbre.attack) * ease((length - time) / timbre.release) * arch
    brightness = swell * min(tone.level, 1.0)
    sample = brightness * wave_at(bright, turns) + (1.0 - brightness) * wave_at(dull, turns)
    tone.level * swell * (1.0 + 0.08 * waver) * sample
  })
}
