// The neighbors' voices. They have tunes and vowels, but no words.
import random
import ./cues { Voice }
import ./directions { Habit }
import ./instruments { Note }
import ./sound
import ./tone { Formant, Timbre, Tone }

// The two resonances that make each vowel, in hertz.
table Vowel | low: F64 | high: F64 {
  ah        | 750.0    | 1200.0
  eh        | 480.0    | 1900.0
  ee        | 320.0    | 2300.0
  oh        | 480.0    | 850.0
  oo        | 340.0    | 750.0
}

fn Vowel.spoken(self) -> Timbre {
  Timbre {
    formants: [
      Formant { hertz: 180.0, width: 120.0, gain: 0.2 },  // The chest.
      Formant { hertz: @low, width: 110.0, gain: 1.0 },
      Formant { hertz: @high, width: 140.0, gain: 0.7 },
      Formant { hertz: 2750.0, width: 200.0, gain: 0.3 },
    ],
    attack: 0.025,
    release: 0.04,
    scoop: 1.0,
    vibrato: 0.2,
    vibrato_hertz: 5.5,
  }
}

// Each syllable is a vowel, a pitch, and a length in tenths of a second. A phrase acts out its
// habit.
fn phrase(habit: Habit) -> List<(Vowel, Int, Int)> {
  match habit {
    // It comes back the way it went.
    :mirror => [(:ah, 55, 2), (:eh, 59, 1), (:ee, 62, 2), (:eh, 59, 1), (:ah, 55, 2)]
    // A sigh for the old days.
    :old_bakery => [(:ah, 64, 3), (:oh, 62, 1), (:oo, 59, 4)]
    // It sets off high, and lands an octave away.
    :about_face => [(:ee, 62, 1), (:ee, 62, 1), (:oh, 50, 5)]
    // It swings round one note.
    :weathercock => [(:oo, 71, 1), (:ee, 72, 1), (:oo, 71, 1), (:ee, 69, 1), (:oo, 71, 4)]
    // Two notes, and then the same two in each other's place.
    :transposer => [(:oh, 57, 1), (:ee, 64, 3), (:ee, 64, 1), (:oh, 57, 3)]
    // It runs up to the keynote, and adds one.
    :overshoot => [(:ah, 62, 1), (:ah, 64, 1), (:ah, 66, 1), (:ah, 67, 3), (:eh, 69, 2)]
    // It's over before it should be.
    :shortcut => [(:eh, 67, 1), (:ah, 74, 2)]
  }
}

const low_g = Note { instrument: :guitarron, start: 0.0, seconds: 0.85, pitch: 43, level: 1.0 }

// Fills one silent second.
pub fn speak(edit out: [F64], voice: Voice) {
  match voice {
    :low_g => instruments.play(edit out, low_g)
    :neighbor(neighbor) => {
      var start = 0.0
      for (vowel, pitch, tenths) in phrase(neighbor.habit) {
        seconds = 0.1 * F64(tenths)
        syllable = Tone { start, seconds: seconds - 0.03, pitch: F64(pitch), level: 1.0 }
        tone.play(edit out, vowel.spoken(), syllable)
        start += seconds
      }
    }
  }

  sound.echo(edit out)
  sound.finish(edit out, 0.1, 0.08)
}

// Fills two silent seconds with a crowd that's stuck, all grumbling at once.
pub fn mutter(edit out: [F64], position: Int) {
  var rng = random.new(position)
  for grumbler in 0..10 {
    register = 45.0 + 1.7 * F64(grumbler)
    var start = 0.03 * F64(grumbler)
    while start < 1.8 {
      vowel = Vowel.all[rng.below(Vowel.all.size)]
      seconds = 0.06 + 0.14 * rng.float()
      pitch = register + 4.0 * rng.float() - start
      level = 0.2 + 0.4 * rng.float()
      tone.play(edit out, vowel.spoken(), Tone { start, seconds, pitch, level, slide: -2.0 })
      start += seconds + 0.03 + 0.15 * rng.float()
    }
  }

  sound.echo(edit out)
  sound.finish(edit out, 0.2, 0.055)
}

// How many semitones from the tune each pair of singers is. One of a pair is always a little sharp,
// and the other just as flat.
const choir = [
  (0.0, 0.06),
  (-12.0, 0.09),
  (-12.0, 0.2),
  (-12.0, 0.14),
  (-24.0, 0.08),
  (-24.0, 0.17),
]

const refrain_vowels: List<Vowel> = [:ah, :oh, :ah, :eh, :oh, :ah, :ee]

// The whole street sings, each in a dependable key of their own, and the errors cancel.
pub fn sing(edit out: [F64], refrain: [Tone]) {
  var rng = random.new(0)
  for (octave, error) in choir {
    for detuning in [error, -error] {
      vibrato_hertz = 4.5 + 2.0 * rng.float()
      for i, note in refrain {
        vowel = refrain_vowels[i % refrain_vowels.size]
        timbre = Timbre { ..vowel.spoken(), attack: 0.07, release: 0.12, vibrato_hertz }
        tone.play(edit out, timbre, Tone {
          ..note,
          start: note.start + 0.04 * rng.float(),
          pitch: note.pitch + octave + detuning,
          level: 0.42 * note.level,
        })
      }
    }
  }
}
