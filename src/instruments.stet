// What the band plays on. At a level of 1, the instruments are in balance.
import ./sound { Partial }
import ./tone { Formant, Timbre, Tone }

pub type Instrument = first_violin | second_violin | trumpet | vihuela | guitarron

pub data Note { instrument: Instrument, start: F64, seconds: F64, pitch: Int, level: F64 }

// The air and the wood resonate low down, and the bridge high up.
const violin = Timbre {
  formants: [
    Formant { hertz: 290.0, width: 80.0, gain: 0.6 },
    Formant { hertz: 520.0, width: 250.0, gain: 1.0 },
    Formant { hertz: 1050.0, width: 200.0, gain: 0.5 },
    Formant { hertz: 2600.0, width: 800.0, gain: 0.9 },
  ],
  attack: 0.06,
  release: 0.08,
  scoop: 0.1,
  vibrato: 0.17,
  vibrato_hertz: 5.9,
}

// Beto's is a darker instrument, and his vibrato is slower.
const darker_violin = Timbre {
  ..violin,
  formants: [
    Formant { hertz: 400.0, width: 250.0, gain: 1.0 },
    Formant { hertz: 900.0, width: 200.0, gain: 0.5 },
    Formant { hertz: 2200.0, width: 700.0, gain: 0.7 },
  ],
  vibrato_hertz: 5.3,
}

// The bell favors the overtones, and each note is tongued.
const trumpet = Timbre {
  formants: [
    Formant { hertz: 1050.0, width: 350.0, gain: 1.0 },
    Formant { hertz: 1700.0, width: 450.0, gain: 0.9 },
    Formant { hertz: 2600.0, width: 500.0, gain: 0.4 },
  ],
  attack: 0.025,
  release: 0.04,
  scoop: 0.5,
  vibrato: 0.09,
  vibrato_hertz: 6.4,
}

// The strength of each harmonic of a plucked string, and how long the first one lasts.
data Pluck { harmonics: List<F64>, decay: F64 }

const vihuela = Pluck {
  harmonics: [0.45, 0.55, 0.45, 0.36, 0.24, 0.16, 0.2, 0.17, 0.12, 0.08],
  decay: 0.4,
}

// It's played in octaves, so the even harmonics are strong.
const guitarron = Pluck { harmonics: [1.7, 1.3, 0.5, 0.55, 0.15, 0.2, 0.06, 0.08], decay: 0.6 }

fn pluck(edit out: [F64], string: Pluck, note: Note) {
  for i, level in string.harmonics {
    sound.ring(edit out, note.start, note.seconds, Partial {
      hertz: F64(i + 1) * sound.hertz(F64(note.pitch)),
      level: level * note.level,
      decay: string.decay / (1.0 + 0.45 * F64(i)),
    })
  }
}

fn sustain(edit out: [F64], timbre: Timbre, note: Note) {
  tone.play(edit out, timbre, Tone {
    start: note.start,
    seconds: note.seconds,
    pitch: F64(note.pitch),
    level: note.level,
  })
}

pub fn play(edit out: [F64], note: Note) {
  match note.instrument {
    :first_violin => sustain(edit out, violin, note)
    :second_violin => sustain(edit out, darker_violin, note)
    :trumpet => sustain(edit out, trumpet, note)
    :vihuela => pluck(edit out, vihuela, note)
    :guitarron => pluck(edit out, guitarron, note)
  }
}
