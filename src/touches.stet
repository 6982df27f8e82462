// The ways to play a serenade: what the chronicle says of each, and what makes that true.
import ./instruments { Note }
import ./score { Pause, Score }
import ./songbook { Song, line_bars }
import ./tune { Key, Tune }

// What the guitarrón player singles out in a performance.
pub table Touch | remark: Str {
  soft_entrance | "Chema's entrance was so soft that it seemed to have been there already."
  thirds        | "The violins went up in thirds, like two swallows with one idea."
  slow          | "We took it slowly, and I have never heard it better done."
  high_note     | "Don Refugio held the high note until a dog three streets away gave up in admiration."
  rippling      | "La Nena's vihuela ran underneath it all like water under a bridge."
  bass_run      | "There is a run for the guitarrón in the ninth bar. I do not wish to boast."
  breath        | "We breathed together, as we do, and the whole street leaned in."
  second_violin | "Beto took the second verse, and for once sounded as if something had happened to him."
  flawless      | "It was flawless. I mention this only because it was the one thing that was."
  in_g          | "We played it in G, which is a key that forgives everybody."
  hanging_chord | "The last chord hung in the street so long that we could have walked off and left it."
  bell_up       | "Chema pointed the bell at the stars, and they had nothing to add."
}

pub data Performance { song: Song, touch: Touch }

// Who has the tune for a line.
pub type Lead = violins | thirds | beto | trumpet

// All that a touch can change. The defaults are the usual way to play.
pub data Plan {
  first: Lead = :violins,
  second: Lead = :trumpet,
  key: Key? = none,  // In place of the tune's own.
  bar_seconds: F64 = 1.4,
  pause: Pause? = none,
  home_level: F64 = 0.8,  // How loud the tune is in the bar that leads home.
  // A track is always 16 seconds, so a performance that lingers somewhere has no time to sign off.
  // It holds its last chord until this second instead.
  holds_until: F64? = none,
  alter: fn(edit Score) = leave_alone,  // What's done to the score once it's all written.
}

pub fn Performance.plan(self) -> Plan {
  match @touch {
    :soft_entrance => Plan { alter: soften_entrance }
    :thirds => Plan { first: :thirds, second: :thirds }
    :slow => Plan { bar_seconds: 1.62, holds_until: 15.7 }
    :high_note => Plan {
      second: :violins,
      bar_seconds: 1.32,
      pause: Pause { at: summit(@song.tune), seconds: high_note_seconds },
      holds_until: 15.5,
      alter: hold_high_note,
    }
    :rippling => Plan { alter: ripple }
    :bass_run => Plan { home_level: 0.25, alter: run_in_ninth_bar }
    :breath => Plan { bar_seconds: 1.37, pause: Pause { at: F64(line_bars), seconds: 0.55 } }
    :second_violin => Plan { second: :beto }
    :flawless => Plan {}
    :in_g => Plan { key: :g }
    :hanging_chord => Plan { bar_seconds: 1.3, holds_until: 15.85 }
    :bell_up => Plan { first: :trumpet, alter: point_at_stars }
  }
}

fn leave_alone(edit _score: Score) {}

// Places in a serenade, in bars from its start.
const first_answer = line_bars - 1
const ninth_bar = 2 * line_bars  // The first after both lines.

const high_note_seconds = 2.5

// Just after the second line's highest note begins.
fn summit(tune: Tune) -> F64 {
  var highest = Int.min_value(), at = 0.0
  for index in line_bars..ninth_bar {
    for note in tune.bars[index].melody {
      if note.degree > highest {
        (highest, at) = (note.degree, F64(index) + (F64(note.step) + 0.5) / F64(tune.rhythm.steps))
      }
    }
  }

  at
}

fn is_sounding(note: Note, time: F64) -> Bool { note.start < time < note.start + note.seconds }

// Beto leaves him to it. In the lower keys he takes it up an octave, to be worth the dog's while.
fn hold_high_note(edit score: Score) {
  // The band reaches the summit as its pause ends. Halfway through that, only held notes sound.
  time = score.time_of(summit(score.tune)) - high_note_seconds / 2.0
  score.notes.retain(note => not (note.instrument is :second_violin and is_sounding(note, time)))
  for edit note in score.notes {
    if note.instrument is :first_violin and is_sounding(note, time) and note.pitch < 79 {
      note.pitch += 12
    }
  }
}

// The trumpet comes in at a whisper, and takes all of the second line to reach full strength.
fn soften_entrance(edit score: Score) {
  (from, to) = (score.time_of(F64(first_answer)), score.time_of(F64(ninth_bar)))
  for edit note in score.notes {
    if note.instrument is :trumpet {
      note.level *= min(0.08 + (note.start - from) / (to - from), 1.0)
    }
  }
}

// The vihuela picks up and down each chord between its strokes, two notes to a step.
fn ripple(edit score: Score) {
  count = 2 * score.tune.rhythm.steps
  for index in 0..=ninth_bar {
    strings = score.voicing(score.tune.bars[index].chord, 57, 74)
    for i in 0..count {
      pitch = strings[[0, 1, 2, 3, 2, 1][i % 6]]
      score.add(:vihuela, F64(index) + F64(i) / F64(count), 0.2, pitch, 0.9)
    }
  }
}

// Over the top of the scale and down, so that the next step is the keynote.
const run = [4, 5, 6, 7, 8, 7, 6, 5, 4, 3, 2, 1]

// The guitarrón has the rhythm of the ninth bar to itself.
fn run_in_ninth_bar(edit score: Score) {
  (from, to) = (score.time_of(F64(ninth_bar)), score.time_of(F64(ninth_bar + 1)))
  score.notes.retain(
    note => not (note.instrument is :guitarron | :vihuela and from <= note.start < to)
  )

  key = score.tune.key
  octaves_down = key.keynote - score.bass_pitch(0, :tonic)
  degrees = run.last_items(if score.tune.rhythm is :corrido { 8 } else { 12 })
  length = 1.0 / F64(degrees.size)
  for i, degree in degrees {
    pitch = key.pitch(degree, :dominant) - octaves_down
    score.add(:guitarron, F64(ninth_bar) + F64(i) * length, length, pitch, 1.4)
  }
}

// The trumpet has led all the way, and ends an octave above the violins.
fn point_at_stars(edit score: Score) {
  last_bar = score.time_of(F64(ninth_bar + 1))
  for edit note in score.notes {
    if note.instrument is :trumpet and note.start >= last_bar {
      note = Note { ..note, pitch: note.pitch + 12, level: 1.0 }
    }
  }
}
