// Alters a serenade's score so that the chronicle's remark about it can be heard. Who leads, the
// key and the pace are settled before this, in arrangement.stet.
import ./instruments { Note }
import ./score { Pause, Score }
import ./serenade { Touch }
import ./songbook { line_bars }
import ./tune { Tune }

// Places in a serenade, in bars from its start.
const first_answer = line_bars - 1
const ninth_bar = 2 * line_bars  // The first after both lines.

// Just after the second line's highest note begins.
fn summit(tune: Tune) -> F64 {
  var highest = Int.min_value(), at = 0.0
  for index in line_bars..ninth_bar {
    for note in tune.bars[index].melody {
      if note.degree > highest {
        (highest, at) = (note.degree, F64(index) + (F64(note.step) + 0.5) / F64(tune.rhythm.steps))
      }
    }
  }

  at
}

pub fn pause(tune: Tune, touch: Touch) -> Pause? {
  match touch {
    :high_note => Pause { at: summit(tune), seconds: 2.5 }
    :breath => Pause { at: F64(line_bars), seconds: 0.55 }
    else => none
  }
}

fn is_sounding(note: Note, time: F64) -> Bool { note.start < time < note.start + note.seconds }

// Beto leaves him to it. In the lower keys he takes it up an octave, to be worth the dog's while.
fn hold_high_note(edit score: Score) {
  time = score.time_of(summit(score.tune)) - 1.0
  score.notes.retain(note => not (note.instrument is :second_violin and is_sounding(note, time)))
  for edit note in score.notes {
    if note.instrument is :first_violin and is_sounding(note, time) and note.pitch < 79 {
      note.pitch += 12
    }
  }
}

// The trumpet comes in at a whisper, and takes all of the second line to reach full strength.
fn soften_entrance(edit score: Score) {
  (from, to) = (score.time_of(F64(first_answer)), score.time_of(F64(ninth_bar)))
  for edit note in score.notes {
    if note.instrument is :trumpet {
      note.level *= min(0.08 + (note.start - from) / (to - from), 1.0)
    }
  }
}

// The vihuela picks up and down each chord between its strokes, two notes to a step.
fn ripple(edit score: Score) {
  count = 2 * score.tune.rhythm.steps
  for index in 0..=ninth_bar {
    strings = score.voicing(score.tune.bars[index].chord, 57, 74)
    for i in 0..count {
      pitch = strings[[0, 1, 2, 3, 2, 1][i % 6]]
      score.add(:vihuela, F64(index) + F64(i) / F64(count), 0.2, pitch, 0.9)
    }
  }
}

// Over the top of the scale and down, so that the next step is the keynote.
const run = [4, 5, 6, 7, 8, 7, 6, 5, 4, 3, 2, 1]

// The guitarrón has the rhythm of the ninth bar to itself.
fn run_in_ninth_bar(edit score: Score) {
  (from, to) = (score.time_of(F64(ninth_bar)), score.time_of(F64(ninth_bar + 1)))
  score.notes.retain(
    note => not (note.instrument is :guitarron | :vihuela and from <= note.start < to)
  )

  key = score.tune.key
  octaves_down = key.keynote - score.bass_pitch(0, :tonic)
  degrees = run.last_items(if score.tune.rhythm is :corrido { 8 } else { 12 })
  length = 1.0 / F64(degrees.size)
  for i, degree in degrees {
    pitch = key.pitch(degree, :dominant) - octaves_down
    score.add(:guitarron, F64(ninth_bar) + F64(i) * length, length, pitch, 1.4)
  }
}

// The trumpet has led all the way, and ends an octave above the violins.
fn point_at_stars(edit score: Score) {
  last_bar = score.time_of(F64(ninth_bar + 1))
  for edit note in score.notes {
    if note.instrument is :trumpet and note.start >= last_bar {
      note = Note { ..note, pitch: note.pitch + 12, level: 1.0 }
    }
  }
}

pub fn apply(edit score: Score, touch: Touch) {
  match touch {
    :high_note => hold_high_note(edit score)
    :soft_entrance => soften_entrance(edit score)
    :rippling => ripple(edit score)
    :bass_run => run_in_ninth_bar(edit score)
    :bell_up => point_at_stars(edit score)
    :thirds | :slow | :breath | :second_violin | :flawless | :in_g | :hanging_chord => {}
  }
}
