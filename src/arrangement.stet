// Who plays what in each song.
import ./instruments { Note }
import ./score { Score }
import ./serenade { Performance }
import ./tune { Bar, Chord, Written }

const line_bars = 4
const lowest_violin_degree = -7  // In the key of G, this is the open G string.

// Beto goes a third below the tune, or else a sixth or a fourth, to stay in the chord.
fn degree_below(degree: Int, chord: Chord) -> Int {
  if not chord.has(degree) { return degree - 2 }
  [degree - 2, degree - 5, degree - 3].first_where(each => {
    chord.has(each) and each >= lowest_violin_degree
  }) else panic("a chord has a note within a fourth")
}

fn harmonized(bar: Bar, partner: fn(Int, Chord) -> Int) -> Bar {
  melody = bar.melody.map(note => Written { ..note, degree: partner(note.degree, bar.chord) })
  Bar { ..bar, melody }
}

fn violins(edit score: Score, index: Int, bar: Bar, level: F64) {
  score.play(:first_violin, index, bar, level)
  score.play(:second_violin, index, harmonized(bar, degree_below), 0.7 * level)
}

// A figure on the chord, to fill the bar in which the tune rests.
fn answer(score: Score, index: Int) -> Bar {
  chord = score.tune.bars[index].chord
  degrees = List.filled_by(7, degree => degree).filter(degree => chord.has(degree))
  figure: List<Int> = if index < line_bars { [0, 0, 1, 2, 2, 1] } else { [0, 1, 2, 2, 1, 0] }
  var melody = List<Written>()
  for i, place in figure.last_items(score.tune.rhythm.steps - 2) {
    melody.push(Written { step: 2 + i, steps: 1, degree: degrees[place] })
  }

  Bar { chord, melody }
}

// Who has the tune for a line.
type Lead = violins | trumpet

fn play_line(edit score: Score, line: Int, lead: Lead) {
  last = line_bars * line + line_bars - 1
  for index in line_bars * line..=last {
    bar = score.tune.bars[index]
    match lead {
      :violins => violins(edit score, index, bar, 0.9)
      :trumpet => {
        score.play(:trumpet, index, bar, 1.0)
        if index < last { violins(edit score, index, backing(score, bar.chord), 0.35) }
      }
    }
  }

  if lead is :trumpet {
    violins(edit score, last, answer(score, last), 0.7)
  } else {
    score.play(:trumpet, last, answer(score, last), 0.9)
  }
}

// One long note of the chord, beneath the tune.
fn backing(score: Score, chord: Chord) -> Bar {
  degree = [0, -1, -2].first_where(each => chord.has(each)) else panic("chords go by thirds")
  Bar { chord, melody: [Written { step: 0, steps: score.tune.rhythm.steps, degree }] }
}

// All five on one chord, with `top` in the first violin and the trumpet.
fn tutti(edit score: Score, chord: Chord, top: Int, at: F64, length: F64) {
  key = score.tune.key
  score.add(:first_violin, at, length, key.pitch(top, chord), 0.8)
  score.add(:second_violin, at, length, key.pitch(degree_below(top, chord), chord), 0.7)
  score.add(:trumpet, at, length, key.pitch(top, chord), 0.8)
  score.add(:guitarron, at, length, score.bass_pitch(chord.root, chord), 1.0)
  score.strum(chord, at, length, 0.65)
}

// The keynote, and then the two chords that tell a street it may clap.
fn sign_off(edit score: Score) {
  last = F64(score.tune.bars.size - 1)
  pickup = 1.0 - score.span(2)
  tutti(edit score, :tonic, 0, last, pickup - 0.05)
  tutti(edit score, :dominant, -1, last + pickup, 0.16)
  tutti(edit score, :tonic, 0, last + 1.0, 0.75)
}

// Everyone takes the bar that leads home.
fn lead_home(edit score: Score) {
  index = score.tune.bars.size - 2
  bar = score.tune.bars[index]
  violins(edit score, index, bar, 0.8)
  score.play(:trumpet, index, bar, 0.8)
}

pub fn serenade(played: Performance) -> List<Note> {
  var score = Score { tune: played.song.tune, bar_seconds: 1.4 }
  play_line(edit score, 0, :violins)
  play_line(edit score, 1, :trumpet)
  lead_home(edit score)
  score.bass_line()
  for index in 0..score.tune.bars.size - 1 { score.strum_bar(index) }
  sign_off(edit score)
  score.notes
}
