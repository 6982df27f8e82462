// Who plays what in each song.
import ./instruments { Note }
import ./score { Score }
import ./songbook { line_bars }
import ./tone { Tone }
import ./touches { Lead, Performance }
import ./tune { Bar, Chord, Tune, Written }

const lowest_violin_degree = -7  // In the key of G, this is the open G string.

// Beto goes a third below the tune, or else a sixth or a fourth, to stay in the chord.
fn degree_below(degree: Int, chord: Chord) -> Int {
  if not chord.has(degree) { return degree - 2 }
  [degree - 2, degree - 5, degree - 3].first_where(each => {
    chord.has(each) and each >= lowest_violin_degree
  }) else panic("a chord has a note within a fourth")
}

// In strict thirds, he goes above the tune where the third below isn't in the chord.
fn degree_a_third_away(degree: Int, chord: Chord) -> Int {
  if degree_below(degree, chord) == degree - 2 { degree - 2 } else { degree + 2 }
}

fn harmonized(bar: Bar, partner: fn(Int, Chord) -> Int) -> Bar {
  melody = bar.melody.map(note => Written { ..note, degree: partner(note.degree, bar.chord) })
  Bar { ..bar, melody }
}

fn violins(edit score: Score, index: Int, bar: Bar, level: F64) {
  score.play(:first_violin, index, bar, level)
  score.play(:second_violin, index, harmonized(bar, degree_below), 0.7 * level)
}

fn violins_in_thirds(edit score: Score, index: Int, bar: Bar) {
  score.play(:first_violin, index, bar, 0.9)
  score.play(:second_violin, index, harmonized(bar, degree_a_third_away), 0.8)
}

// The violins cut the tune's long note short, and go up the scale together from it.
fn climb(edit score: Score, index: Int, bar: Bar) {
  from = bar.melody[0].degree
  var melody: List<Written> = [
    Written { step: 0, steps: score.tune.rhythm.steps - 4, degree: from },
  ]
  for i in 1..=4 {
    melody.push(Written { step: melody[0].steps + i - 1, steps: 1, degree: from + i })
  }

  scale = Bar { ..bar, melody }
  score.play(:first_violin, index, scale, 0.9)
  score.play(:second_violin, index, harmonized(scale, (degree, _) => degree - 2), 0.8)
}

// A figure on the chord, to fill the bar in which the tune rests.
fn answer(score: Score, index: Int) -> Bar {
  chord = score.tune.bars[index].chord
  degrees = List.filled_by(7, degree => degree).filter(degree => chord.has(degree))
  figure: List<Int> = if index < line_bars { [0, 0, 1, 2, 2, 1] } else { [0, 1, 2, 2, 1, 0] }
  var melody = List<Written>()
  for i, place in figure.last_items(score.tune.rhythm.steps - 2) {
    melody.push(Written { step: 2 + i, steps: 1, degree: degrees[place] })
  }

  Bar { chord, melody }
}

fn play_line(edit score: Score, line: Int, lead: Lead) {
  last = line_bars * line + line_bars - 1
  for index in line_bars * line..=last {
    bar = score.tune.bars[index]
    match lead {
      :violins => violins(edit score, index, bar, 0.9)
      :thirds if index == last and line == 0 => climb(edit score, index, bar)
      :thirds => violins_in_thirds(edit score, index, bar)
      :beto => score.play(:second_violin, index, bar, 1.2)
      :trumpet => {
        score.play(:trumpet, index, bar, 1.0)
        if index < last { violins(edit score, index, backing(score, bar.chord), 0.35) }
      }
    }
  }

  match lead {
    :trumpet => violins(edit score, last, answer(score, last), 0.7)
    :thirds if line == 0 => {}
    :violins | :thirds | :beto => score.play(:trumpet, last, answer(score, last), 0.9)
  }
}

// One long note of the chord, beneath the tune.
fn backing(score: Score, chord: Chord) -> Bar {
  degree = [0, -1, -2].first_where(each => chord.has(each)) else panic("chords go by thirds")
  Bar { chord, melody: [Written { step: 0, steps: score.tune.rhythm.steps, degree }] }
}

// All five on one chord, with `top` in the first violin and the trumpet.
fn tutti(edit score: Score, chord: Chord, top: Int, at: F64, length: F64) {
  key = score.tune.key
  score.add(:first_violin, at, length, key.pitch(top, chord), 0.8)
  score.add(:second_violin, at, length, key.pitch(degree_below(top, chord), chord), 0.7)
  score.add(:trumpet, at, length, key.pitch(top, chord), 0.8)
  score.add(:guitarron, at, length, score.bass_pitch(chord.root, chord), 1.0)
  score.strum(chord, at, length, 0.65)
}

// The keynote, and then the two chords that tell a street it may clap.
fn sign_off(edit score: Score) {
  last = F64(score.tune.bars.size - 1)
  pickup = 1.0 - score.span(2)
  tutti(edit score, :tonic, 0, last, pickup - 0.05)
  tutti(edit score, :dominant, -1, last + pickup, 0.16)
  tutti(edit score, :tonic, 0, last + 1.0, 0.75)
}

// One last chord, held until the clock says `until`, with the vihuela rolling under it.
fn hold_last_chord(edit score: Score, until: F64) {
  last = F64(score.tune.bars.size - 1)
  length = (until - score.time_of(last)) / score.bar_seconds
  tutti(edit score, :tonic, 0, last, length)

  var at = 0.2, is_down = false
  while at < length - 0.2 {
    score.strum(:tonic, last + at, 0.12, 0.35 - 0.2 * at / length, is_down)
    (at, is_down) = (at + 0.09, not is_down)
  }
}

// Everyone takes the bar that leads home.
fn lead_home(edit score: Score, level: F64) {
  index = score.tune.bars.size - 2
  bar = score.tune.bars[index]
  violins(edit score, index, bar, level)
  score.play(:trumpet, index, bar, level)
}

pub fn serenade(played: Performance) -> List<Note> {
  plan = played.plan()
  tune = played.song.tune
  var score = Score {
    tune: Tune { ..tune, key: plan.key else tune.key },
    bar_seconds: plan.bar_seconds,
    pause: plan.pause,
  }

  play_line(edit score, 0, plan.first)
  play_line(edit score, 1, plan.second)
  lead_home(edit score, plan.home_level)
  score.accompany()
  if plan.holds_until is some(until) {
    hold_last_chord(edit score, until)
  } else {
    sign_off(edit score)
  }

  plan.alter(edit score)
  score.notes
}

// The band's notes, and those of the refrain as the street is meant to sing them.
pub data Finale { notes: List<Note>, refrain: List<Tone> }

// This one isn't hurried, and its last chord is left time to die away.
pub fn clients_song(tune: Tune) -> Finale {
  last_chord_ends = 31.2
  var score = Score { tune, bar_seconds: 1.63 }
  for line in 0..4 {
    play_line(edit score, line, if line % 2 == 0 { :violins } else { :trumpet })
  }

  lead_home(edit score, 0.8)
  score.accompany()
  hold_last_chord(edit score, last_chord_ends)

  var refrain = List<Tone>()
  for index in 2 * line_bars..tune.bars.size {
    bar = tune.bars[index]
    for note in bar.melody {
      at = F64(index) + score.span(note.step)
      start = score.time_of(at)
      end = if index == tune.bars.size - 1 {
        last_chord_ends
      } else {
        score.time_of(at + score.span(note.steps))
      }

      pitch = F64(tune.key.pitch(note.degree, bar.chord))
      refrain.push(Tone { start, seconds: end - start - 0.06, pitch, level: 1.0 })
    }
  }

  Finale { notes: score.notes, refrain }
}
