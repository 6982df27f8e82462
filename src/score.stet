// A tune's notes, as they're shared out among the band. Places and lengths here are in bars.
import ./instruments { Instrument, Note }
import ./tune { Bar, Chord, Tune }

// Everything waits for `seconds` at this place. A note that's sounding then is held.
pub data Pause { at: F64, seconds: F64 }

pub data Score { tune: Tune, bar_seconds: F64, pause: Pause? = none, notes: List<Note> = [] }

// When the band gets to this place. It slows a little through the bar before the last.
pub fn Score.time_of(self, at: F64) -> F64 {
  slowing = 0.1 * (at - F64(@tune.bars.size - 2)).clamp(0.0, 1.0).powi(2)
  waited = if @pause is some(pause) and at >= pause.at { pause.seconds } else { 0.0 }
  @bar_seconds * (at + slowing) + waited
}

// A number of steps, in bars.
pub fn Score.span(self, steps: Int) -> F64 { F64(steps) / F64(@tune.rhythm.steps) }

// How long before the next note each one is let go, in bars.
const gap = 0.025

pub fn Score.add(edit self, instrument: Instrument, at: F64, length: F64, pitch: Int, level: F64) {
  start = @time_of(at)
  @notes.push(Note {
    instrument,
    start,
    seconds: @time_of(at + length - gap) - start,
    pitch,
    level,
  })
}

// Plays a bar's melody, leaning on its first beat.
pub fn Score.play(edit self, instrument: Instrument, index: Int, bar: Bar, level: F64) {
  for note in bar.melody {
    pitch = @tune.key.pitch(note.degree, bar.chord)
    stress = if note.step == 0 { 1.0 } else { 0.88 }
    @add(instrument, F64(index) + @span(note.step), @span(note.steps), pitch, level * stress)
  }
}

// The pitches of a chord that lie in a range, from the lowest.
pub fn Score.voicing(self, chord: Chord, low: Int, high: Int) -> List<Int> {
  List
    .filled_by(28, i => i - 21)
    .filter(degree => chord.has(degree))
    .map(degree => @tune.key.pitch(degree, chord))
    .filter(pitch => low <= pitch <= high)
}

// The vihuela's strings are struck one after another, from either side.
pub fn Score.strum(
  edit self,
  chord: Chord,
  at: F64,
  length: F64,
  level: F64,
  is_down: Bool = true,
) {
  strings = @voicing(chord, 55, 70)
  for i, pitch in if is_down { strings } else { strings.reversed() } {
    lag = 0.005 * F64(i)
    @add(:vihuela, at + lag, length - lag, pitch, level)
  }
}

// Where a degree lies on the guitarrón, whose octave runs up from the C below its low G.
pub fn Score.bass_pitch(self, degree: Int, chord: Chord) -> Int {
  36 + @tune.key.pitch(degree, chord) % 12
}

// The guitarrón takes each chord's root first, and then goes between that and the fifth.
fn Score.bass_line(edit self) {
  pattern = @tune.rhythm.bass
  var is_on_root = false
  for index, bar in copy @tune.bars[..@tune.bars.size - 1] {
    if index == 0 or bar.chord != @tune.bars[index - 1].chord { is_on_root = false }
    for step, mark in pattern.bytes {
      if mark != 'x' { continue }
      is_on_root = not is_on_root
      pitch = @bass_pitch(bar.chord.root + if is_on_root { 0 } else { 4 }, bar.chord)
      @add(:guitarron, F64(index) + @span(step), 1.0 / F64(pattern.count("x")), pitch, 0.9)
    }
  }
}

// One bar of the vihuela. A stroke straight after another goes back the other way, more lightly.
fn Score.strum_bar(edit self, index: Int) {
  pattern = @tune.rhythm.strums
  for step, mark in pattern.bytes {
    if mark != 'x' { continue }
    is_down = step == 0 or pattern[step - 1] != 'x'
    steps = if pattern.get(step + 1) == '.' { 2 } else { 1 }
    level = if is_down { 0.65 } else { 0.5 }
    @strum(@tune.bars[index].chord, F64(index) + @span(step), @span(steps), level, is_down)
  }
}

// The guitarrón and the vihuela keep the rhythm up to the last bar.
pub fn Score.accompany(edit self) {
  @bass_line()
  for index in 0..@tune.bars.size - 1 { @strum_bar(index) }
}
