import ./instruments { Instrument }
import ./songbook { love_songs, repertoire }
import ./touches { Touch }

pub fn part(notes: [Note], instrument: Instrument) -> List<Note> {
  notes.filter(note => note.instrument == instrument).sorted_by(note => note.start)
}

table compass(instrument: Instrument) -> (Int, Int) {
  :first_violin or :second_violin => (55, 91)
  :trumpet                        => (54, 86)
  :vihuela                        => (55, 74)
  :guitarron                      => (33, 61)
}

// Expects five parts that could be played, in one key, which end together on its chord.
fn expect_proper(notes: [Note], seconds: F64) {
  keynote = (part(notes, :guitarron).last() else panic("no bass")).pitch
  var last_chord = Set<Int>()
  for instrument in Instrument.all {
    line = part(notes, instrument)
    (low, high) = compass(instrument)
    expect line.size >= 4 and line.all(note => low <= note.pitch <= high and note.seconds > 0.03)
    expect line.all(note => (note.pitch - keynote).floor_mod(12) is not 1 | 3 | 8)
    if instrument is not :vihuela {
      for i in 1..line.size {
        expect line[i - 1].start + line[i - 1].seconds <= line[i].start
      }
    }

    last = line[line.size - 1]
    last_chord.add((last.pitch - keynote).floor_mod(12))
    expect line.all(note => note.start + note.seconds < seconds - 0.1)
    if instrument is not :vihuela { expect last.start + last.seconds > seconds - 1.0 }
  }

  expect last_chord.has(4) and Set.of([0, 4, 7]).has_all(last_chord)
  expect notes.any(note => note.start == 0.0)
}

test "every serenade has five playable parts, and ends on its key's chord within its track" {
  expect_proper(serenade(Performance { song: each(repertoire), touch: each(Touch.all) }), 16.0)
}

test "the tune is always on top, whoever has it" {
  song = each(repertoire)
  notes = serenade(Performance { song, touch: :flawless })
  for index, bar in song.tune.bars[..8] {
    for written in bar.melody {
      time = 1.4 * (F64(index) + F64(written.step) / F64(song.tune.rhythm.steps))
      loudest = notes
        .filter(note => note.instrument is not :guitarron and note.start.is_near(time, 0.001))
        .max_by(note => note.level)
      expect loudest?.pitch == song.tune.key.pitch(written.degree, bar.chord)
    }
  }
}

test "a client's song has five playable parts, and the street has the tune from the third line on" {
  tune = each(love_songs).tune
  finale = clients_song(tune)
  expect_proper(finale.notes, 32.0)
  expect finale.refrain.size == tune.bars[8..].sum(bar => bar.melody.size)
  for sung in finale.refrain {
    expect finale.notes.any(note => note.start == sung.start and F64(note.pitch) == sung.pitch)
  }
}
