// Holds each of the chronicle's remarks against every song. A remark is found by its own words.
import ./arrangement { part }
import ./band { heard }
import ./ear { between, pitch_of, strength, volume }
import ./songbook { repertoire }

fn remarked(words: Str) -> Performance {
  [touch] = Touch.all.filter(each => each.remark.contains(words)) else panic("not one remark")
  Performance { song: each(repertoire), touch }
}

fn plainly(played: Performance) -> Performance { Performance { ..played, touch: :flawless } }

fn last_of(notes: [Note]) -> Note { notes[notes.size - 1] }

fn in_bars(notes: [Note], first: Int, last: Int) -> List<Note> {
  notes.filter(note => 1.4 * F64(first - 1) - 0.01 < note.start < 1.4 * F64(last) - 0.01)
}

test "in G: the same tune, ending on G" {
  played = remarked("played it in G")
  (notes, plain) = (arrangement.serenade(played), arrangement.serenade(plainly(played)))
  shift = 67 - played.song.tune.key.keynote
  expect part(notes, :trumpet).map(note => note.pitch)
    == part(plain, :trumpet).map(note => note.pitch + shift)
  expect pitch_of(between(heard(played), 14.2, 15.0), 36, 47) == 43
}

test "in thirds: the violins are a third apart all through both lines, and climb a scale" {
  notes = in_bars(arrangement.serenade(remarked("in thirds")), 1, 8)
  (first, second) = (part(notes, :first_violin), part(notes, :second_violin))
  expect first.size == second.size and first.size > 16
  for i, note in first {
    expect note.start == second[i].start and (note.pitch - second[i].pitch).abs() is 3 | 4
  }

  scale = in_bars(first, 4, 4)
  expect scale.size == 5 and [1, 2, 3, 4].all(i => scale[i].pitch - scale[i - 1].pitch is 1 | 2)
}

test "the high note: the leader holds the highest of the song, and it's all that's left" {
  played = remarked("held the high note")
  notes = arrangement.serenade(played)
  [held] = part(notes, :first_violin).filter(note => note.seconds > 2.5) else panic("not one note")
  expect held.pitch >= 79 and notes.all(note => note.pitch <= held.pitch)

  // The slices are short, since over a longer one the vibrato smears so high a pitch.
  samples = heard(played)
  for after in [1.0, 1.5, 2.0, 2.45] {
    slice = between(samples, held.start + after, held.start + after + 0.03)
    expect pitch_of(slice, 36, 96) == held.pitch
  }
}

test "the soft entrance: the trumpet begins at a tenth of its usual strength, and grows" {
  played = remarked("entrance was so soft")
  trumpet = part(arrangement.serenade(played), :trumpet)
  usual = part(arrangement.serenade(plainly(played)), :trumpet)
  expect 0.0 < trumpet[0].level < 0.2 * usual[0].level
  expect last_of(trumpet) == last_of(usual)
}

test "the hanging chord: the last four seconds are the key's chord" {
  played = remarked("last chord hung")
  expect last_of(part(arrangement.serenade(played), :first_violin)).seconds > 3.9
  samples = heard(played)
  for from in [12.2, 13.2, 14.2, 15.2] {
    slice = between(samples, from, from + 0.5)
    expect volume(slice) > 0.5 * volume(samples)
    expect (pitch_of(slice, 36, 90) - played.song.tune.key.keynote).floor_mod(12) is 0 | 4 | 7
  }
}

test "the run: the guitarrón plays a scale in the ninth bar and no other, and each note is heard" {
  played = remarked("run for the guitarrón in the ninth bar")
  bass = part(arrangement.serenade(played), :guitarron)
  expect [1, 2, 3, 4, 5, 6, 7, 8].all(bar => in_bars(bass, bar, bar).size <= 2)

  notes = bass.filter(note => 11.19 < note.start < 12.73)
  samples = heard(played)
  expect notes.size >= 8
  for i, note in notes {
    if i > 0 { expect (note.pitch - notes[i - 1].pitch).abs() is 1 | 2 }
    slice = between(samples, note.start, note.start + note.seconds)
    expect strength(slice, F64(note.pitch)) > 0.5 * volume(slice)
  }
}

test "slowly: the ninth bar comes well after its usual time" {
  played = remarked("took it slowly")
  bass = part(arrangement.serenade(played), :guitarron)
  usual = part(arrangement.serenade(plainly(played)), :guitarron)
  expect bass[8].start > 1.15 * usual[8].start
}

test "the breath: nobody plays for half a second between the lines" {
  samples = heard(remarked("breathed together"))
  expect volume(between(samples, 5.65, 6.0)) < 0.1 * volume(samples)
}

test "like water: the vihuela never rests" {
  vihuela = part(arrangement.serenade(remarked("vihuela ran underneath")), :vihuela)
  for i in 1..in_bars(vihuela, 1, 9).size { expect vihuela[i].start - vihuela[i - 1].start < 0.15 }
}

test "Beto's verse: the second violin has the second line, and the first is silent" {
  played = remarked("Beto took the second verse")
  notes = in_bars(arrangement.serenade(played), 5, 8)
  tune = part(in_bars(arrangement.serenade(plainly(played)), 5, 8), :trumpet)
  expect part(notes, :second_violin).map(note => note.pitch) == tune.map(note => note.pitch)
  expect part(notes, :first_violin).is_empty()
}

test "the stars: the trumpet leads from the first note, and ends above everyone" {
  notes = arrangement.serenade(remarked("pointed the bell"))
  trumpet = part(notes, :trumpet)
  expect trumpet[0].start == 0.0 and notes.all(note => note.pitch <= last_of(trumpet).pitch)
}
