// How a tune is written down. A degree counts steps of the major scale up from the keynote.

// `keynote` is a pitch in the middle of the tune.
pub table Key | keynote: Int {
  g           | 67
  a           | 69
  b_flat      | 70
  c           | 72
  d           | 74
}

// A bar is divided into steps. The patterns show on which of them the guitarrón and vihuela play.
pub table Rhythm | steps: Int | bass: Str  | strums: Str {
  waltz          | 6          | "x....."   | "..x.x."
  son            | 6          | "x..x.."   | ".xx.xx"
  corrido        | 8          | "x...x..." | "..x...xx"
}

pub table Chord   | symbol: Str | root: Int | has_seventh: Bool {
  tonic           | "I"         | 0         | false
  tonic_seventh   | "I7"        | 0         | true
  minor_second    | "ii"        | 1         | false
  second_dominant | "II"        | 1         | true
  subdominant     | "IV"        | 3         | false
  dominant        | "V"         | 4         | true
  minor_sixth     | "vi"        | 5         | false
}

pub fn Chord.has(self, degree: Int) -> Bool {
  above_root = (degree - @root).floor_mod(7)
  above_root is 0 | 2 | 4 or (above_root == 6 and @has_seventh)
}

const major_scale = [0, 2, 4, 5, 7, 9, 11]

// Two of the chords bend a degree of the scale, for everyone, as long as they last.
pub fn Key.pitch(self, degree: Int, chord: Chord) -> Int {
  place = degree.floor_mod(7)
  accidental = match (chord, place) {
    (:second_dominant, 3) => 1
    (:tonic_seventh, 6) => -1
    else => 0
  }

  @keynote + 12 * degree.floor_div(7) + major_scale[place] + accidental
}

pub data Written { step: Int, steps: Int, degree: Int }
pub data Bar { chord: Chord, melody: List<Written> }
pub data Tune { key: Key, rhythm: Rhythm, bars: List<Bar> }

// Reads bars such as "I g-C-D- | V b-----", each a chord and then a character for every step. A
// letter is a note as if the key were C, with capitals from the keynote up, and a dash holds it.
pub fn read(key: Key, rhythm: Rhythm, text: Str) -> Tune {
  bars = text.replace("\n", "|").split('|').map(bar => read_bar(bar.trim(), rhythm))
  Tune { key, rhythm, bars }
}

fn read_bar(text: Str, rhythm: Rhythm) -> Bar {
  (symbol, some(letters)) = text.cut(' ') else panic("a bar has a chord and notes")
  if letters.size != rhythm.steps { panic("a bar has a character for every step") }

  var melody = List<Written>()
  for step, letter in letters.bytes {
    if letter == '-' {
      melody[melody.size - 1].steps += 1
    } else {
      place = "cdefgabCDEFGAB".find(letter) else panic("no such note")
      melody.push(Written { step, steps: 1, degree: place - 7 })
    }
  }

  chord = Chord.all.first_where(each => each.symbol == symbol) else panic("no such chord")
  Bar { chord, melody }
}
