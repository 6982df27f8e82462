// An attentive reader, who has nothing but the printed chronicle. It reads the map, learns each
// habit from the prose, listens to the directions, and says where the band will end up. It skips
// the ledgers and the walks, which audit.tests checks, and shares no code with the simulation.
import ./chapters { Chapters, after, on_one_line, time_and_place }
import ./chronicle
import ./night { Start }
import ./story { Story }

pub data Spot { x: Int, y: Int }

pub data Atlas {
  avenues: List<Text>,
  calles: List<Text>,
  marks: Map<Text, Spot>,
  alleys: List<(Spot, Spot)> = [],  // The northern or western end comes first.
}

pub fn read_map(chapter: Str) -> Atlas {
  lines = chapter.lines()
  top = lines.find_where(line => line.contains("-----o") or line.contains(".....o"))
    else panic("no map")
  var atlas = Atlas {
    avenues: lines[top - 1].words().map(word => "{word}"),
    calles: [],
    marks: Map(),
  }

  for y in 0..5 {
    line = lines[top + 3 * y]
    atlas.calles.push(line.words().first() else panic("no name"))
    for x in 0..6 {
      spot = Spot { x, y }
      at = 12 + 11 * x
      sign = line.char_list()[at]
      if sign != 'o' { atlas.marks["{sign}"] = spot }
      if line.char_list().get(at + 5) == '.' { atlas.alleys.push((spot, Spot { x: x + 1, y })) }
      if lines[top + 3 * y + 1].get(at) == ':' { atlas.alleys.push((spot, Spot { x, y: y + 1 })) }
    }
  }

  atlas
}

// The napkin gives the avenue, and the leader takes it from the top.
pub fn Atlas.first_balcony(self, napkin: Str) -> Spot {
  avenue = after(napkin, "Avenida ").cut(',').0
  Spot { x: @avenues.find(avenue) else panic("no such avenue"), y: 0 }
}

pub fn Spot.blocks_to(self, other: Spot) -> Int { (@x - other.x).abs() + (@y - other.y).abs() }

pub fn Atlas.mark(self, sign: Str) -> Spot { @marks.get(sign) else panic("not on the map") }

pub fn Atlas.name(self, spot: Spot) -> Text { "{@avenues[spot.x]} and {@calles[spot.y]}" }

// `way` counts quarter turns clockwise from north, and `turn` is 1 for right and 3 for left.
pub data Heard { sign: Text, first: Int, way: Int, turn: Int, second: Int }

const numbers: List<Text> = [
  "no", "one", "two", "three", "four", "five", "six", "seven", "eight", "nine", "ten", "eleven",
]

fn read_count(text: Str) -> Int {
  if text.strip_prefix("minus ") is some(rest) { return -read_count(rest) }
  numbers.find_where(word => text.starts_with("{word} block")) else panic("not a count")
}

pub const ways: List<Text> = ["north", "east", "south", "west"]

// How the map marks the landmark with this name.
pub fn sign_of(place: Str) -> Text {
  if place == "church" { "+" } else { place.first_bytes(1).upper_ascii() }
}

pub table place_of(sign: Str) -> Str {
  "C"  => "cantina"
  "+"  => "church"
  "B"  => "bakery"
  else => "dentist's"
}

// The directions' five parts, as a ledger has them.
pub fn Heard.cells(self) -> List<Text> {
  side = if @turn == 1 { "right" } else { "left" }
  [place_of(@sign), "{@first}", ways[@way], side, "{@second}"]
}

// Reads "church, two blocks north, turn left, and one block".
fn read_directions(text: Str) -> Heard {
  [place, first, turn, second, ..] = text.split_text(", ") else panic("too short")
  Heard {
    sign: sign_of(place),
    first: read_count(first),
    way: ways.find_where(word => first.ends_with(word)) else panic("no heading"),
    turn: if turn == "turn right" { 1 } else { 3 },
    second: read_count(after(second, "and ")),
  }
}

pub table Quirk | cue: Str {
  sides         | "says left for right"
  bakery        | "calls the dentist's the bakery"
  opposite      | "in exactly the opposite direction"
  quarter       | "east for north, south for east"
  numbers       | "each in the other's place"
  more          | "adds one block after the turn"
  less          | "takes off one block before the turn"
}

// What a wrong balcony's chapter tells the reader. `planted` is the guitarrón player's suggestion.
pub data Advice { quirk: Quirk, said: Heard, planted: Heard? }

// The habit has to be explained before the directions are given.
pub fn read_advice(chapter: Str) -> Advice {
  (before, some(spoken)) = on_one_line(chapter).cut_text("\"From the ") else panic("no directions")
  [quirk] = Quirk.all.filter(each => before.contains(each.cue)) else panic("not one habit")
  planted = spoken.cut_text("surely it's from the ").1.map(read_directions)
  Advice { quirk, said: read_directions(spoken), planted }
}

pub fn Heard.suffer(edit self, quirk: Quirk) {
  match quirk {
    :sides => @turn = 4 - @turn
    :bakery => @sign = if @sign == "B" { "D" } else if @sign == "D" { "B" } else { @sign }
    :opposite => @way = (@way + 2) % 4
    :quarter => @way = (@way + 1) % 4
    :numbers => swap(edit @first, edit @second)
    :more => @second += 1
    :less => @first -= 1
  }
}

pub fn pace(edit spot: Spot, edit way: Int, blocks: Int) {
  for _ in 0..blocks.abs() {
    var dx = [0, 1, 0, -1][way] * blocks.sign(), dy = [-1, 0, 1, 0][way] * blocks.sign()
    if not (0 <= spot.x + dx < 6 and 0 <= spot.y + dy < 5) {
      way = (way + 2) % 4
      dx = -dx
      dy = -dy
    }

    spot = Spot { x: spot.x + dx, y: spot.y + dy }
  }
}

pub fn Atlas.destination(self, heard: Heard) -> Spot {
  var spot = @mark(heard.sign), way = heard.way
  pace(edit spot, edit way, heard.first)
  way = (way + heard.turn) % 4
  pace(edit spot, edit way, heard.second)
  spot
}

test "an attentive reader can foresee every balcony" (seed: Int, start: Start) {
  printed = Chapters(chronicle.compose(Story(seed).starting_at(start)).text)
  atlas = read_map(printed.napkin)
  var foreseen = atlas.name(atlas.first_balcony(printed.napkin))
  var helpers = Map<Text, Quirk>()  // By the corner that they live on.

  for chapter in printed.wrong_balconies {
    home = after(time_and_place(chapter), ", at ")
    expect home == foreseen

    Advice { quirk, said, planted } = read_advice(chapter)
    var heard = planted else said
    for corner, habit in helpers {
      if corner != home { heard.suffer(habit) }
    }

    expect helpers.get_or_insert(home, quirk) == quirk
    foreseen = atlas.name(atlas.destination(heard))
  }

  expect foreseen == atlas.name(atlas.marks.get("*") else panic("no right balcony"))
  expect time_and_place(printed.right_balcony).ends_with(", at {foreseen}")
}
