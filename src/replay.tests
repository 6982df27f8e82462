// A plain model of the night, for tests to hold the chronicle and the picture against. It works
// everything out from the printed map, the habits as described and the directions as spoken. All
// that it takes from the town is the names that the map has no room for.
import ./chronicle
import ./neighbors { Neighbor }
import ./reader { Atlas, Heard, Quirk, Spot, after, read_directions, read_map }
import ./story { Story }

// One person's turn at the directions.
pub data Turn { who: Text, quirk: Quirk, before: Heard, after: Heard }

// One wrong balcony.
pub data Stop {
  chapter: Text,
  home: Spot,
  resident: Neighbor,
  quirk: Quirk,
  said: Heard,
  planted: Heard?,
  amendments: List<Turn>,
  followed: Heard,
}

pub data Replay {
  tale: Story,
  chapters: List<Text>,  // The title, the napkin, each wrong balcony, the right one and the roll.
  atlas: Atlas,
  here: Spot,
  stops: List<Stop> = [],
}

pub fn on_one_line(text: Str) -> Text { text.words().list().join(" ") }

fn Replay.resident(self, spot: Spot) -> Neighbor { @tale.town.neighbors[spot.y * 6 + spot.x] }

// Passes the directions to everyone who was sung to earlier, except whoever gave them.
pub fn pass_round(earlier: [Stop], giver: Neighbor, heard: Heard) -> List<Turn> {
  var turns = List<Turn>(), before = heard
  for stop in earlier {
    who = stop.resident.title
    if stop.resident == giver or turns.any(turn => turn.who == who) { continue }
    var amended = copy before
    amended.suffer(stop.quirk)
    turns.push(Turn { who, quirk: stop.quirk, before, after: amended })
    before = amended
  }

  turns
}

fn Replay.serenade(edit self, chapter: Str) {
  (before, some(spoken)) = on_one_line(chapter).cut_text("\"From the ") else panic("no directions")
  [quirk] = Quirk.all.filter(each => before.contains(each.cue)) else panic("not one habit")
  resident = @resident(@here)
  said = read_directions(spoken)
  planted = spoken.cut_text("surely it's from the ").1.map(read_directions)
  amendments = pass_round(@stops, resident, planted else said)
  followed = amendments.last()?.after else planted else said

  @stops.push(Stop { chapter, home: @here, resident, quirk, said, planted, amendments, followed })
  @here = @atlas.destination(followed)
}

pub fn Replay.new(seed: Int) -> Replay {
  tale = Story(seed)
  chapters = chronicle.write(tale).split_text("\n\n\n").map(part => "{part}")
  atlas = read_map(chapters[1])
  avenue = after(chapters[1], "Avenida ").cut(',').0
  top = Spot { x: atlas.avenues.find(avenue) else panic("no such avenue"), y: 0 }

  var replay = Replay { tale, chapters, atlas, here: top }
  for chapter in chapters[2..chapters.size - 2] { replay.serenade(chapter) }
  replay
}
