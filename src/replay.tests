// A plain model of the night, for tests to hold the chronicle and the picture against. It works
// everything out from the printed map, the habits as described and the directions as spoken. All
// that it takes from the town is the names that the map has no room for.
import ./chapters { Chapters }
import ./chronicle
import ./neighbors { Neighbor }
import ./night { Start }
import ./reader { Advice, Atlas, Heard, Quirk, Spot, pace, read_advice, read_map }
import ./story { Story }
import ./streets { Corner }

// One person's turn at the directions.
pub data Turn { who: Text, quirk: Quirk, before: Heard, after: Heard }

// One block of walking. `wall` is the side of town that turned the band about, just before it.
pub data Pace { from: Spot, to: Spot, wall: Int?, crush: Crush?, minute: Int }
pub data Crush { alley: Text, heads: Int, woken: List<Text> }

// One line of the roll.
pub data Joiner { minute: Int, who: Text, why: Text, heads: Int }

// One wrong balcony, and the walk away from it.
pub data Stop {
  chapter: Text,
  home: Spot,
  resident: Neighbor,
  quirk: Quirk,
  said: Heard,
  planted: Heard?,
  amendments: List<Turn>,
  followed: Heard,
  arrived: Int,
  departed: Int,
  heads: Int,
  approach: List<Pace>,
  first: List<Pace>,
  second: List<Pace>,
}

pub fn Stop.paces(self) -> List<Pace> { @approach + @first + @second }

pub data Replay {
  tale: Story,
  chapters: Chapters,
  atlas: Atlas,
  here: Spot,
  start: Int,
  clock: Int,
  opening: List<Pace> = [],
  stops: List<Stop> = [],
  roll: List<Joiner>,
  bells: Spot? = none,  // Where the band was at midnight.
}

fn Replay.resident(self, spot: Spot) -> Neighbor { @tale.town.neighbors[spot.y * 6 + spot.x] }

pub fn Replay.heads(self) -> Int { @roll.sum(joiner => joiner.heads) }

pub fn Replay.has_sweetheart(self) -> Bool { @roll.any(joiner => joiner.why == "bells") }

// Counts the people in a phrase such as "his two apprentices" or "a parrot".
fn people_in(phrase: Str) -> Int {
  words = phrase.replace(",", "").words().map(word => "{word}")
  if words.has("wife") { return 1 }
  if ["dog", "mule", "parrot", "cat", "goat"].any(animal => words.has(animal)) { return 0 }
  if ["both", "twins", "couple"].any(pair => words.has(pair)) { return 2 }

  counts = ["one", "two", "three", "four"]
  max(words.sum(word => counts.find_where(count => count == word).map(i => i + 1) else 0), 1)
}

// Returns false if they were downstairs already.
fn Replay.wake(edit self, neighbor: Neighbor, why: Str) -> Bool {
  if @roll.any(joiner => joiner.who == neighbor.title) { return false }
  heads = 1 + people_in(neighbors.company(neighbor).who)
  @roll.push(Joiner { minute: @clock, who: neighbor.title, why, heads })
  true
}

fn Replay.wait(edit self, minutes: Int) {
  for _ in 0..minutes {
    @clock += 1
    if @clock != 120 { continue }

    @bells = @here
    if @here.blocks_to(@atlas.mark("*")) <= 2 {
      who = copy @tale.commission.sweetheart.name
      @roll.push(Joiner { minute: 120, who, why: "bells", heads: 1 })
    }
  }
}

fn Replay.crush(edit self, to: Spot) -> Crush? {
  heads = @heads()
  (one, other) = try @atlas.alleys.first_where(ends => ends == (@here, to) or ends == (to, @here))
  if heads < 12 { return none }

  @wait(7)
  var woken = List<Text>()
  for end in [one, other] {
    resident = @resident(end)
    if end != @atlas.mark("*") and @wake(resident, "a jam") { woken.push(resident.title) }
  }

  alley = @tale.town.alleys.first_where(
    each => spot_of(each.from) == one and spot_of(each.to) == other
  ) else panic("the map shows an alley that the town hasn't got")
  Crush { alley: alley.name, heads, woken }
}

fn spot_of(corner: Corner) -> Spot { Spot { x: corner.column, y: corner.row } }

fn Replay.walk(edit self, edit way: Int, blocks: Int) -> List<Pace> {
  var paces = List<Pace>()
  for _ in 0..blocks.abs() {
    from = @here
    faced = way
    var to = copy from
    pace(edit to, edit way, blocks.sign())
    wall: Int? = if way == faced { none } else if blocks > 0 { faced } else { way }
    crush = @crush(to)
    @here = to
    @wait(2)
    paces.push(Pace { from, to, wall, crush, minute: @clock })
  }

  paces
}

// The band goes east or west first, and then north or south.
fn Replay.go_to(edit self, goal: Spot) -> List<Pace> {
  var east = 1, south = 2
  (across, down) = (goal.x - @here.x, goal.y - @here.y)
  first = @walk(edit east, across)
  first + @walk(edit south, down)
}

// Passes the directions to everyone who was sung to earlier, except whoever gave them.
fn pass_round(earlier: [Stop], giver: Neighbor, heard: Heard) -> List<Turn> {
  var turns = List<Turn>(), before = heard
  for stop in earlier {
    who = stop.resident.title
    if stop.resident == giver or turns.any(turn => turn.who == who) { continue }
    var amended = copy before
    amended.suffer(stop.quirk)
    turns.push(Turn { who, quirk: stop.quirk, before, after: amended })
    before = amended
  }

  turns
}

fn Replay.serenade(edit self, chapter: Str) {
  Advice { quirk, said, planted } = read_advice(chapter)
  resident = @resident(@here)
  amendments = pass_round(@stops, resident, planted else said)
  followed = amendments.last()?.after else planted else said

  (home, arrived) = (@here, @clock)
  @wait(22)
  _ = @wake(resident, "sung to")
  @wait(2 * amendments.size)

  (departed, heads) = (@clock, @heads())
  approach = @go_to(@atlas.mark(followed.sign))
  var way = followed.way
  first = @walk(edit way, followed.first)
  way = (way + followed.turn) % 4
  second = @walk(edit way, followed.second)
  @stops.push(Stop {
    chapter,
    home,
    resident,
    quirk,
    said,
    planted,
    amendments,
    followed,
    arrived,
    departed,
    heads,
    approach,
    first,
    second,
  })
}

// Seeds and starts that bring the band to one balcony three times, which never happens from ten.
pub const third_visits: List<(Int, Start)> = [(4828, 4), (16963, 2), (75540, 8), (75819, 6)]

pub fn Replay.new(seed: Int, start: Start = 0) -> Replay {
  tale = Story(seed).starting_at(start)
  printed = Chapters(chronicle.compose(tale).text)
  atlas = read_map(printed.napkin)

  band = Joiner { minute: start, who: "The band", why: "paid", heads: 5 }
  here = atlas.mark("C")
  var replay = Replay { tale, chapters: printed, atlas, here, start, clock: start, roll: [band] }
  opening = replay.go_to(atlas.first_balcony(printed.napkin))
  replay.opening = opening
  for chapter in printed.wrong_balconies { replay.serenade(chapter) }
  replay
}
