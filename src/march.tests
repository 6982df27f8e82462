// Boils the telling of each walk down to its facts, and compares those with a replay of the night.
// The facts are picked out by names and numbers, so a new wording is checked like the rest.
import ./chapters { after, on_one_line, walk_in }
import ./night { Start }
import ./reader { place_of, ways }
import ./replay { Pace, Replay, Stop }

const walls: List<Text> = ["cemetery", "railway", "river", "agave"]  // Clockwise from north.

const numbers: Map<Text, Int> = Map.of_pairs(List.filled_by(100, n => (number(n), n)))

pub fn sentences_of_walk(stop: Stop) -> List<Text> {
  walk_in(stop.chapter).split_text(". ").map(sentence => "{sentence}")
}

// The words that `is_wanted`, and all the numbers, in the order that they come.
fn figures(sentence: Str, is_wanted: fn(Str) -> Bool) -> List<Text> {
  plain = sentence.lower_ascii()
    .replace("no blocks", "zero")
    .replace("at once", "zero")
    .replace("already", "zero")
  var found = List<Text>(), sign = ""
  for word in plain.words().map(word => word.trim_chars(ascii_set(",.()\""))) {
    if numbers.get(word) is some(n) { found.push("{sign}{n}") }
    if is_wanted(word) { found.push(word) }
    sign = if word == "minus" { "-" } else { "" }
  }

  found
}

fn numbers_in(sentence: Str) -> List<Text> { figures(sentence, _ => false) }

fn told_fact(night: Replay, sentence: Str) -> Text? {
  lower = sentence.lower_ascii()
  if sentence.strip_prefix("The church struck midnight while we were ") is some(place) {
    how = if place.starts_with("at ") {
      "at"
    } else if place.contains("alley") {
      "in a jam by"
    } else {
      "short of"
    }

    return "midnight {how} {place.words().list().last_items(3).join(" ")}"
  }

  if sentence.starts_with("A door opened") { return "the sweetheart came down" }
  if sentence.contains("somebody woke, listened") {
    return "the sweetheart was {numbers_in(sentence).join(" ")} off"
  }

  if sentence.starts_with("From there we faced ") or sentence.starts_with("We turned ") {
    return figures(sentence, word => ways.has(word) or walls.has(word) or word is "left" | "right")
      .join(" ")
  }

  woken = neighbors.Neighbor.all
    .filter(each => sentence.contains("{each.title}, {each.trade} (with"))
    .sorted_by(each => sentence.cut_text(each.title).0.size)
  if not woken.is_empty() { return "woke {woken.map(each => "{each.title}").join(", ")}" }

  if night.tale.town.alleys.first_where(each => lower.contains(each.name.lower_ascii()))
      is some(alley) {
    counts = numbers_in(lower.replace(alley.name.lower_ascii(), ""))
    return "jam in {alley.name}{counts.map(count => " of {count}").join("")}"
  }

  if sentence.words().first_where(word => word.has(':')) is some(minute) {
    return "passed the right balcony at {minute.trim_chars(ascii_set(",."))}"
  }

  if ["C", "+", "B", "D"].map(place_of).first_where(place => lower.contains(place)) is some(place) {
    return "{numbers_in(sentence).join(" ")} to the {place}"
  }

  // The band alone is five, and smaller numbers are only ever figures of speech.
  heads = numbers_in(sentence).filter(count => (count.to_int() else 0) > 5)
  if heads.is_empty() { none } else { "set off, {heads.join(" ")}" }
}

// "north 4 cemetery 1" is four blocks north, turning about at the cemetery after one.
fn leg_fact(way: Str, blocks: Int, paces: [Pace]) -> Text {
  var fact = "{way} {blocks}"
  for i, pace in paces {
    wall = pace.wall else continue
    fact.add(" {walls[wall]}")
    if paces[..i].all(earlier => earlier.wall is none) { fact.add(" {i}") }
  }

  fact
}

// Where the band is at midnight, on a block that's begun before then. It's only at a corner once
// it has walked the whole of the block's two minutes, which come after any jam.
fn place_at_midnight(night: Replay, pace: Pace) -> Text {
  match pace.minute - 120 {
    0 => "at {night.atlas.name(pace.to)}"
    1 => "short of {night.atlas.name(pace.to)}"
    else => "in a jam by {night.atlas.name(pace.from)}"
  }
}

fn midnight_facts(night: Replay, place: Str) -> List<Text> {
  spot = night.bells else panic("midnight never struck")
  distance = spot.blocks_to(night.atlas.mark("*"))
  [
    "midnight {place}",
    if night.has_sweetheart() {
      "the sweetheart came down"
    } else {
      "the sweetheart was {distance} off"
    },
  ]
}

fn true_facts(night: Replay, stop: Stop) -> List<Text> {
  way = stop.followed
  var facts = List<Text>()
  if stop.arrived < 120 <= stop.departed {
    facts += midnight_facts(night, "at {night.atlas.name(stop.home)}")
  }

  facts.push("set off, {stop.heads}")
  facts.push("{stop.approach.size} to the {place_of(way.sign)}")
  facts.push(leg_fact(ways[way.way], way.first, stop.first))
  facts.push(leg_fact(if way.turn == 1 { "right" } else { "left" }, way.second, stop.second))

  paces = stop.paces()
  var minute = stop.departed, has_passed = false
  for i, pace in paces {
    if pace.crush is some(crush) {
      facts.push("jam in {crush.alley} of {crush.heads}")
      if not crush.woken.is_empty() { facts.push("woke {crush.woken.join(", ")}") }
    }

    if minute < 120 <= pace.minute {
      facts += midnight_facts(night, place_at_midnight(night, pace))
    }

    if pace.to == night.atlas.mark("*") and i < paces.size - 1 and not has_passed {
      facts.push("passed the right balcony at {time(pace.minute)}")
      has_passed = true
    }

    minute = pace.minute
  }

  facts
}

// Nothing can happen on the way to the first balcony but midnight.
fn check_opening(night: Replay) {
  told = after(on_one_line(night.chapters.napkin), " to get there,")
    .split_text(". ")
    .filter_map(sentence => told_fact(night, sentence))
  expect told == night.opening
    .filter(pace => pace.minute is 120 | 121)
    .flat_map(pace => midnight_facts(night, place_at_midnight(night, pace)))
}

fn check_walks(night: Replay) {
  check_opening(night)
  for stop in night.stops {
    told = sentences_of_walk(stop).filter_map(sentence => told_fact(night, sentence))
    var facts = true_facts(night, stop)

    // A jam may be told without its head count.
    for i, edit fact in facts {
      if told.get(i) is some(short)
          and short.starts_with("jam in ")
          and fact.cut_last_text(" of ").0 == short {
        fact = short
      }
    }

    expect told == facts
  }
}

test "each walk is told as it happened, with its distances, about-turns, jams and counts" (
  seed: Int,
  start: Start,
) {
  check_walks(Replay(seed, start))
}

test "so are those of the first three hundred nights, where the rarer wordings turn up" {
  check_walks(Replay(each(0..300)))
}

test "midnight is told once, whether it's before, on or after reaching the first balcony" {
  night = Replay(each(0..6), each(110..120))
  check_walks(night)
  expect on_one_line(night.chapters.all().join(" ")).count("The church struck midnight") == 1
}

test "on night 219 midnight doesn't strike at a corner that's only reached at 12:01" {
  text = on_one_line(Replay(219).chapters.all().join(" "))
  expect text.contains("12:01, at Paciencia and Naranjos")
  expect not text.contains("midnight while we were at Paciencia and Naranjos")
}
