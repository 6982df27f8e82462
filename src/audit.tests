// Checks the figures that a chronicle prints against a replay of its night.
import ./chapters { ledger_in, on_one_line, paragraphs_in, time_and_place }
import ./night { Start }
import ./prose { counted, number, time }
import ./reader { Heard, Quirk, sign_of, ways }
import ./replay { Replay, Stop }

pub table margin_note(quirk: Quirk) -> Str {
  :sides    => "swaps left and right"
  :bakery   => "goes by the old bakery"
  :opposite => "goes the opposite way"
  :quarter  => "is a quarter turn out"
  :numbers  => "swaps the numbers"
  :more     => "adds one at the end"
  :less     => "takes one off first"
}

fn whole_row(name: Str, way: Heard) -> Text { "{name} {way.cells().join(" ")}" }

fn changed_row(who: Str, quirk: Quirk, before: Heard, after: Heard) -> Text {
  (was, now) = (before.cells(), after.cells())
  shown: List<Text> = List.filled_by(5, i => if now[i] == was[i] { "." } else { now[i] })
  "{who} {shown.join(" ")} {if before == after { "(no objection)" } else { margin_note(quirk) }}"
}

// Only the ledger says what was meant.
pub fn meant_at(stop: Stop) -> Heard {
  [_, _, _, from, first, way, turn, second] =
    ledger_in(stop.chapter)[0].words().list() else panic("not a whole row")
  Heard {
    sign: sign_of(from),
    first: first.to_int() else panic("not a count"),
    way: ways.find(way) else panic("no heading"),
    turn: if turn == "right" { 1 } else { 3 },
    second: second.to_int() else panic("not a count"),
  }
}

test "what was meant is a shortest way from the nearest landmark, and a habit spoiled it" (
  seed: Int,
  start: Start,
) {
  Replay { atlas, stops, .. } = Replay(seed, start)
  for stop in stops {
    meant = meant_at(stop)
    landmark = atlas.mark(meant.sign)
    expect atlas.destination(meant) == atlas.mark("*")
    expect meant.first > 0 and meant.second > 0
    expect meant.first + meant.second == landmark.blocks_to(atlas.mark("*"))
    if stop.quirk is :bakery {
      expect meant.sign == "D"
    } else {
      distances = ["C", "+", "B", "D"].map(sign => stop.home.blocks_to(atlas.mark(sign)))
      expect stop.home.blocks_to(landmark) == distances.min()
    }

    var spoiled = copy meant
    spoiled.suffer(stop.quirk)
    expect spoiled == stop.said
  }
}

test "each ledger shows who changed what, in order, and nothing else" (seed: Int, start: Start) {
  for stop in Replay(seed, start).stops {
    meant = meant_at(stop)
    var rows: List<Text> = [
      whole_row("What was meant", meant),
      changed_row(stop.resident.title, stop.quirk, meant, stop.said),
    ]

    if stop.planted is some(planted) { rows.push(whole_row("What I said", planted)) }
    rows += stop.amendments.map(turn => changed_row(turn.who, turn.quirk, turn.before, turn.after))
    rows.push(whole_row("What we did", stop.followed))
    expect ledger_in(stop.chapter) == rows
  }
}

test "each heading gives the time and the corner that the walking leads to" (
  seed: Int,
  start: Start,
) {
  night = Replay(seed, start)
  expect time_and_place(night.chapters.napkin) == "{time(start)}, at the cantina"
  for i, stop in night.stops {
    expect stop.chapter.lines()[0] == "WRONG BALCONY NUMBER {number(i + 1).upper_ascii()}"
    expect time_and_place(stop.chapter) == "{time(stop.arrived)}, at {night.atlas.name(stop.home)}"
    expect paragraphs_in(stop.chapter).any(
      paragraph => paragraph.contains("{stop.resident.title}, {stop.resident.trade}")
        or paragraph.contains("{stop.resident.title} wept again")
    )
  }

  expect night.here == night.atlas.mark("*") and night.clock + 5 <= 8 * 60
  expect time_and_place(night.chapters.right_balcony)
    == "{time(night.clock)}, at {night.atlas.name(night.here)}"
}

test "the roll says when and why everyone came down, and how many they were" (
  seed: Int,
  start: Start,
) {
  night = Replay(seed, start)
  rows = night.chapters.roll_rows()
  expect rows.size == night.roll.size + 2 and rows.last() == "All present {night.heads()}"
  for i, joiner in night.roll {
    expect rows[i + 1].starts_with("{time(joiner.minute)} {joiner.who} {joiner.why} ")
    expect rows[i + 1].ends_with(" {joiner.heads}")
  }
}

test "the opening and the farewell count the blocks that were walked" (seed: Int, start: Start) {
  night = Replay(seed, start)
  walked = night.opening.size + night.stops.sum(stop => stop.paces().size)
  direct = night.atlas.mark("C").blocks_to(night.atlas.mark("*"))
  expect on_one_line(night.chapters.napkin)
    .contains("We took {counted(night.opening.size, "block")} to")
  expect on_one_line(night.chapters.roll).contains(
    "walked {counted(walked, "block")} to reach the house, which is {number(direct)} from"
  )
}
