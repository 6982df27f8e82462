// Checks the figures that a chronicle prints against a replay of its night.
import ./reader { Heard, Quirk, sign_of, ways }
import ./replay { Replay, Stop }

table margin_note(quirk: Quirk) -> Str {
  :sides    => "swaps left and right"
  :bakery   => "goes by the old bakery"
  :opposite => "goes the opposite way"
  :quarter  => "is a quarter turn out"
  :numbers  => "swaps the numbers"
  :more     => "adds one at the end"
  :less     => "takes one off first"
}

table place(sign: Str) -> Str {
  "C"  => "cantina"
  "+"  => "church"
  "B"  => "bakery"
  else => "dentist's"
}

fn side(way: Heard) -> Str {
  if way.turn == 1 { "right" } else { "left" }
}

fn cells(way: Heard) -> List<Text> {
  [place(way.sign), "{way.first}", ways[way.way], side(way), "{way.second}"]
}

fn whole_row(name: Str, way: Heard) -> Text { "{name} {cells(way).join(" ")}" }

fn changed_row(who: Str, quirk: Quirk, before: Heard, after: Heard) -> Text {
  (was, now) = (cells(before), cells(after))
  shown: List<Text> = List.filled_by(5, i => if now[i] == was[i] { "." } else { now[i] })
  "{who} {shown.join(" ")} {if before == after { "(no objection)" } else { margin_note(quirk) }}"
}

// The ledger's rows, below its column headings.
fn Stop.ledger(self) -> List<Text> {
  table = @chapter.split_text("\n\n").first_where(block => block.contains("  What was meant"))
    else panic("no ledger")
  table.lines()[1..].map(replay.on_one_line)
}

// Only the ledger says what was meant.
pub fn meant_at(stop: Stop) -> Heard {
  [_, _, _, from, first, way, turn, second] =
    stop.ledger()[0].words().list() else panic("not a whole row")
  Heard {
    sign: sign_of(from),
    first: first.to_int() else panic("not a count"),
    way: ways.find(way) else panic("no heading"),
    turn: if turn == "right" { 1 } else { 3 },
    second: second.to_int() else panic("not a count"),
  }
}

test "what was meant is a shortest way from the nearest landmark, and a habit spoiled it" (
  seed: Int,
) {
  Replay { atlas, stops, .. } = Replay(seed)
  for stop in stops {
    meant = meant_at(stop)
    start = atlas.mark(meant.sign)
    expect atlas.destination(meant) == atlas.mark("*")
    expect meant.first > 0 and meant.second > 0
    expect meant.first + meant.second == start.blocks_to(atlas.mark("*"))
    if stop.quirk is :bakery {
      expect meant.sign == "D"
    } else {
      distances = ["C", "+", "B", "D"].map(sign => stop.home.blocks_to(atlas.mark(sign)))
      expect stop.home.blocks_to(start) == distances.min()
    }

    var spoiled = copy meant
    spoiled.suffer(stop.quirk)
    expect spoiled == stop.said
  }
}

test "each ledger shows who changed what, in order, and nothing else" (seed: Int) {
  for stop in Replay(seed).stops {
    meant = meant_at(stop)
    var rows: List<Text> = [
      whole_row("What was meant", meant),
      changed_row(stop.resident.title, stop.quirk, meant, stop.said),
    ]

    if stop.planted is some(planted) { rows.push(whole_row("What I said", planted)) }
    rows += stop.amendments.map(turn => changed_row(turn.who, turn.quirk, turn.before, turn.after))
    rows.push(whole_row("What we did", stop.followed))
    expect stop.ledger() == rows
  }
}
