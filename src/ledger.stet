// The accounts that the guitarrón player keeps of who did what to each set of directions.
import unicode
import ./directions { Directions, Landmark }
import ./neighbors { Neighbor }
import ./night { Visit }

pub table place_name(landmark: Landmark) -> Str {
  :cantina => "cantina"
  :church  => "church"
  :bakery  => "bakery"
  :dentist => "dentist's"
}

// The parts of a set of directions, which are the ledger's columns.
pub table Part | label: Str | width: Int {
  from         | "from"     | 11
  first        | "go"       | 4
  heading      | "way"      | 7
  turn         | "turn"     | 7
  second       | "go"       | 4
}

fn Part.of(self, way: Directions) -> Text {
  match self {
    :from => place_name(way.from)
    :first => "{way.first}"
    :heading => way.heading.name
    :turn => way.turn.name
    :second => "{way.second}"
  }
}

// One person's turn at the directions.
pub data Change { who: Neighbor, before: Directions, after: Directions }

pub fn Change.parts(self) -> List<Part> {
  Part.all.filter(part => part.of(@before) != part.of(@after))
}

fn slip(visit: Visit) -> Change {
  Change { who: visit.neighbor, before: visit.meant, after: visit.said }
}

pub fn amendments(visit: Visit) -> List<Change> {
  var changes = List<Change>(), before = visit.planted else visit.said
  for amendment in visit.amendments {
    changes.push(Change { who: amendment.helper, before, after: amendment.result })
    before = amendment.result
  }

  changes
}

// A change that puts right all that it touches, and who had last put just those parts wrong.
pub data Cancellation { change: Change, culprit: Neighbor }

pub fn cancellations(visit: Visit) -> List<Cancellation> {
  var found = List<Cancellation>()
  if visit.planted is not none { return found }  // Those are no accident.

  changes = [slip(visit)] + amendments(visit)
  for i, change in changes {
    parts = change.parts()
    if parts.is_empty() or parts.any(part => part.of(change.after) != part.of(visit.meant)) {
      continue
    }

    cause = changes[..i].last_where(other => other.parts().any(part => parts.has(part)))
      else panic("somebody put it wrong")
    was_right = parts.all(part => part.of(cause.before) == part.of(visit.meant))
    if was_right and cause.parts() == parts {
      found.push(Cancellation { change, culprit: cause.who })
    }
  }

  found
}

const name_width = 18

fn row(name: Str, note: Str, cell: fn(Part) -> Text) -> Text {
  cells = Part.all.map(part => unicode.pad_end(cell(part), part.width)).join("")
  "  {unicode.pad_end(name, name_width)}{cells}{note}".trim_end()
}

fn full_row(name: Str, way: Directions) -> Text { row(name, "", part => part.of(way)) }

fn change_row(change: Change) -> Text {
  parts = change.parts()
  note = if parts.is_empty() { "(no objection)" } else { change.who.habit.summary }
  row(change.who.title, note, part => if parts.has(part) { part.of(change.after) } else { "." })
}

pub fn draw(visit: Visit) -> Text {
  var rows: List<Text> = [
    row("", "", part => part.label),
    full_row("What was meant", visit.meant),
    change_row(slip(visit)),
  ]

  if visit.planted is some(planted) { rows.push(full_row("What I said", planted)) }
  rows += amendments(visit).map(change_row)
  rows.push(full_row("What we did", visit.followed))
  rows.join("\n")
}
