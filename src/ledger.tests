import ./night { Amendment }
import ./streets { Corner }

const meant = Directions { from: :church, heading: :north, first: 2, turn: :left, second: 3 }
const mirrored = Directions { ..meant, turn: :right }
const stretched = Directions { ..mirrored, second: 4 }
const followed = Directions { ..meant, second: 4 }

fn sample() -> Visit {
  Visit {
    corner: Corner { column: 0, row: 0 },
    arrived: 0,
    departed: 28,
    neighbor: :fulgencio,
    found: :in_bed,
    meant,
    said: mirrored,
    planted: none,
    amendments: [
      Amendment { helper: :lalo, result: stretched },
      Amendment { helper: :socorro, result: stretched },
      Amendment { helper: :chayo, result: followed },
    ],
    followed,
    heads: 20,
    steps: [],
  }
}

test "the ledger shows only what each person changed" {
  expect draw(sample()).lines() == [
    "                    from       go  way    turn   go",
    "  What was meant    church     2   north  left   3",
    "  Don Fulgencio     .          .   .      right  .   swaps left and right",
    "  Güero Lalo        .          .   .      .      4   adds one at the end",
    "  Tía Socorro       .          .   .      .      .   (no objection)",
    "  Doña Chayo        .          .   .      left   .   swaps left and right",
    "  What we did       church     2   north  left   4",
  ]
}

test "the second mirror cancels the first" {
  expect cancellations(sample()).map(each => (each.change.who, each.culprit))
    == [(:chayo, :fulgencio)]
}

test "mending half of a swap isn't a cancellation" {
  swapped = Directions { ..meant, first: 3, second: 2 }
  trimmed = Directions { ..swapped, first: 2 }
  visit = Visit {
    ..sample(),
    neighbor: :ibarra,
    said: swapped,
    amendments: [Amendment { helper: :abundio, result: trimmed }],
    followed: trimmed,
  }

  expect cancellations(visit).is_empty()
}

test "when it takes three to come full circle, no two of them cancel" {
  visit = Visit {
    ..sample(),
    neighbor: :zamudio,
    said: Directions { ..meant, heading: :south },
    amendments: [
      Amendment { helper: :robles, result: Directions { ..meant, heading: :west } },
      Amendment { helper: :ulloa, result: meant },
    ],
    followed: meant,
  }

  expect cancellations(visit).is_empty()
}
