test "letters are notes, and dashes hold them" {
  expect read(:d, :waltz, "I g-C--E\nV b-----").bars == [
    Bar {
      chord: :tonic,
      melody: [
        Written { step: 0, steps: 2, degree: -3 },
        Written { step: 2, steps: 3, degree: 0 },
        Written { step: 5, steps: 1, degree: 2 },
      ],
    },
    Bar { chord: :dominant, melody: [Written { step: 0, steps: 6, degree: -1 }] },
  ]
}

// A chord's notes in the key of C, as semitones above C.
fn spelled(chord: Chord) -> List<Int> {
  List
    .filled_by(7, degree => degree)
    .filter(degree => chord.has(degree))
    .map(degree => Key.c.pitch(degree, chord) - 72)
}

test spelled {
  :tonic           => [0, 4, 7]
  :tonic_seventh   => [0, 4, 7, 10]
  :minor_second    => [2, 5, 9]
  :second_dominant => [0, 2, 6, 9]
  :subdominant     => [0, 5, 9]
  :dominant        => [2, 5, 7, 11]
  :minor_sixth     => [0, 4, 9]
}
