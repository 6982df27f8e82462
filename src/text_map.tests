import ./town { Alley, plain_town }

test "the map shows the streets, landmarks, alleys and the right balcony" {
  var sample = plain_town()
  middle = Corner { column: 1, row: 1 }
  sample.alleys.push(Alley { name: "east", from: middle, to: Corner { column: 2, row: 1 } })
  sample.alleys.push(Alley { name: "south", from: middle, to: Corner { column: 1, row: 2 } })

  expect draw(sample).lines()[..14] == [
    "            A          B          C          D          E          F",
    " Uno       [C]---------o----------o----------o----------o---------[+]",
    "            |          |          |          |          |          |",
    "            |          |          |          |          |          |",
    " Dos        o----------o..........o----------o----------o----------o",
    "            |          :          |          |          |          |",
    "            |          :          |          |          |          |",
    " Tres       o----------o----------o----------o----------o----------o",
    "            |          |          |          |          |          |",
    "            |          |          |          |          |          |",
    " Cuatro     o----------o---------[*]---------o----------o----------o",
    "            |          |          |          |          |          |",
    "            |          |          |          |          |          |",
    " Cinco     [B]---------o----------o----------o----------o---------[D]",
  ]
}
