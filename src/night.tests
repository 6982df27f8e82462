import ./town { invented, plain_town }

fn corner(column: streets.Column, row: streets.Row) -> Corner { Corner { column, row } }

fn Night.all_steps(self) -> List<Step> { @opening + @visits.flat_map(visit => visit.steps) }

const from_cantina = Directions {
  from: :cantina,
  heading: :east,
  first: 2,
  turn: :right,
  second: 3,
}

test "the edge of town can cancel a mistake" {
  // The typesetter lives at the top of the avenue, two blocks from the cantina. His left turn faces
  // the cemetery, so the three blocks are walked south after all.
  night = play(plain_town())
  [visit] = night.visits else panic("expected one visit")
  expect visit.neighbor == :baltasar and visit.arrived == 4 and visit.meant == from_cantina
  expect visit.followed == Directions { ..from_cantina, turn: :left }
  expect night.corner == corner(2, 3) and night.clock == 4 + 15 + 7 * 2
}

test "the start of a longer night, worked by hand" {
  var place = plain_town()
  place.neighbors.swap(2, Int(Neighbor.aurelio))
  [first, second, third, ..] = play(place).visits else panic("expected three visits")

  // The tailor adds a block, which leads to the house agent.
  expect first.followed == Directions { ..from_cantina, second: 4 }
  expect second.corner == corner(2, 4) and second.neighbor == :montano

  // She means two east of the bakery and one north. She takes one off, and the tailor adds one.
  expect second.followed
    == Directions { from: :bakery, heading: :east, first: 1, turn: :left, second: 2 }
  expect third.corner == corner(1, 2)
}

test "the night is one unbroken walk from the cantina to the right balcony" (seed: Int) {
  place = invented(seed)
  night = play(place)
  var here = place.site_of(:cantina), minute = 0
  for step in night.all_steps() {
    expect step.stride.from == here and here.blocks_to(step.stride.to) == 1
    expect step.minute > minute
    here = step.stride.to
    minute = step.minute
  }

  expect here == place.address and minute == night.clock and minute <= 475
}

test "everyone serenaded amends every later set of directions, by their habit" (seed: Int) {
  place = invented(seed)
  var serenaded = List<Neighbor>()
  for visit in play(place).visits {
    expect visit.neighbor == place.neighbor_at(visit.corner)
    expect visit.meant.follow(visit.corner, place.site_of(visit.meant.from)).end == place.address
    expect visit.said == visit.neighbor.habit.amend(visit.meant)
    expect visit.amendments.map(each => each.helper) == serenaded.filter(n => n != visit.neighbor)

    var heard = visit.planted else visit.said
    for amendment in visit.amendments {
      heard = amendment.helper.habit.amend(heard)
      expect amendment.result == heard
    }

    expect visit.followed == heard
    serenaded.push_unique(visit.neighbor)
  }
}

test "the guitarrón player speaks only at the last balcony, and only late" (seed: Int) {
  visits = play(invented(seed)).visits
  for i, visit in visits {
    if visit.planted is not none {
      expect i == visits.size - 1 and visit.arrived > 4 * 60 and visit.followed == visit.meant
    }
  }
}
