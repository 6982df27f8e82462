import ./story { Story }
import ./town { invented, plain_town }

fn corner(column: streets.Column, row: streets.Row) -> Corner { Corner { column, row } }

fn Night.all_steps(self) -> List<Step> { @opening + @visits.flat_map(visit => visit.steps) }

const from_cantina = Directions {
  from: :cantina,
  heading: :east,
  first: 2,
  turn: :right,
  second: 3,
}

// The night as it would go if the guitarrón player never spoke, up to the right balcony or dawn.
pub fn left_to_the_helpers(place: Town, start: Start) -> Night {
  var night = Night(place, start)
  while night.corner != place.address and night.clock < 8 * 60 {
    night = night.after_visit(place, :keeps_quiet)
  }

  night
}

test "the edge of town can cancel a mistake" {
  // The typesetter lives at the top of the avenue, two blocks from the cantina. His left turn faces
  // the cemetery, so the three blocks are walked south after all.
  night = play(plain_town())
  [visit] = night.visits else panic("expected one visit")
  expect visit.neighbor == :baltasar and visit.arrived == 4 and visit.meant == from_cantina
  expect visit.followed == Directions { ..from_cantina, turn: :left }
  expect night.corner == corner(2, 3) and night.clock == 4 + 22 + 7 * 2
}

test "the start of a longer night, worked by hand" {
  var place = plain_town()
  place.neighbors.swap(2, Int(Neighbor.aurelio))
  [first, second, third, ..] = play(place).visits else panic("expected three visits")

  // The tailor adds a block, which leads to the house agent.
  expect first.followed == Directions { ..from_cantina, second: 4 }
  expect second.corner == corner(2, 4) and second.neighbor == :montano

  // She means two east of the bakery and one north. She takes one off, and the tailor adds one.
  expect second.followed
    == Directions { from: :bakery, heading: :east, first: 1, turn: :left, second: 2 }
  expect third.corner == corner(1, 2)
}

test "the night is one unbroken walk from the cantina to the right balcony" (
  seed: Int,
  start: Start,
) {
  place = invented(seed)
  night = play(place, start)
  var here = place.site_of(:cantina), minute: Int = start
  for step in night.all_steps() {
    expect step.stride.from == here and here.blocks_to(step.stride.to) == 1
    expect step.minute > minute
    here = step.stride.to
    minute = step.minute
  }

  expect here == place.address and minute == night.clock and minute <= 475
}

test "everyone serenaded amends every later set of directions, by their habit" (
  seed: Int,
  start: Start,
) {
  place = invented(seed)
  var serenaded = List<Neighbor>()
  for visit in play(place, start).visits {
    expect visit.neighbor == place.neighbor_at(visit.corner)
    expect visit.meant.follow(visit.corner, place.site_of(visit.meant.from)).end == place.address
    expect visit.said == visit.neighbor.habit.amend(visit.meant)
    expect visit.amendments.map(each => each.helper) == serenaded.filter(n => n != visit.neighbor)

    var heard = visit.planted else visit.said
    for amendment in visit.amendments {
      heard = amendment.helper.habit.amend(heard)
      expect amendment.result == heard
    }

    expect visit.followed == heard
    serenaded.push_unique(visit.neighbor)
  }
}

test "the guitarrón player speaks only at the last balcony, and only late" (
  seed: Int,
  start: Start,
) {
  visits = play(invented(seed), start).visits
  for i, visit in visits {
    if visit.planted is not none {
      expect i == visits.size - 1 and visit.arrived > 4 * 60 and visit.followed == visit.meant
    }
  }
}

test "he speaks only if one more wrong turn would have lost the night" (seed: Int, start: Start) {
  place = invented(seed)
  night = play(place, start)
  if night.ending() is not :steered { return }

  var unaided = Night(place, start)
  for _ in night.visits { unaided = unaided.after_visit(place, :keeps_quiet) }
  if unaided.corner != place.address { unaided = unaided.after_visit(place, :speaks_up) }
  expect unaided.clock > 475
}

test "on night 566 the helpers' own way would have arrived, but too late" {
  place = copy Story(566).town
  night = play(place)
  var unaided = Night(place, 0)
  for _ in night.visits { unaided = unaided.after_visit(place, :keeps_quiet) }
  expect night.ending() == :steered and unaided.corner == place.address and unaided.clock > 475
}

test "he keeps quiet if luck gets there in time, where the right directions would be too slow" {
  night = play(invented(9805))
  expect night.ending() == :stumbled and night.clock == 466
}

fn Night.balconies(self) -> List<(Corner, Int)> {
  @visits.map(visit => (visit.corner, visit.arrived - @start))
}

test "with the sweetheart in bed, a later start only moves the clock, until dawn cuts it short" (
  seed: Int,
  start: Start,
) {
  place = invented(seed)
  (early, late) = (play(place), play(place, start))
  if early.crowd.has(:sweetheart) or late.crowd.has(:sweetheart) { return }

  expect early.balconies().starts_with(late.balconies())
  if early.clock + start <= 475 {
    expect late.all_steps()
      == early.all_steps().map(step => Step { ..step, minute: step.minute + start })
    expect late.ending() == early.ending()
  } else {
    expect late.ending() == :steered and late.clock <= 475
  }
}

test "night 14 ends on the stroke of dawn, so a minute more at the table costs it a balcony" {
  place = copy Story(14).town
  (early, late) = (play(place), play(place, 1))
  expect early.clock == 475 and late.clock <= 475
  expect late.ending() == :steered and late.visits.size == early.visits.size - 1
}

test "an alley lets eleven through, and jams on twelve" {
  var place = plain_town()
  alley = Alley { name: "the Corset", from: corner(0, 0), to: corner(1, 0) }
  place.alleys.push(alley)
  var night = Night { corner: corner(0, 0) }
  night.crowd.enlist(:socorro, 0)
  night.crowd.enlist(:ulloa, 0)
  there = night.march(place, streets.shortest_walk(corner(0, 0), corner(1, 0)))
  expect there[0].jam is none and night.clock == 2

  night.crowd.enlist(:herminia, 2)
  back = night.march(place, streets.shortest_walk(corner(1, 0), corner(0, 0)))
  expect back[0].jam == Jam { alley, heads: 12, woken: [:fulgencio, :imelda] }
  expect night.clock == 11 and night.crowd.heads() == 17

  // Nobody is left to wake there.
  expect night.squeeze_through(place, alley) == Jam { alley, heads: 17, woken: [] }
}

test "the sweetheart comes down at midnight if the band is within two blocks" {
  blocks = each(0..=3)
  var night = Night { corner: corner(2, 3 - blocks), clock: 110 }
  night.spend(plain_town(), 9)
  expect night.corner_at_midnight is none and not night.crowd.has(:sweetheart)

  night.spend(plain_town(), 1)
  expect night.corner_at_midnight == night.corner
  expect night.crowd.has(:sweetheart) == (blocks <= 2)
}

test "the procession is exactly those who were woken, in order" (seed: Int, start: Start) {
  night = play(invented(seed), start)
  var woken = List<Neighbor>()
  for visit in night.visits {
    expect (visit.found == :in_bed) == not woken.has(visit.neighbor)
    woken.push_unique(visit.neighbor)
    for step in visit.steps {
      if step.jam is some(jam) { woken.extend(jam.woken) }
    }
  }

  expect night.crowd.members.map(member => member.person).filter(person => person != :sweetheart)
    == woken.map(neighbor => procession.Person.neighbor(neighbor))
  expect night.crowd.members.is_sorted_by(member => member.minute)
}
