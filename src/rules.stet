// The rules as the chronicle explains them to its reader, for the simulation's claims to cite.
// They use none of the simulation's code, so that one slip can't change both.
import ./directions { Directions, Habit, Landmark }
import ./neighbors { Neighbor }
import ./night { Amendment, Step, Visit }
import ./streets { Corner, Heading }
import ./town { Town }

// Counts quarter turns clockwise from north.
pub spec fn bearing(heading: Heading) -> Int {
  match heading {
    :north => 0
    :east => 1
    :south => 2
    :west => 3
  }
}

// Whether someone with this habit, given `heard`, says `said`. A habit touches nothing else.
pub spec fn is_true_to_habit(habit: Habit, heard: Directions, said: Directions) -> Bool {
  twist = match habit {
    :weathercock => 1
    :about_face => 2
    else => 0
  }

  (first, second) = match habit {
    :transposer => (heard.second, heard.first)
    :overshoot => (heard.first, heard.second + 1)
    :shortcut => (heard.first - 1, heard.second)
    else => (heard.first, heard.second)
  }

  is_from_right = match (habit, heard.from) {
    (:old_bakery, :bakery) => said.from is :dentist
    (:old_bakery, :dentist) => said.from is :bakery
    else => said.from == heard.from
  }

  is_from_right
    and said.first == first
    and said.second == second
    and bearing(said.heading) == (bearing(heard.heading) + twist) % 4
    and (said.turn != heard.turn) == (habit is :mirror)
}

// Where the band stands, and which way it faces.
pub spec data Pose { column: Int, row: Int, bearing: Int }

pub spec fn pose(corner: Corner, facing: Heading) -> Pose {
  Pose { column: corner.column, row: corner.row, bearing: bearing(facing) }
}

spec fn is_in_town(band: Pose) -> Bool { 0 <= band.column < 6 and 0 <= band.row < 5 }

spec fn turned(band: Pose, quarters: Int) -> Pose {
  Pose { ..band, bearing: (band.bearing + quarters) % 4 }
}

spec fn moved(band: Pose, blocks: Int) -> Pose {
  match band.bearing {
    0 => Pose { ..band, row: band.row - blocks }
    1 => Pose { ..band, column: band.column + blocks }
    2 => Pose { ..band, row: band.row + blocks }
    else => Pose { ..band, column: band.column - blocks }
  }
}

// Walks one block, which is 1 for forward or -1 for backward, turning about at the edge of town.
pub spec fn after_block(band: Pose, block: Int) -> Pose {
  next = moved(band, block)
  if is_in_town(next) { next } else { moved(turned(band, 2), block) }
}

pub spec fn after_blocks(band: Pose, blocks: Int) -> Pose {
  // A street that's long enough is walked straight.
  claim if 0 <= band.bearing < 4 and is_in_town(band) and is_in_town(moved(band, blocks)) {
    result == moved(band, blocks)
  }

  decreases blocks.abs()

  if blocks == 0 { return band }
  block = if blocks < 0 { -1 } else { 1 }
  after_block(after_blocks(band, blocks - block), block)
}

// Whether doing as told, from a landmark that stands at `start`, ends at `end`.
pub spec fn leads_to(way: Directions, start: Corner, end: Corner) -> Bool {
  at_turn = after_blocks(pose(start, way.heading), way.first)
  last = after_blocks(turned(at_turn, if way.turn is :right { 1 } else { 3 }), way.second)
  last.column == end.column and last.row == end.row
}

// Whether the steps lead a block at a time from one corner and minute to another. A block takes two
// minutes, and a jam seven more.
pub spec fn is_walk(steps: [Step], from: Corner, departed: Int, to: Corner, arrived: Int) -> Bool {
  last = steps.last() else return to == from and arrived == departed
  start = last.stride.from
  began = arrived - if last.jam is none { 2 } else { 9 }
  last.stride.to == to
    and last.minute == arrived
    and distance(start, to) == 1
    and is_walk(steps[..steps.size - 1], from, departed, start, began)
}

// Whether a band that arrives this many minutes after ten can sing for five before it's six.
pub spec fn is_in_time(arrived: Int) -> Bool { arrived + 5 <= 8 * 60 }

// Whether the sweetheart hears a band that's at this corner when midnight strikes.
pub spec fn is_in_earshot(town: Town, corner: Corner) -> Bool {
  distance(corner, town.address) <= 2
}

spec fn distance(one: Corner, other: Corner) -> Int {
  (one.column - other.column).abs() + (one.row - other.row).abs()
}

spec fn site(town: Town, landmark: Landmark) -> Corner? { town.landmarks.get(Int(landmark)) }

// Whether this is all that has happened, by the time that the band is at `corner` at `clock`. Each
// walk begins where the last one ended, and the first leaves the cantina at `start` for the top of
// the avenue.
pub spec fn is_night(
  town: Town,
  start: Int,
  opening: [Step],
  visits: [Visit],
  corner: Corner,
  clock: Int,
) -> Bool {
  last = visits.last() else {
    cantina = site(town, :cantina) else return false
    return corner.column == town.address.column
      and corner.row == 0
      and is_walk(opening, cantina, start, corner, clock)
  }

  earlier = visits[..visits.size - 1]
  is_night(town, start, opening, earlier, last.corner, last.arrived)
    and is_conference(town, serenaded(earlier), last)
    and is_departure(town, last, corner, clock)
}

// Everyone who was sung to on these visits, once each, in order.
pub spec fn serenaded(visits: [Visit]) -> [Neighbor] {
  claim every visit in visits { result.has(visit.neighbor) }

  last = visits.last() else return []
  earlier = serenaded(visits[..visits.size - 1])
  if earlier.has(last.neighbor) { earlier } else { earlier + [last.neighbor] }
}

// Whether the person who lives at this wrong corner meant the right way and spoiled it by habit,
// and then every other one of the `helpers` amended it in order, each by their own habit. If the
// guitarrón player planted a set for them to amend instead, it came out as what was meant.
pub spec fn is_conference(town: Town, helpers: [Neighbor], visit: Visit) -> Bool {
  start = site(town, visit.meant.from) else return false
  visit.corner != town.address
    and town.neighbors.get(visit.corner.row * 6 + visit.corner.column) == visit.neighbor
    and leads_to(visit.meant, start, town.address)
    and is_true_to_habit(visit.neighbor.habit, visit.meant, visit.said)
    and visit.amendments.map(each => each.helper) == helpers.filter(each => each != visit.neighbor)
    and is_passed_down(visit.planted else visit.said, visit.amendments, visit.followed)
    and (visit.planted is none or visit.followed == visit.meant)
}

// Whether each helper amended what the one before said, from `heard` through to `followed`.
pub spec fn is_passed_down(
  heard: Directions,
  amendments: [Amendment],
  followed: Directions,
) -> Bool {
  last = amendments.last() else return followed == heard
  earlier = amendments[..amendments.size - 1]
  before = earlier.last()?.result else heard
  last.result == followed
    and is_true_to_habit(last.helper.habit, before, followed)
    and is_passed_down(heard, earlier, before)
}

// Whether the band left this balcony after the song and two minutes for each helper, and walked to
// the landmark and then as it was told, with not a block more or less.
pub spec fn is_departure(town: Town, visit: Visit, end: Corner, clock: Int) -> Bool {
  way = visit.followed
  start = site(town, way.from) else return false
  visit.departed == visit.arrived + 22 + 2 * visit.amendments.size
    and is_walk(visit.steps, visit.corner, visit.departed, end, clock)
    and visit.steps.size == distance(visit.corner, start) + way.first.abs() + way.second.abs()
    and leads_to(way, start, end)
}

// The band never leaps: laid end to end, the night's steps go from the cantina to where it stands.
pub proof fn is_unbroken(
  town: Town,
  start: Int,
  opening: [Step],
  visits: [Visit],
  corner: Corner,
  clock: Int,
) {
  require is_night(town, start, opening, visits, corner, clock)
  claim site(town, :cantina) is some(cantina)
    and joins_up(opening + visits.flat_map(visit => visit.steps), cantina, corner)

  if visits.last() is some(last) {
    is_unbroken(town, start, opening, visits[..visits.size - 1], last.corner, last.arrived)
  }
}

spec fn joins_up(steps: [Step], from: Corner, to: Corner) -> Bool {
  to == (if steps.is_empty() { from } else { steps[steps.size - 1].stride.to })
    and every i, step in steps {
      step.stride.from == (if i == 0 { from } else { steps[i - 1].stride.to })
        and distance(step.stride.from, step.stride.to) == 1
    }
}

proof fn walk_joins_up(steps: [Step], from: Corner, departed: Int, to: Corner, arrived: Int) {
  about is_walk
  claim if is_walk(steps, from, departed, to, arrived) { joins_up(steps, from, to) }
}

// No helper is ever passed over: whoever has been sung to amends everyone else's later directions.
pub proof fn nobody_is_skipped(
  town: Town,
  start: Int,
  opening: [Step],
  visits: [Visit],
  corner: Corner,
  clock: Int,
) {
  require is_night(town, start, opening, visits, corner, clock)
  claim every j, visit in visits {
    every earlier in visits[..j] {
      earlier.neighbor == visit.neighbor
        or visit.amendments.map(each => each.helper).has(earlier.neighbor)
    }
  }

  if visits.last() is some(last) {
    nobody_is_skipped(town, start, opening, visits[..visits.size - 1], last.corner, last.arrived)
  }
}
