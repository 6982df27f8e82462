// The rules as the chronicle explains them to its reader, for the simulation's claims to cite.
// They use none of the simulation's code, so that one slip can't change both.
import ./directions { Directions, Habit }
import ./streets { Corner, Heading }

// Counts quarter turns clockwise from north.
pub spec fn bearing(heading: Heading) -> Int {
  match heading {
    :north => 0
    :east => 1
    :south => 2
    :west => 3
  }
}

// Whether someone with this habit, given `heard`, says `said`. A habit touches nothing else.
pub spec fn is_true_to_habit(habit: Habit, heard: Directions, said: Directions) -> Bool {
  twist = match habit {
    :weathercock => 1
    :about_face => 2
    else => 0
  }

  (first, second) = match habit {
    :transposer => (heard.second, heard.first)
    :overshoot => (heard.first, heard.second + 1)
    :shortcut => (heard.first - 1, heard.second)
    else => (heard.first, heard.second)
  }

  is_from_right = match (habit, heard.from) {
    (:old_bakery, :bakery) => said.from is :dentist
    (:old_bakery, :dentist) => said.from is :bakery
    else => said.from == heard.from
  }

  is_from_right
    and said.first == first
    and said.second == second
    and bearing(said.heading) == (bearing(heard.heading) + twist) % 4
    and (said.turn != heard.turn) == (habit is :mirror)
}

// Where the band stands, and which way it faces.
pub spec data Pose { column: Int, row: Int, bearing: Int }

pub spec fn pose(corner: Corner, facing: Heading) -> Pose {
  Pose { column: corner.column, row: corner.row, bearing: bearing(facing) }
}

spec fn is_in_town(band: Pose) -> Bool { 0 <= band.column < 6 and 0 <= band.row < 5 }

spec fn turned(band: Pose, quarters: Int) -> Pose {
  Pose { ..band, bearing: (band.bearing + quarters) % 4 }
}

spec fn moved(band: Pose, blocks: Int) -> Pose {
  match band.bearing {
    0 => Pose { ..band, row: band.row - blocks }
    1 => Pose { ..band, column: band.column + blocks }
    2 => Pose { ..band, row: band.row + blocks }
    else => Pose { ..band, column: band.column - blocks }
  }
}

// Walks one block, which is 1 for forward or -1 for backward, turning about at the edge of town.
pub spec fn after_block(band: Pose, block: Int) -> Pose {
  next = moved(band, block)
  if is_in_town(next) { next } else { moved(turned(band, 2), block) }
}

pub spec fn after_blocks(band: Pose, blocks: Int) -> Pose {
  // A street that's long enough is walked straight.
  claim if 0 <= band.bearing < 4 and is_in_town(band) and is_in_town(moved(band, blocks)) {
    result == moved(band, blocks)
  }

  decreases blocks.abs()

  if blocks == 0 { return band }
  block = if blocks < 0 { -1 } else { 1 }
  after_block(after_blocks(band, blocks - block), block)
}

// Whether doing as told, from a landmark that stands at `start`, ends at `end`.
pub spec fn leads_to(way: Directions, start: Corner, end: Corner) -> Bool {
  at_turn = after_blocks(pose(start, way.heading), way.first)
  last = after_blocks(turned(at_turn, if way.turn is :right { 1 } else { 3 }), way.second)
  last.column == end.column and last.row == end.row
}
