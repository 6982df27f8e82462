// The grid of streets, and how a band walks on it. North is up, and row 0 is the top of town.
import ./rules { after_block, after_blocks, pose }

pub const column_count = 6
pub const row_count = 5

pub type Column = Int where 0 <= it < column_count
pub type Row = Int where 0 <= it < row_count
pub data Corner { column: Column, row: Row }

// Lists the corners in reading order.
pub fn all_corners() -> List<Corner> {
  List.filled_by(column_count * row_count, i => Corner {
    column: i % column_count,
    row: i / column_count,
  })
}

// The corner's position in `all_corners`.
pub fn Corner.index(self) -> Int { @row * column_count + @column }

pub fn Corner.blocks_to(self, other: Corner) -> Int {
  (@column - other.column).abs() + (@row - other.row).abs()
}

// Returns none if that's outside the town.
pub fn Corner.ahead(self, heading: Heading, blocks: Int) -> Corner? {
  column = try Column.of(@column + heading.across * blocks)
  row = try Row.of(@row + heading.down * blocks)
  Corner { column, row }
}

pub table Heading | across: Int | down: Int {
  north           | 0           | -1
  east            | 1           | 0
  south           | 0           | 1
  west            | -1          | 0
}

pub type Side = left | right

pub fn Side.other(self) -> Side {
  if self is :left { :right } else { :left }
}

pub fn Heading.turned(self, side: Side) -> Heading {
  match self {
    :north => if side is :right { :east } else { :west }
    :east => if side is :right { :south } else { :north }
    :south => if side is :right { :west } else { :east }
    :west => if side is :right { :north } else { :south }
  }
}

pub fn Heading.opposite(self) -> Heading { @turned(:right).turned(:right) }

// The part of a journey that a stride belongs to: getting to where the directions begin, the
// blocks before their turn, or the blocks after it.
pub type Stage = approach | first | second

// One block of walking. `edge` is the side of town where the street had just run out, if it had.
pub data Stride { from: Corner, to: Corner, facing: Heading, stage: Stage, edge: Heading? }

pub type Walk {
  pub readonly start: Corner,
  pub readonly end: Corner,
  pub readonly facing: Heading = :north,
  pub readonly strides: List<Stride> = [],
}
  // A walk has no leaps and no gaps.
  claim every stride in @strides { stride.from.blocks_to(stride.to) == 1 }
  claim every i in 0..@strides.size {
    @strides[i].from == if i == 0 { @start } else { @strides[i - 1].to }
  }
  claim @end == if @strides.is_empty() { @start } else { @strides[@strides.size - 1].to }

pub fn Walk.new(start: Corner) -> Walk { Walk { start, end: start } }

// Walks one block, forward or backward. Where the street ends, the band turns about and carries on.
fn Walk.stride(edit self, stage: Stage, is_backward: Bool) {
  claim pose(@end, @facing)
    == after_block(pose(old @end, old @facing), if is_backward { -1 } else { 1 })

  travel = if is_backward { @facing.opposite() } else { @facing }
  is_blocked = @end.ahead(travel, 1) is none
  to = @end.ahead(if is_blocked { travel.opposite() } else { travel }, 1)
    else panic("every street is at least a block long")

  if is_blocked { @facing = @facing.opposite() }
  edge: Heading? = if is_blocked { travel } else { none }
  @strides.push(Stride { from: @end, to, facing: @facing, stage, edge })
  @end = to
}

// Faces `heading` and walks every one of the blocks. A negative number is walked backward.
pub fn Walk.go(edit self, stage: Stage, heading: Heading, blocks: Int) {
  claim @start == old @start and @strides.size == (old @strides.size) + blocks.abs()
  claim pose(@end, @facing) == after_blocks(pose(old @end, heading), blocks)
  claim if blocks >= 0 and (old @end).ahead(heading, blocks) is some(goal) {
    @end == goal and @facing == heading
  }

  @facing = heading
  for done in 0..blocks.abs() {
    invariant pose(@end, @facing)
      == after_blocks(pose(old @end, heading), if blocks < 0 { -done } else { done })

    @stride(stage, blocks < 0)
  }
}

// A heading, and the number of blocks to go that way.
pub data Run { heading: Heading, blocks: Int }

pub fn run_across(from: Corner, to: Corner) -> Run {
  Run {
    heading: if to.column < from.column { :west } else { :east },
    blocks: (to.column - from.column).abs(),
  }
}

pub fn run_along(from: Corner, to: Corner) -> Run {
  Run {
    heading: if to.row < from.row { :north } else { :south },
    blocks: (to.row - from.row).abs(),
  }
}

// The walk to a place that the band knows: east or west first, and then north or south.
pub fn shortest_walk(from: Corner, to: Corner) -> Walk {
  claim result.start == from and result.end == to and result.strides.size == from.blocks_to(to)

  across = run_across(from, to)
  along = run_along(from, to)
  var walk = Walk(from)
  walk.go(:approach, across.heading, across.blocks)
  walk.go(:approach, along.heading, along.blocks)
  walk
}
