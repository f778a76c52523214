// The street grid, in whole decimeters, with y running south. Every street is two-way and cars keep
// to the right, so a lane passes the curb of just one block, and four right turns go around it.

pub const columns = 7
pub const rows = 5
pub const block_count = columns * rows
pub const spaces_per_curb = 7
pub const spaces_per_block = 4 * spaces_per_curb
pub const space_count = block_count * spaces_per_block

// This is the distance from one junction to the next, and so the length of every lane.
pub const pitch = 720
pub const space_length = 66

// A lane begins at the stop line, this far before the middle of its first junction.
pub const stop_line = 110

// A driver judges a space from this far before its middle, which leaves room to pull in.
pub const glance = 60

// A car that pulls out has left its space, and joined the lane, once it has gone this far.
pub const merging = 50

// This is how far along its lane the middle of a curb's first space is.
const first_space = stop_line + (pitch - (spaces_per_curb - 1) * space_length) / 2

pub type Block = Int where 0 <= it < block_count
pub type Space = Int where 0 <= it < space_count
pub type Along = Int where 0 <= it <= pitch

pub data Point { x: Int, y: Int }

pub table Heading | dx: Int | dy: Int {
  east            | 1       | 0
  south           | 0       | 1
  west            | -1      | 0
  north           | 0       | -1
}

pub table Heading.right(self) -> Heading {
  :east  => :south
  :south => :west
  :west  => :north
  :north => :east
}

pub fn Heading.left(self) -> Heading { @right().right().right() }

// Downtown's junctions run from (0, 0) to (columns, rows). Cars come from the ring of junctions
// just outside those, and go back there.
pub data Junction { column: Int, row: Int }

pub fn Junction.is_downtown(self) -> Bool { 0 <= @column <= columns and 0 <= @row <= rows }

pub fn Junction.point(self) -> Point { Point { x: @column * pitch, y: @row * pitch } }

pub data Lane { from: Junction, heading: Heading }

pub fn Lane.to(self) -> Junction {
  Junction { column: @from.column + @heading.dx, row: @from.row + @heading.dy }
}

pub fn Lane.turn(self, heading: Heading) -> Lane { Lane { from: @to(), heading } }

pub fn Lane.opposite(self) -> Lane { @turn(@heading.right().right()) }

// These are the lanes that a car can take next, since nobody makes a U-turn.
pub fn Lane.onward(self) -> [Lane; 3] {
  [@turn(@heading.right()), @turn(@heading), @turn(@heading.left())]
}

// Returns how many more blocks a car in this lane has to drive to be in one of these, if it stays
// downtown. That can be well over the distance between them, as when a curb is just behind it.
pub fn Lane.blocks_to_nearest(self, goals: [Lane]) -> Int {
  var reached = Set.of([self]), queue = Deque<(Lane, Int)>()
  queue.push_back((self, 0))
  loop {
    (lane, blocks) = queue.pop_front() else panic("every curb can be reached")
    if goals.has(lane) { return blocks }
    for next in lane.onward() {
      if next.to().is_downtown() and reached.add(next) { queue.push_back((next, blocks + 1)) }
    }
  }
}

// Returns the point on the street's center line that's level with this place in the lane.
pub fn Lane.point(self, along: Int) -> Point {
  (start, distance) = (@from.point(), along - stop_line)
  Point { x: start.x + @heading.dx * distance, y: start.y + @heading.dy * distance }
}

pub fn Lane.middle(self) -> Point { @point(stop_line + pitch / 2) }

pub fn block_at(column: Int, row: Int) -> Block? {
  if 0 <= column < columns and 0 <= row < rows { row * columns + column } else { none }
}

// Returns the block on the lane's right, if that's downtown.
pub fn Lane.block(self) -> Block? {
  (column, row) = (@from.column, @from.row)
  match @heading {
    :east => block_at(column, row)
    :south => block_at(column - 1, row)
    :west => block_at(column - 1, row - 1)
    :north => block_at(column, row - 1)
  }
}

// Returns the lane that runs along one curb of a block.
pub fn lane_around(block: Block, heading: Heading) -> Lane {
  claim result.block() == block and result.heading == heading

  column = block % columns + (if heading is :south | :west { 1 } else { 0 })
  row = block / columns + (if heading is :west | :north { 1 } else { 0 })
  Lane { from: Junction { column, row }, heading }
}

// Spaces are numbered block by block, and clockwise around each, in the order that a car passes
// them.
pub fn space_at(block: Block, heading: Heading, slot: Int) -> Space {
  require 0 <= slot < spaces_per_curb

  block * spaces_per_block + Int(heading) * spaces_per_curb + slot
}

pub fn block_of(space: Space) -> Block { space / spaces_per_block }

pub fn lane_of(space: Space) -> Lane {
  lane_around(block_of(space), Heading.all[space % spaces_per_block / spaces_per_curb])
}

// Returns how far along its lane the middle of a space is.
pub fn along_of(space: Space) -> Along { first_space + space % spaces_per_curb * space_length }

pub fn point_of(space: Space) -> Point { lane_of(space).point(along_of(space)) }

// Returns the first space that a driver comes up to on the way from `from` to `to`.
pub fn Lane.space_between(self, from: Along, to: Along) -> Space? {
  claim if result is some(space) {
    lane_of(space) == self and from < along_of(space) - glance <= to
  }

  block = try @block()
  first = first_space - glance
  slot = if from < first { 0 } else { (from - first) / space_length + 1 }
  if slot >= spaces_per_curb or first + slot * space_length > to { return none }
  space_at(block, @heading, slot)
}

// This is measured along the grid. It may cut through a block, unless one end is a junction.
pub fn distance(a: Point, b: Point) -> Int { (a.x - b.x).abs() + (a.y - b.y).abs() }

// People keep to the streets, so a walk to another one begins by going to a corner.
pub fn walk_between(from: Space, to: Space) -> Int {
  (lane, start, end) = (lane_of(from), point_of(from), point_of(to))
  if lane.middle() == lane_of(to).middle() { return distance(start, end) }
  (behind, ahead) = (lane.from.point(), lane.to().point())
  min(
    distance(start, behind) + distance(behind, end),
    distance(start, ahead) + distance(ahead, end),
  )
}

// These lanes lead into downtown, one at each end of each street.
pub const entrances: List<Lane> = all_entrances()

fn all_entrances() -> List<Lane> {
  var lanes = List<Lane>()
  for column in 0..=columns {
    lanes.push(Lane { from: Junction { column, row: -1 }, heading: :south })
    lanes.push(Lane { from: Junction { column, row: rows + 1 }, heading: :north })
  }

  for row in 0..=rows {
    lanes.push(Lane { from: Junction { column: -1, row }, heading: :east })
    lanes.push(Lane { from: Junction { column: columns + 1, row }, heading: :west })
  }

  lanes
}
