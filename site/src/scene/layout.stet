// Where things are in the picture, which is measured in meters.
import shading { Vec2, vec2 }
import ../rules/streets { Block, Heading, Point, Space }

pub const pitch: F32 = F32(streets.pitch) / 10
pub const space_length: F32 = F32(streets.space_length) / 10
pub const downtown_size: Vec2 = vec2(F32(streets.columns), F32(streets.rows)) * pitch

// These are measured sideways from a street's center line.
pub const lane_offset: F32 = 1.8
pub const parking_offset: F32 = 5.1
pub const curb_offset: F32 = 6.6
pub const sidewalk_offset: F32 = 8.2

// These are measured from the middle of a block, to its curb and to the fronts of its buildings.
pub const block_radius: F32 = pitch / 2 - curb_offset
pub const lot_radius: F32 = block_radius - 3.4

pub fn meters(point: Point) -> Vec2 { vec2(F32(point.x), F32(point.y)) / 10 }

pub fn forward(heading: Heading) -> Vec2 { vec2(F32(heading.dx), F32(heading.dy)) }

pub fn cell_center(column: Int, row: Int) -> Vec2 { (vec2(F32(column), F32(row)) + 0.5) * pitch }

// Returns where a place is, from the middle of the nearest block.
pub fn within_block(at: Vec2) -> Vec2 { at - ((at / pitch).map(shading.floor) + 0.5) * pitch }

pub fn block_center(block: Block) -> Vec2 {
  cell_center(block % streets.columns, block / streets.columns)
}

// Returns the point that's level with a space, and `offset` to the right of the center line.
pub fn beside(space: Space, offset: F32) -> Vec2 {
  meters(streets.point_of(space)) + forward(streets.lane_of(space).heading.right()) * offset
}
