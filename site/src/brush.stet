// What the user can do to the map, and where on it they do it. Places are in meters.
import shading { Camera2d, Vec2, vec2, white }
import ./camera
import ./rules/downtown { Downtown }
import ./rules/meters { Meter, Price, automated }
import ./rules/streets { Block, Heading, Space }
import ./scene/layout
import ./scene/marks { Mark }

pub type Brush = price(Price) | automatic | garden(is_planting: Bool)

// The brush has been put to just the blocks or spaces that it touched, and nothing else has
// changed.
spec fn Brush.painted(
  self,
  before: Downtown,
  after: Downtown,
  has_block: fn(Block) -> Bool,
  has_space: fn(Space) -> Bool,
) -> Bool {
  after.meters.target == before.meters.target
    and after.meters.lowest_price == before.meters.lowest_price
    and after.town.cars == before.town.cars
    and after.outcomes == before.outcomes
    and after.waiting == before.waiting
    and every block in 0..streets.block_count {
      meter = before.meters.blocks[block]
      after.meters.blocks[block] == match self {
        :price(price) if has_block(block) => Meter { price, is_automatic: false }
        :automatic if has_block(block) => automated(meter, before.meters.lowest_price)
        else => meter
      }
    }
    and every space in 0..streets.space_count {
      after.town.spots[space].is_garden == match self {
        :garden(is_planting) if has_space(space) => is_planting
        else => before.town.spots[space].is_garden
      }
    }
}

spec fn is_on_curb(space: Space, block: Block, curb: Heading) -> Bool {
  streets.block_of(space) == block and streets.lane_of(space).heading == curb
}

spec fn is_under(space: Space, at: Vec2) -> Bool {
  block_under(at) is some(block)
    and curb_under(block, at) is some(curb)
    and is_on_curb(space, block, curb)
}

// A street is shared between the blocks on each side of it, as far as its center line.
pub fn block_under(at: Vec2) -> Block? {
  cell = (at / layout.pitch).map(shading.floor)
  streets.block_at(try cell.x.to_int(), try cell.y.to_int())
}

const curb_radius = layout.space_length * F32(streets.spaces_per_curb) / 2

// The corners and the middle of a block belong to no curb, so a drag along a street doesn't spill
// into the streets that cross it.
fn curb_under(block: Block, at: Vec2) -> Heading? {
  local = at - layout.block_center(block)
  Heading.all.first_where(curb => {
    (along, outward) =
      (local.dot(layout.forward(curb)).abs(), local.dot(layout.forward(curb.left())))
    along < curb_radius and outward > max(along, 14)
  })
}

// A quick drag reports few places, so this paints all along the line between two of them. A drag
// can run off the map, and only what's `shown` is painted.
pub fn Brush.stroke(self, edit downtown: Downtown, from: Vec2, to: Vec2, shown: Camera2d) {
  spec line = places_between(from, to).filter(at => camera.is_in_sight(at, shown))

  claim @painted(
    old downtown,
    downtown,
    block => line.any(at => block_under(at) == block),
    space => line.any(at => is_under(space, at)),
  )

  places = places_between(from, to).filter(at => camera.is_in_sight(at, shown))
  for k, place in places {
    invariant @painted(
      old downtown,
      downtown,
      block => places[..k].any(at => block_under(at) == block),
      space => places[..k].any(at => is_under(space, at)),
    )

    @dab(edit downtown, place)
  }
}

// These are about 4 meters apart, and include both ends.
fn places_between(from: Vec2, to: Vec2) -> List<Vec2> {
  steps = ((to - from).length() / 4).to_int_clamped(1, 1000)
  List.filled_by(steps + 1, step => from.mix(to, F32(step) / F32(steps)))
}

fn Brush.dab(self, edit downtown: Downtown, at: Vec2) {
  claim @painted(
    old downtown,
    downtown,
    block => block_under(at) == block,
    space => is_under(space, at),
  )

  block = block_under(at) else return
  if self is :garden(is_planting) {
    if curb_under(block, at) is some(curb) { plant(edit downtown, block, curb, is_planting) }
  } else {
    @paint_block(edit downtown, block)
  }
}

pub fn Brush.paint_everywhere(self, edit downtown: Downtown) {
  claim @painted(old downtown, downtown, _ => true, _ => true)

  for block in 0..streets.block_count {
    invariant @painted(
      old downtown,
      downtown,
      other => other < block,
      space => streets.block_of(space) < block,
    )

    @paint_block(edit downtown, block)
  }
}

fn Brush.paint_block(self, edit downtown: Downtown, block: Block) {
  claim @painted(
    old downtown,
    downtown,
    other => other == block,
    space => streets.block_of(space) == block,
  )

  match self {
    :price(price) => downtown.meters.paint(block, price)
    :automatic => downtown.meters.automate(block)
    :garden(is_planting) => {
      for curb in Heading.all { plant(edit downtown, block, curb, is_planting) }
    }
  }
}

fn plant(edit downtown: Downtown, block: Block, curb: Heading, is_planting: Bool) {
  claim Brush.garden(is_planting)
    .painted(old downtown, downtown, _ => false, space => is_on_curb(space, block, curb))

  for slot in 0..streets.spaces_per_curb {
    downtown.set_garden(streets.space_at(block, curb, slot), is_planting)
  }
}

// Returns an outline of what a dab here would change.
pub fn Brush.outline(self, at: Vec2) -> Mark? {
  block = try block_under(at)
  size = vec2(layout.block_radius, layout.block_radius)
  whole = Mark {
    center: layout.block_center(block),
    half_size: size,
    color: white.opaque(),
    corner: 4,
    line: 1.2,
  }

  if self is not :garden(_) { return whole }

  curb = try curb_under(block, at)
  center =
    layout.beside(streets.space_at(block, curb, streets.spaces_per_curb / 2), layout.parking_offset)
  Mark {
    ..whole,
    center,
    half_size: vec2(curb_radius + 1, 2.8),
    corner: 2,
    facing: layout.forward(curb),
  }
}
