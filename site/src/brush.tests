import shading { vec2 }

const everywhere = Camera2d { top_left: vec2(-100, -100), size: vec2(800, 600) }

fn priced_blocks(downtown: Downtown) -> List<Int> {
  List.filled_by(35, block => block).filter(block => downtown.meters.price(block) > 0)
}

test "a quick drag paints every block that it crosses, and nothing outside downtown" {
  var downtown = Downtown()
  Brush.price(200).stroke(edit downtown, vec2(-60, 100), vec2(200, 110), everywhere)
  expect priced_blocks(downtown) == [7, 8, 9]
}

expect block_under(vec2(-0.5, 10)) is none
expect block_under(vec2(503, 359)) == 34
expect block_under(vec2(505, 10)) is none

fn gardens(downtown: Downtown) -> List<Int> {
  List.filled_by(980, space => space).filter(space => downtown.town.spots[space].is_garden)
}

test "a drag along a street plants the curbs on its side, and paving takes them back" {
  var downtown = Downtown()
  Brush.garden(true).stroke(edit downtown, vec2(20, 76), vec2(130, 76), everywhere)
  expect gardens(downtown) == List.filled_by(14, k => (7 + k / 7) * 28 + k % 7)
  Brush.garden(false).stroke(edit downtown, vec2(30, 80), vec2(30, 80), everywhere)
  expect gardens(downtown) == List.filled_by(7, k => 8 * 28 + k)
}

test "the outline is around the curb that a dab would plant" {
  expect Brush.garden(true).outline(vec2(68, 40))?.center == vec2(66.9, 36)
  expect Brush.garden(true).outline(vec2(36, 36)) is none
  expect Brush.automatic.outline(vec2(68, 40))?.center == vec2(36, 36)
}

// ## What a stroke touches
//
// The claims say that a brush changes only what's under it, and these check what counts as under.

test "every place on the map is in the block and by the curb that it looks to be" {
  for x in -10..514 {
    for y in -10..370 {
      at = vec2(F32(x) + 0.25, F32(y) + 0.5)
      if not (0 <= x < 504 and 0 <= y < 360) {
        expect block_under(at) is none
        continue
      }

      block = y / 72 * 7 + x / 72
      expect block_under(at) == block
      expect curb_under(block, at) == nearest_curb(F64(x % 72) + 0.25, F64(y % 72) + 0.5)
    }
  }
}

// A place belongs to the nearest side of its block, if it's within 22 meters of that and level with
// its spaces, which begin 12.9 meters from each corner.
fn nearest_curb(x: F64, y: F64) -> Heading? {
  sides = [
    (Heading.east, y, x),
    (Heading.south, 72.0 - x, y),
    (Heading.west, 72.0 - y, x),
    (Heading.north, x, y),
  ]
  (curb, away, along) = try sides.min_by(side => side.1)
  if away < 22.0 and 12.9 < along < 59.1 { curb } else { none }
}

// These reach a block beyond each edge of downtown.
type East = Int where -72 <= it <= 576
type South = Int where -72 <= it <= 432

// Whether the line meets the block's square, once that's been grown by `margin` on every side.
fn crosses(from: (Int, Int), to: (Int, Int), block: Block, margin: Int) -> Bool {
  (left, top) = (block % 7 * 72 - margin, block / 7 * 72 - margin)
  (right, bottom) = (left + 72 + 2 * margin, top + 72 + 2 * margin)
  sides = [(left, top), (right, top), (left, bottom), (right, bottom)].map(
    ((x, y)) => (to.0 - from.0) * (y - from.1) - (to.1 - from.1) * (x - from.0)
  )

  min(from.0, to.0) <= right
    and max(from.0, to.0) >= left
    and min(from.1, to.1) <= bottom
    and max(from.1, to.1) >= top
    and sides.any(side => side <= 0)
    and sides.any(side => side >= 0)
}

test "a stroke changes each block that it goes through, and none that it misses" (
  from: (East, South),
  to: (East, South),
) {
  var downtown = Downtown()
  brush = each(Brush.price(500), Brush.automatic)
  brush.stroke(
    edit downtown,
    vec2(F32(from.0), F32(from.1)),
    vec2(F32(to.0), F32(to.1)),
    everywhere,
  )
  for block, meter in downtown.meters.blocks {
    // A stroke is tried at places under 8 meters apart, so it may miss a corner that it only clips.
    if crosses(from, to, block, -4) { expect meter != Meter {} }
    if not crosses(from, to, block, 0) { expect meter == Meter {} }
  }
}

test "a stroke changes no block that's out of sight" (
  from: (East, South),
  to: (East, South),
  corner: (East, South),
) {
  var downtown = Downtown()
  (left, top) = corner
  shown = Camera2d { top_left: vec2(F32(left), F32(top)), size: vec2(200, 120) }
  Brush.price(500)
    .stroke(edit downtown, vec2(F32(from.0), F32(from.1)), vec2(F32(to.0), F32(to.1)), shown)
  expect priced_blocks(downtown).all(
    block => left - 72 <= block % 7 * 72 <= left + 200 and top - 72 <= block / 7 * 72 <= top + 120
  )
}
