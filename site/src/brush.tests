import shading { vec2 }

fn priced_blocks(downtown: Downtown) -> List<Int> {
  List.filled_by(35, block => block).filter(block => downtown.meters.price(block) > 0)
}

test "a quick drag paints every block that it crosses, and nothing outside downtown" {
  var downtown = Downtown()
  Brush.price(200).stroke(edit downtown, vec2(-60, 100), vec2(200, 110))
  expect priced_blocks(downtown) == [7, 8, 9]
}

expect block_under(vec2(-0.5, 10)) is none
expect block_under(vec2(503, 359)) == 34
expect block_under(vec2(505, 10)) is none

fn gardens(downtown: Downtown) -> List<Int> {
  List.filled_by(980, space => space).filter(space => downtown.town.spots[space].is_garden)
}

test "a drag along a street plants the curbs on its side, and paving takes them back" {
  var downtown = Downtown()
  Brush.garden(true).stroke(edit downtown, vec2(20, 76), vec2(130, 76))
  expect gardens(downtown) == List.filled_by(14, k => (7 + k / 7) * 28 + k % 7)
  Brush.garden(false).stroke(edit downtown, vec2(30, 80), vec2(30, 80))
  expect gardens(downtown) == List.filled_by(7, k => 8 * 28 + k)
}

test "the outline is around the curb that a dab would plant" {
  expect Brush.garden(true).outline(vec2(68, 40))?.center == vec2(66.9, 36)
  expect Brush.garden(true).outline(vec2(36, 36)) is none
  expect Brush.automatic.outline(vec2(68, 40))?.center == vec2(36, 36)
}
