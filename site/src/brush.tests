import shading { vec2 }

fn priced_blocks(downtown: Downtown) -> List<Int> {
  List.filled_by(35, block => block).filter(block => downtown.meters.price(block) > 0)
}

test "a quick drag paints every block that it crosses, and nothing outside downtown" {
  var downtown = Downtown()
  Brush.price(200).stroke(edit downtown, vec2(-60, 100), vec2(200, 110))
  expect priced_blocks(downtown) == [7, 8, 9]
}

expect block_under(vec2(-0.5, 10)) is none
expect block_under(vec2(503, 359)) == 34
expect block_under(vec2(505, 10)) is none
