fn is_near(place: Vec2, x: F32, y: F32) -> Bool { (place - vec2(x, y)).length() < 0.01 }

test "all of downtown fits in the middle of a wide canvas" {
  shown = Camera { size: vec2(2000, 816) }.shown()
  expect is_near(shown.top_left, -248, -24) and is_near(shown.size, 1000, 408)
}

test "zooming keeps the place that's under the pointer" {
  var camera = Camera { size: vec2(1104, 816) }
  camera.follow(Motion { x: 248.0, y: 448.0, scale: 4.0 })
  expect is_near(camera.place_at(248.0, 448.0), 100, 200)
  expect is_near(camera.shown().size, 138, 102)
}

test "centering brings any place downtown into sight, at any zoom" (x: u16, y: u16) {
  var camera = Camera { size: each(vec2(1104, 816), vec2(390, 320), vec2(2000, 300)) }
  camera.zoom_by(each(1.0, 2.5, 6.0))
  at = vec2(F32(x % 504), F32(y % 360))
  camera.center_on(at)
  expect is_in_sight(at, camera.shown())
}
