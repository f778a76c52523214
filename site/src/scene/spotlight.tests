import ../rules/helpers { shopping }
import ../rules/trip { Look }

fn color_of(look: Look, space: streets.Space = shopping.door) -> shading.Rgba {
  sighting(Sighting { space, leg: 0, look }, shopping).color
}

test "a followed driver's memory shows a garden as no room, and never as too pricey" {
  expect color_of(:garden) == taken.opaque()
  expect color_of(:taken(201)) == taken.opaque()
  expect color_of(:empty(200)) == usable.opaque()
  expect color_of(:empty(201)) == too_dear.opaque()
}

test "an empty space is green only if it's beside the yellow line" {
  lined = reach(shopping).map(mark => mark.center)
  for space in 0..streets.space_count {
    is_lined = lined.has(layout.beside(space, layout.sidewalk_offset))
    expect color_of(:empty(200), space: space) == (if is_lined { usable } else { too_far }).opaque()
    expect color_of(:empty(201), space: space) == too_dear.opaque()
  }
}

test "a space at the very end of a driver's walk is still green" {
  seen = Sighting { space: 0, leg: 0, look: :empty(0) }
  walk = shopping.walk_from(0)
  expect sighting(seen, Errand { ..shopping, tolerance: walk }).color == usable.opaque()
  expect sighting(seen, Errand { ..shopping, tolerance: walk - 1 }).color == too_far.opaque()
}

test "a followed driver's reach goes around the corners of their door's block, but not behind it" {
  places = reach(shopping).map(mark => mark.center)
  marked = streets.Heading.all.map(
    curb => places.has(layout.beside(streets.space_at(17, curb, 3), layout.sidewalk_offset))
  )

  expect marked == [true, true, false, true]
}
