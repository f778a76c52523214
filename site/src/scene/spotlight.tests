import ../rules/helpers { shopping }
import ../rules/trip { Look }

fn color_of(look: Look) -> shading.Rgba {
  sighting(Sighting { space: 0, leg: 0, look }, shopping).color
}

test "a followed driver's memory shows a garden as no room, and never as too pricey" {
  expect color_of(:garden) == taken.opaque()
  expect color_of(:taken(201)) == taken.opaque()
  expect color_of(:empty(200)) == usable.opaque()
  expect color_of(:empty(201)) == too_dear.opaque()
}

test "a followed driver's reach goes around the corners of their door's block, but not behind it" {
  places = reach(shopping).map(mark => mark.center)
  marked = streets.Heading.all.map(
    curb => places.has(layout.beside(streets.space_at(17, curb, 3), layout.sidewalk_offset))
  )

  expect marked == [true, true, false, true]
}
