import ../rules/helpers { shopping }
import ../rules/trip { Look }

fn color_of(look: Look) -> shading.Rgba {
  sighting(Sighting { space: 0, leg: 0, look }, shopping).color
}

test "a followed driver's memory shows a garden as no room, and never as too pricey" {
  expect color_of(:garden) == taken.opaque()
  expect color_of(:taken(201)) == taken.opaque()
  expect color_of(:empty(200)) == usable.opaque()
  expect color_of(:empty(201)) == too_dear.opaque()
}
