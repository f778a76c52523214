import test_tabs { BrowserTab, TestColor, css, open_tab, wait }
import ./rules/helpers { city_hall }
import ./rules/road
import ./rules/streets
import ./world { World }
import ./rules/town { Car, Purpose }
import ./scene/layout
import ./scene/walkers
import ./tab {
  brightness, color_by, color_in, color_of, is_blue, is_orange, look, open_town, paleness,
}

with test_tabs

test "the map has dark streets, lighter sidewalks, dim outskirts, a pond and a red marquee" {
  set_time_limit(10m)
  page = open_town()
  look(page)
  expect 30 < brightness(color_of(page, 36.0, -4.0)) < 60
  expect 100 < brightness(color_of(page, 35.0, 8.2)) < 150
  expect brightness(color_of(page, -22.0, -22.0)) < 90

  pond = color_of(page, 252.0, 108.0)
  grass = color_of(page, 262.0, 116.5)
  marquee = color_of(page, 396.0, 129.0)
  expect pond.b > pond.g > pond.r
  expect grass.g > grass.r + 20 and grass.g > grass.b + 20
  expect marquee.r > marquee.g + 60
}

// Returns some cars with this purpose that are on a straight stretch of a downtown street.
fn mid_block(cars: [Car], purpose: Purpose) -> List<Car> {
  found = cars.filter(
    car => car.stage == :driving(purpose)
      and car.trip.along > 300
      and car.trip.lane().block() is not none
      and car.trip.leg() > 0
  )

  found[..4].list()
}

test "each car is drawn where it is, in the color of what it's doing" {
  set_time_limit(10m)
  page = open_town()
  look(page)
  study = World(1).study
  opening = study.yours.town
  for purpose in [Purpose.circling, Purpose.through, Purpose.leaving] {
    for car in mid_block(opening.cars, purpose) {
      // The picture is a tick behind, and this is the middle of the car's roof.
      roof = color_in(page, car.trip.lane(), car.trip.along - car.speed - 4, 1.8)
      expect (is_orange(roof), is_blue(roof)) == (purpose is :circling, purpose is :through)
      expect brightness(roof) > 120
    }
  }

  for space in 0..streets.space_count by 11 {
    if opening.spots[space].car is some(id) {
      :parked(stay) = opening.cars[id].stage else panic("a car in a space is parked")
      if stay.since < study.now - 12 { expect paleness(color_by(page, space, 5.1)) > 100 }
    } else if not opening.cars.any(
      car => car.is_driving() and car.trip.leg() == 0 and car.trip.lane() == streets.lane_of(space)
    ) {
      expect paleness(color_by(page, space, 5.1)) < 100
    }
  }
}

// Counts the places that pass this test, on a line straight across the street at this space.
fn count_across(page: BrowserTab, space: streets.Space, passes: fn(TestColor) -> Bool) -> Int {
  List.filled_by(21, k => color_by(page, space, F64(k) * 0.5 - 2.0)).count(color => passes(color))
}

// Cars hide the threads under them, so this is the space nearest the middle of a curb that has no
// car in the lane beside it.
fn clear_of_traffic(cars: [Car], block: streets.Block, curb: streets.Heading) -> streets.Space {
  in_lane =
    cars.filter(car => car.is_driving() and car.trip.lane() == streets.lane_around(block, curb))
  spaces = [3, 2, 4, 1, 5].map(slot => streets.space_at(block, curb, slot))
  spaces.first_where(
    space => in_lane.all(car => (car.trip.along - car.speed - streets.along_of(space)).abs() > 35)
  ) else panic("the lane is full")
}

test "orange threads circle City Hall, and blue ones follow through traffic" {
  set_time_limit(10m)
  page = open_town()
  look(page)
  world = World(1)
  for heading in streets.Heading.all {
    space = clear_of_traffic(world.study.yours.town.cars, city_hall, heading)
    expect count_across(page, space, is_orange) >= 4
    expect count_across(page, streets.space_at(6, heading, 3), is_orange) == 0
  }

  // City Hall's lawn is warmed by the glow of its knot, and the library's is not.
  expect color_of(page, 84.0, 116.0).r > Int(color_of(page, 84.0, 260.0).r) + 20

  // Nothing but a thread can be 4.5 meters behind a car, since cars keep their distance.
  // Orange threads can hide it, so this looks only at the cars that are clear of those.
  in_the_open = world.study.yours.town.cars.filter(car => {
    at = layout.meters(car.trip.lane().point(car.trip.along - 50))
    not world.trails.stitches.any(
      stitch => stitch.is_orange and (stitch.to.rest - at).length() < 10
    )
  })

  for car in mid_block(in_the_open, :through) {
    behind = car.trip.along - car.speed - 45
    expect [1.0, 1.4, 1.8, 2.2, 2.6].any(
      aside => is_blue(color_in(page, car.trip.lane(), behind, aside))
    )
  }
}

test "a browser with no GPU is told what the page needs" {
  set_time_limit(2m)
  page = open_tab("/")
  wait(1s)
  expect page.is_visible("This page needs WebGPU.")
}

test "at night the town is dark but for its lamps, and the small hours go by quickly" {
  set_time_limit(10m)
  page = open_town()
  for _ in 0..13 { page.click("Skip an hour") }
  expect page.texts(css("[role=timer] *")) == ["12:30 am", "Day 2"]
  look(page)
  (lamp, unlit, marquee) =
    (color_of(page, 8.0, 296.0), color_of(page, 21.0, 296.2), color_of(page, 396.0, 127.0))
  expect lamp.r > 120 and lamp.r > lamp.b
  expect brightness(unlit) < 80 and unlit.b > unlit.r
  expect marquee.r > 130

  var midnight = World(1)
  midnight.skip(13 * 1200)
  for car in mid_block(midnight.study.yours.town.cars, :leaving) {
    expect color_in(page, car.trip.lane(), car.trip.along - car.speed + 42, 1.8).r > 100
  }

  page.click("Play")
  wait(1s)
  expect page.texts(css("[role=timer] *")) == ["12:48 am", "On to dawn…"]
  for _ in 0..6 { page.click("Skip an hour") }
  expect page.texts(css("[role=timer] *")) == ["6:48 am", "Day 2"]
}

test "a closer look shows people on the sidewalks, and the traffic lights" {
  set_time_limit(10m)
  page = open_town()
  page.click("Zoom in")
  page.click("Zoom in")
  look(page)

  study = World(1).study
  people = study.yours.town.cars.filter_map(car => walkers.place_of(car, study.now, 1))
  in_view = people.filter(at => (at.x - 252).abs() < 65 and (at.y - 180).abs() < 48)
  expect not in_view.is_empty()
  for at in in_view {
    expect paleness(color_of(page, F64(at.x), F64(at.y), zoom: 4.0)) > 170
  }

  // These face the eastbound and the southbound lanes at one junction.
  for heading in [streets.Heading.east, streets.Heading.south] {
    bar = if heading is :east {
      color_of(page, 210.6, 145.8, zoom: 4.0)
    } else {
      color_of(page, 214.2, 138.6, zoom: 4.0)
    }

    is_green = road.is_green(streets.Junction { column: 3, row: 2 }, heading, study.now)
    expect (bar.g > Int(bar.r) + 60, bar.r > Int(bar.g) + 60) == (is_green, not is_green)
  }
}
