import test_tabs { BrowserTab, css, wait }
import ../rules/streets
import ../tab { brightness, click_map, color_by, color_of, look, open_town, paint_all, place_in }
import ../world { World }

with test_tabs

fn status(page: BrowserTab) -> Text { page.texts(css(".status-line")).join("") }

test "each press of Find someone circling moves on to another driver" {
  set_time_limit(5m)
  page = open_town()
  page.click("Follow")
  for (name, blocks) in [("Luis", 13), ("Ada", 18), ("Hana", 9)] {
    page.click("Find someone circling")
    expect page.texts(css(".driver h2")) == [name]
    expect status(page).starts_with("Circling, after {blocks} blocks.")
  }
}

test "a driver's card follows them to a space, and out of town" {
  set_time_limit(10m)
  page = open_town()
  for button in ["Follow", "Find someone circling"] { page.click(button) }
  for (hours, expected) in [
    (1, "Parked 144 m from the door until 2:18 pm, and paid nothing."),
    (2, "Done, and going home."),
    (1, "Gone."),
  ] {
    for _ in 0..hours { page.click("Skip an hour") }
    expect page.texts(css(".driver h2")) == ["Luis"] and status(page) == expected
  }
}

test "a through driver has a card too, and a click where there's no car takes it away" {
  set_time_limit(5m)
  page = open_town()
  page.click("Follow")
  click_map(page, (72.0, 0.0))
  expect page.texts(css(".driver :is(h2, p)"))
    == ["Carmen", "Has no errand downtown.", "Passing through."]
  page.click("Skip an hour")
  expect page.texts(css(".driver :is(h2, p)")) == ["Carmen", "Has no errand downtown.", "Gone."]
  click_map(page, (252.0, 180.0))
  expect page.count(css(".driver")) == 0
}

test "a click on a car shows its driver's story, door and memory of spaces" {
  set_time_limit(10m)
  car = World(1).study.yours.town.cars.first_where(
    found => found.stage is :driving(:circling) and found.trip.along > 300 and found.trip.leg() > 8
  ) else panic("someone is always circling")
  errand = car.driver.errand else panic("only visitors circle")

  page = open_town()
  page.click("Follow")
  (x, y) = place_in(car.trip.lane(), car.trip.along - car.speed, 1.8)
  click_map(page, (x, y))
  expect page.texts(css(".driver h2")) == [Story.of(car).name]
  expect page.is_visible(
    "Circling, after {car.trip.leg()} blocks. Will give up at {errand.patience}."
  )

  expect page.texts(css(".driver li"))
    == ["Door", "Within their walk", "Taken", "Would do", "Too far", "Too pricey"]

  look(page)
  door = color_by(page, errand.door, 11.2)
  expect brightness(color_of(page, x, y)) > 240
  expect door.r > 240 and door.g > 200 and door.b < 130
  for space in 0..streets.space_count by 9 {
    is_known = car.trip.sightings.any(seen => seen.space == space)
    is_by_the_car = streets.lane_of(space).middle() == car.trip.lane().middle()
    if not is_by_the_car { expect (color_by(page, space, 5.1).b > 135) == is_known }
  }

  page.click("Price")
  expect page.count(css(".driver")) == 0
  page.click("Follow")
  page.click("Find someone circling")
  expect page.has_text(css(".status-line"), "Circling")
  page.click("Stop following")
  expect page.count(css(".driver")) == 0
}

test "soon after every block is painted $8, someone who's circling is going back for a space" {
  set_time_limit(5m)
  page = open_town()
  paint_all(page, "$8")
  page.click("Fast")
  wait(1s)
  for button in ["Pause", "Follow", "Find someone circling"] { page.click(button) }
  for _ in 0..20 {
    if page.has_text(css(".status-line"), "Circling") { page.click("Find someone circling") }
  }

  expect page.has_text(css(".status-line"), "Going back for a space, after")
}
