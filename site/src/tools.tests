import test_tabs { BrowserTab, css, wait }
import ./rules/helpers { city_hall, library, market, southeast_corner, southwest_corner, theater }
import ./rules/streets { Block, Heading }
import ./story { Story }
import ./tab {
  blocks_costing, brightness, click_map, color_by, color_of, land, look, middle_of,
  open_automatic_town, open_town, paint_all, past_hour, pixel_of, place_in, point_to,
  point_to_block, slide, sweep, use_tool,
}
import ./world { World }

with test_tabs

test "a drag paints its price on the blocks that it crosses" {
  set_time_limit(10m)
  page = open_town()
  page.click("$8")
  sweep(page, (396.0, 36.0), (468.0, 36.0))
  page.click("$1")
  sweep(page, (468.0, 108.0), (468.0, 110.0))
  page.click("Automatic")
  click_map(page, (396.0, 36.0))
  point_to_block(page, southwest_corner)
  expect page.texts(css(".price")) == ["$8", "$8", "$1"]
  spots = World(1).study.yours.town.spots[southwest_corner * 28..(southwest_corner + 1) * 28]
  taken = spots.count(spot => spot.car is not none)
  expect page.texts(css(".fullness")) == ["{(F64(taken) / 0.28).to_fixed(0)}% full"]

  tag = page.bounding_boxes(css(".price"))[2]
  canvas = page.bounding_box(css("canvas"))
  (x, y) = pixel_of(page, 468.0, 108.0)
  expect (tag.x + tag.width / 2.0 - canvas.x - x).abs() < 2.0
  expect (tag.y + tag.height / 2.0 - canvas.y - y).abs() < 2.0

  // These are the middles of four sidewalks. The pointer outlines the last one's curb.
  look(page)
  violet = color_of(page, 468.0, 8.2)
  pink = color_of(page, 495.8, 108.0)
  bare = color_of(page, 324.0, 8.2)
  expect violet.b > 220 and violet.g < 110 and violet.r < 180
  expect pink.r > 220 and pink.b > pink.g
  expect (Int(bare.r) - bare.g).abs() < 15
  expect brightness(color_of(page, 6.6, 324.0)) > 200

  // The block that was then made automatic has its paint in dashes.
  expect color_of(page, 396.0, 8.2).b > 220 and color_of(page, 399.3, 8.2).b < 190
  expect color_of(page, 471.3, 8.2).b > 220
}

test "automatic prices rise at City Hall and stay at nothing in a quiet corner" {
  set_time_limit(10m)
  page = open_town()
  page.click("Automatic")
  page.type("Target", "50")
  expect page.is_visible("50% full")
  page.click("Paint all")

  // That's six reviews, from 11:40 to 12:30.
  page.click("Skip an hour")
  prices = page.texts(css(".price.automatic"))
  expect (prices.size, prices[city_hall], prices[southwest_corner]) == (35, "$1.50", "Free")

  page.click("Price")
  paint_all(page, "Free")
  expect page.count(css(".price")) == 0
}

// Every block is automatic from $2, and an hour has been skipped.
fn hour_after_two_dollars(lowest: Str) -> BrowserTab {
  page = open_town()
  for brush in ["$2", "Automatic"] { paint_all(page, brush) }
  page.type("Lowest price", lowest)
  page.click("Skip an hour")
  page
}

test "quiet blocks rest at the lowest price, and go on down when it's lowered" {
  set_time_limit(10m)
  page = hour_after_two_dollars("100")
  prices = page.texts(css(".price.automatic"))
  expect blocks_costing(page, "$1") == 25 and prices.all(price => price.starts_with("$"))

  expect [library, theater, market, city_hall].map(block => prices[block])
    == ["$1", "$1", "$3", "$3.50"]
  expect past_hour(page).endings() == ["180", "5", "87"] and past_hour(page).takings == "$688"

  page.type("Lowest price", "25")
  expect page.texts(css(".price.automatic")) == prices
  page.click("Skip an hour")
  expect blocks_costing(page, "25¢") == 23 and blocks_costing(page, "Free") == 0
  expect page.texts(css(".price.automatic"))[market] == "$4.50"
}

test "with the lowest price at Free, quiet blocks slide all the way down" {
  set_time_limit(10m)
  page = hour_after_two_dollars("0")
  expect blocks_costing(page, "50¢") == 23
  expect past_hour(page).endings() == ["182", "5", "83"] and past_hour(page).takings == "$685"
  page.click("Skip an hour")
  expect blocks_costing(page, "Free") == 23
}

test "free blocks that are made automatic start at the lowest price" {
  set_time_limit(10m)
  page = open_town()
  page.click("Automatic")
  page.type("Lowest price", "100")
  page.click("Paint all")
  expect page.texts(css(".price.automatic")) == List.filled(35, Text("$1"))
  expect page.count(css(".under-lowest p")) == 0

  page.click("Skip an hour")
  prices = page.texts(css(".price.automatic"))
  expect blocks_costing(page, "$1") == 25 and prices.all(price => price.starts_with("$"))
  expect (prices[market], prices[city_hall]) == ("$2.50", "$2.50")
  expect past_hour(page).endings() == ["201", "6", "49"] and past_hour(page).takings == "$497"
}

test "neither the lowest price nor the Automatic tool lifts a block that's automatic already" {
  set_time_limit(10m)
  page = open_town()
  for brush in ["50¢", "Automatic"] { paint_all(page, brush) }
  page.type("Lowest price", "200")
  expect blocks_costing(page, "50¢") == 35
  for button in ["Price", "Free"] { page.click(button) }
  use_tool(page, southeast_corner)
  paint_all(page, "Automatic")
  expect blocks_costing(page, "50¢") == 34 and blocks_costing(page, "$2") == 1

  // City Hall is full at all six reviews, and the two southern corners are quiet.
  page.click("Skip an hour")
  prices = page.texts(css(".price.automatic"))
  expect [city_hall, southwest_corner, southeast_corner].map(block => prices[block])
    == ["$2", "50¢", "$2"]
}

test "the keys alone take the lowest price from Free up to $2 and back" {
  set_time_limit(5m)
  page = open_town()
  page.press("2")
  for _ in 0..30 {
    if not page.is_focused("Lowest price") { page.press("tab") }
  }

  steps = ["Free", "25¢", "50¢", "75¢", "$1", "$1.25", "$1.50", "$1.75", "$2"]
  for (arrow, prices) in [("right", steps.list()), ("left", steps.reversed())] {
    // The last press is against the slider's end.
    for price in prices {
      expect page.texts(css(".slider b")) == ["85% full", price]
      expect page.attribute("Lowest price", "aria-valuetext") == price
      page.press(arrow)
    }
  }

  expect page.value("Lowest price") == "0"
}

test "a painted price is still there after the town has run, hurried and skipped an hour" {
  set_time_limit(5m)
  page = open_town()
  paint_all(page, "$5")
  page.click("Skip an hour")
  page.click("Fast")
  wait(1600ms)
  page.click("Pause")
  expect page.texts(css(".timekeeper strong")) == ["12:42 pm"]
  expect page.texts(css(".price:not(.automatic)")) == List.filled(35, Text("$5"))
}

test "a tap changes only its own block, and choosing, pointing and following change none" {
  set_time_limit(5m)
  page = open_town()
  paint_all(page, "$5")
  page.click("$1")
  point_to_block(page, city_hall)
  page.click("Automatic")
  page.type("Target", "60")
  use_tool(page, market)
  page.click("Garden")
  sweep(page, (293.0, 108.0), (355.0, 108.0))
  page.click("Follow")
  click_map(page, (180.0, 180.0))
  sweep(page, (180.0, 180.0), (260.0, 180.0))
  expect page.texts(css(".price")) == List.filled(35, Text("$5"))
  expect page.count(css(".price.automatic")) == 1
  expect page.texts(css(".tag:has(.automatic) .landmark")) == ["Market"]
}

test "a garden grows on a curb once its cars have left, and can be paved over" {
  set_time_limit(10m)
  page = open_town()
  page.click("Garden")
  sweep(page, (450.0, 4.0), (490.0, 4.0))
  sweep(page, (67.0, 90.0), (67.0, 120.0))
  sweep(page, (380.0, 4.0), (400.0, 4.0))
  page.click("Pave over")
  sweep(page, (380.0, 4.0), (400.0, 4.0))
  wait(2s)
  look(page)

  spots = World(1).study.yours.town.spots
  expect count_green(page, 6, :east) >= 5
  expect count_green(page, 5, :east) == 0
  expect count_green(page, 7, :south)
    <= spots[7 * 28 + 7..7 * 28 + 14].count(spot => spot.car is none)
}

// Counts the green spaces of a curb. A flower may hide a garden's green.
fn count_green(page: BrowserTab, block: Block, curb: Heading) -> Int {
  colors = List.filled_by(7, slot => color_by(page, streets.space_at(block, curb, slot), 5.1))
  colors.count(color => color.g > Int(color.r) + 25 and color.g > Int(color.b) + 25)
}

test "a pinch zooms and paints nothing, and then a tap paints the block that it's on" {
  set_time_limit(10m)
  page = open_town(has_touch_screen: true)
  (east, south) = middle_of(market)
  (x, y) = pixel_of(page, east, south)
  page.finger_down(css("canvas"), x - 30.0, y)
  page.finger_down(css("canvas"), x + 30.0, y, finger: 2)
  page.finger_move(css("canvas"), x - 90.0, y)
  page.finger_move(css("canvas"), x + 90.0, y, finger: 2)
  page.finger_up(finger: 2)
  page.finger_move(css("canvas"), x - 90.0, y + 20.0)
  page.finger_up()
  expect page.count(css(".price")) == 0

  // Before the pinch, this would have been on the next block.
  page.finger_down(css("canvas"), x + 100.0, y)
  page.finger_up()
  expect page.texts(css(".tag:has(.price) .landmark")) == ["Market"]
}

// A finger slides along the north curbs of blocks 5 and 6. Then a second lands, and they spread.
fn slide_and_pinch(page: BrowserTab, gap: Duration) {
  land(page, 380.0, 4.0)
  slide(page, 470.0, 4.0)
  wait(gap)
  land(page, 440.0, 60.0, finger: 2)
  slide(page, 300.0, 200.0, finger: 2)
  slide(page, 480.0, 100.0)
  page.finger_up(finger: 2)
  page.finger_up()
  wait(1s)
  expect not page.is_disabled("Zoom out")
  page.press_in(css("canvas"), "0")
}

test "a pinch whose first finger slides before the second lands paints and plants nothing" {
  set_time_limit(10m)
  page = open_automatic_town()
  slide_and_pinch(page, 100ms)
  expect page.count(css(".price.automatic")) == 35

  page.click("Garden")
  slide_and_pinch(page, 100ms)
  wait(2s)
  look(page)
  expect count_green(page, 5, :east) == 0 and count_green(page, 6, :east) == 0

  slide_and_pinch(page, 1s)
  wait(2s)
  look(page)
  expect count_green(page, 6, :east) >= 5
}

test "a second finger that lands a second late ends the stroke, and what was painted stays" {
  set_time_limit(5m)
  page = open_automatic_town()
  slide_and_pinch(page, 1s)
  expect page.texts(css(".price:not(.automatic)")) == ["$2", "$2"]
  expect page.texts(css(".price"))[5..7] == ["$2", "$2"]
}

test "a flick paints all three blocks that it crosses, and a pinch just after it paints none" {
  set_time_limit(5m)
  page = open_automatic_town()
  land(page, 36.0, 36.0)
  slide(page, 180.0, 36.0)
  wait(100ms)
  page.finger_up()
  expect page.texts(css(".price"))[..4] == ["$2", "$2", "$2", "Free"]

  // The flick's own 0.3 seconds run out in the middle of this.
  wait(100ms)
  slide_and_pinch(page, 290ms)
  expect page.count(css(".price.automatic")) == 32
}

test "a mouse paints at once, and a resting finger without being lifted" {
  set_time_limit(5m)
  page = open_automatic_town()
  point_to(page, 36.0, 36.0)
  page.pointer_down()
  point_to(page, 108.0, 36.0)
  expect page.count(css(".price.automatic")) == 33
  page.pointer_up()

  // The stroke keeps the price that it was made with.
  land(page, 180.0, 36.0)
  slide(page, 252.0, 36.0)
  page.press_in("$5", "enter")
  wait(400ms)
  expect page.texts(css(".price"))[..5] == ["$2", "$2", "$2", "$2", "Free"]
  slide(page, 324.0, 36.0)
  expect page.texts(css(".price"))[..6] == ["$2", "$2", "$2", "$5", "$5", "Free"]
}

test "a drag that runs off a zoomed map paints no block that's out of sight" {
  set_time_limit(5m)
  page = open_town()
  page.click("Zoom in")
  page.click("Zoom in")

  // The map shows three blocks across. This goes from the middle one, and on over the panel.
  (x, y) = pixel_of(page, 252.0, 180.0)
  page.point_at(css("canvas"), x, y)
  page.pointer_down()
  page.point_at(css("canvas"), -320.0, y)
  page.pointer_up()
  expect page.count(css(".price")) == 2
}

test "a block that's zoomed away from a resting pointer is no longer pointed at" {
  set_time_limit(5m)
  page = open_town()
  page.focus(css("canvas"))
  point_to_block(page, city_hall)
  expect page.texts(css(".tag:has(.fullness) .landmark")) == ["City Hall"]
  page.press("+")
  expect page.count(css(".fullness")) == 1
  expect page.count(css(".tag:has(.fullness) .landmark")) == 0
}

type MapMove = zoom_in | zoom_out | wheel_out | resize

test "however the map has moved, a click paints the block that's shown as pointed at" {
  set_time_limit(10m)
  page = open_town()
  page.focus(css("canvas"))
  for move in MapMove.all {
    page.press("0")
    page.press("+")
    page.press("+")
    page.point_at(css("canvas"), 101.0, 100.0)
    page.point_at(css("canvas"), 100.0, 100.0)
    match move {
      :zoom_in => for _ in 0..3 { page.press("+") }
      :zoom_out => page.press("0")
      :wheel_out => for _ in 0..4 { page.scroll_by(css("canvas"), 0.0, 300.0) }
      :resize => page.resize(900, 760)
    }

    wait(200ms)
    page.pointer_down()
    page.pointer_up()
    expect page.count(css(".price")) == 1
    expect page.count(css(".tag:has(.fullness) .price")) == 1

    paint_all(page, "Free")
    page.click("$2")
    page.focus(css("canvas"))
  }
}

test "a click on a car shows its driver's story, door and memory of spaces" {
  set_time_limit(10m)
  car = World(1).study.yours.town.cars.first_where(
    found => found.stage is :driving(:circling) and found.trip.along > 300 and found.trip.leg() > 8
  ) else panic("someone is always circling")
  errand = car.driver.errand else panic("only visitors circle")

  page = open_town()
  page.click("Follow")
  (x, y) = place_in(car.trip.lane(), car.trip.along - car.speed, 1.8)
  click_map(page, (x, y))
  expect page.texts(css(".driver h2")) == [Story.of(car).name]
  expect page.is_visible(
    "Circling, after {car.trip.leg()} blocks. Will give up at {errand.patience}."
  )

  expect page.texts(css(".driver li"))
    == ["Door", "Within their walk", "Taken", "Would do", "Too far", "Too pricey"]

  look(page)
  door = color_by(page, errand.door, 11.2)
  expect brightness(color_of(page, x, y)) > 240
  expect door.r > 240 and door.g > 200 and door.b < 130
  for space in 0..streets.space_count by 9 {
    is_known = car.trip.sightings.any(seen => seen.space == space)
    is_by_the_car = streets.lane_of(space).middle() == car.trip.lane().middle()
    if not is_by_the_car { expect (color_by(page, space, 5.1).b > 135) == is_known }
  }

  page.click("Price")
  expect page.count(css(".driver")) == 0
  page.click("Follow")
  page.click("Find someone circling")
  expect page.has_text(css(".status-line"), "Circling")
  page.click("Stop following")
  expect page.count(css(".driver")) == 0
}

test "soon after every block is painted $8, someone who's circling is going back for a space" {
  set_time_limit(5m)
  page = open_town()
  paint_all(page, "$8")
  page.click("Fast")
  wait(1s)
  for button in ["Pause", "Follow", "Find someone circling"] { page.click(button) }
  for _ in 0..20 {
    if page.has_text(css(".status-line"), "Circling") { page.click("Find someone circling") }
  }

  expect page.has_text(css(".status-line"), "Going back for a space, after")
}
