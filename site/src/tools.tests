// What each tool and its settings do to the town. How a press reaches a tool is tested in
// pointing.tests and touch.tests.
import test_tabs { BrowserTab, css, wait }
import ./rules/helpers { city_hall, library, market, southeast_corner, southwest_corner, theater }
import ./tab {
  blocks_costing, brightness, click_map, color_of, count_green, look, open_town, paint_all,
  past_hour, pixel_of, point_to_block, sweep, use_tool,
}
import ./world { World }

with test_tabs

test "a drag paints its price on the blocks that it crosses" {
  set_time_limit(10m)
  page = open_town()
  page.click("$8")
  sweep(page, (396.0, 36.0), (468.0, 36.0))
  page.click("$1")
  sweep(page, (468.0, 108.0), (468.0, 110.0))
  page.click("Automatic")
  click_map(page, (396.0, 36.0))
  point_to_block(page, southwest_corner)
  expect page.texts(css(".price")) == ["$8", "$8", "$1"]
  spots = World(1).study.yours.town.spots[southwest_corner * 28..(southwest_corner + 1) * 28]
  taken = spots.count(spot => spot.car is not none)
  expect page.texts(css(".fullness")) == ["{(F64(taken) / 0.28).to_fixed(0)}% full"]

  tag = page.bounding_boxes(css(".price"))[2]
  canvas = page.bounding_box(css("canvas"))
  (x, y) = pixel_of(page, 468.0, 108.0)
  expect (tag.x + tag.width / 2.0 - canvas.x - x).abs() < 2.0
  expect (tag.y + tag.height / 2.0 - canvas.y - y).abs() < 2.0

  // These are the middles of four sidewalks. The pointer outlines the last one's curb.
  look(page)
  violet = color_of(page, 468.0, 8.2)
  pink = color_of(page, 495.8, 108.0)
  bare = color_of(page, 324.0, 8.2)
  expect violet.b > 220 and violet.g < 110 and violet.r < 180
  expect pink.r > 220 and pink.b > pink.g
  expect (Int(bare.r) - bare.g).abs() < 15
  expect brightness(color_of(page, 6.6, 324.0)) > 200

  // The block that was then made automatic has its paint in dashes.
  expect color_of(page, 396.0, 8.2).b > 220 and color_of(page, 399.3, 8.2).b < 190
  expect color_of(page, 471.3, 8.2).b > 220
}

test "automatic prices rise at City Hall and stay at nothing in a quiet corner" {
  set_time_limit(10m)
  page = open_town()
  page.click("Automatic")
  page.type("Target", "50")
  expect page.is_visible("50% full")
  page.click("Paint all")

  // That's six reviews, from 11:40 to 12:30.
  page.click("Skip an hour")
  prices = page.texts(css(".price.automatic"))
  expect (prices.size, prices[city_hall], prices[southwest_corner]) == (35, "$1.50", "Free")

  page.click("Price")
  paint_all(page, "Free")
  expect page.count(css(".price")) == 0
}

// Every block is automatic from $2, and an hour has been skipped.
fn hour_after_two_dollars(lowest: Str) -> BrowserTab {
  page = open_town()
  for brush in ["$2", "Automatic"] { paint_all(page, brush) }
  page.type("Lowest price", lowest)
  page.click("Skip an hour")
  page
}

test "quiet blocks rest at the lowest price, and go on down when it's lowered" {
  set_time_limit(10m)
  page = hour_after_two_dollars("100")
  prices = page.texts(css(".price.automatic"))
  expect blocks_costing(page, "$1") == 25 and prices.all(price => price.starts_with("$"))

  expect [library, theater, market, city_hall].map(block => prices[block])
    == ["$1", "$1", "$3", "$3.50"]
  expect past_hour(page).endings() == ["180", "5", "87"] and past_hour(page).takings == "$688"

  page.type("Lowest price", "25")
  expect page.texts(css(".price.automatic")) == prices
  page.click("Skip an hour")
  expect blocks_costing(page, "25¢") == 23 and blocks_costing(page, "Free") == 0
  expect page.texts(css(".price.automatic"))[market] == "$4.50"
}

test "with the lowest price at Free, quiet blocks slide all the way down" {
  set_time_limit(10m)
  page = hour_after_two_dollars("0")
  expect blocks_costing(page, "50¢") == 23
  expect past_hour(page).endings() == ["182", "5", "83"] and past_hour(page).takings == "$685"
  page.click("Skip an hour")
  expect blocks_costing(page, "Free") == 23
}

test "free blocks that are made automatic start at the lowest price" {
  set_time_limit(10m)
  page = open_town()
  page.click("Automatic")
  page.type("Lowest price", "100")
  page.click("Paint all")
  expect page.texts(css(".price.automatic")) == List.filled(35, Text("$1"))
  expect page.count(css(".under-lowest p")) == 0

  page.click("Skip an hour")
  prices = page.texts(css(".price.automatic"))
  expect blocks_costing(page, "$1") == 25 and prices.all(price => price.starts_with("$"))
  expect (prices[market], prices[city_hall]) == ("$2.50", "$2.50")
  expect past_hour(page).endings() == ["201", "6", "49"] and past_hour(page).takings == "$497"
}

test "neither the lowest price nor the Automatic tool lifts a block that's automatic already" {
  set_time_limit(10m)
  page = open_town()
  for brush in ["50¢", "Automatic"] { paint_all(page, brush) }
  page.type("Lowest price", "200")
  expect blocks_costing(page, "50¢") == 35
  for button in ["Price", "Free"] { page.click(button) }
  use_tool(page, southeast_corner)
  paint_all(page, "Automatic")
  expect blocks_costing(page, "50¢") == 34 and blocks_costing(page, "$2") == 1

  // City Hall is full at all six reviews, and the two southern corners are quiet.
  page.click("Skip an hour")
  prices = page.texts(css(".price.automatic"))
  expect [city_hall, southwest_corner, southeast_corner].map(block => prices[block])
    == ["$2", "50¢", "$2"]
}

test "the keys alone take the lowest price from Free up to $2 and back" {
  set_time_limit(5m)
  page = open_town()
  page.press("2")
  for _ in 0..30 {
    if not page.is_focused("Lowest price") { page.press("tab") }
  }

  steps = ["Free", "25¢", "50¢", "75¢", "$1", "$1.25", "$1.50", "$1.75", "$2"]
  for (arrow, prices) in [("right", steps.list()), ("left", steps.reversed())] {
    // The last press is against the slider's end.
    for price in prices {
      expect page.texts(css(".slider b")) == ["85% full", price]
      expect page.attribute("Lowest price", "aria-valuetext") == price
      page.press(arrow)
    }
  }

  expect page.value("Lowest price") == "0"
}

test "a painted price is still there after the town has run, hurried and skipped an hour" {
  set_time_limit(5m)
  page = open_town()
  paint_all(page, "$5")
  page.click("Skip an hour")
  page.click("Fast")
  wait(1600ms)
  page.click("Pause")
  expect page.texts(css(".timekeeper strong")) == ["12:42 pm"]
  expect page.texts(css(".price:not(.automatic)")) == List.filled(35, Text("$5"))
}

test "a tap changes only its own block, and choosing, pointing and following change none" {
  set_time_limit(5m)
  page = open_town()
  paint_all(page, "$5")
  page.click("$1")
  point_to_block(page, city_hall)
  page.click("Automatic")
  page.type("Target", "60")
  use_tool(page, market)
  page.click("Garden")
  sweep(page, (293.0, 108.0), (355.0, 108.0))
  page.click("Follow")
  click_map(page, (180.0, 180.0))
  sweep(page, (180.0, 180.0), (260.0, 180.0))
  expect page.texts(css(".price")) == List.filled(35, Text("$5"))
  expect page.count(css(".price.automatic")) == 1
  expect page.texts(css(".tag:has(.automatic) .landmark")) == ["Market"]
}

test "a garden grows on a curb once its cars have left, and can be paved over" {
  set_time_limit(10m)
  page = open_town()
  page.click("Garden")
  sweep(page, (450.0, 4.0), (490.0, 4.0))
  sweep(page, (67.0, 90.0), (67.0, 120.0))
  sweep(page, (380.0, 4.0), (400.0, 4.0))
  page.click("Pave over")
  sweep(page, (380.0, 4.0), (400.0, 4.0))
  wait(2s)
  look(page)

  spots = World(1).study.yours.town.spots
  expect count_green(page, 6, :east) >= 5
  expect count_green(page, 5, :east) == 0
  expect count_green(page, 7, :south)
    <= spots[7 * 28 + 7..7 * 28 + 14].count(spot => spot.car is none)
}
