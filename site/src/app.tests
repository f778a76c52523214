import test_tabs { BrowserTab, css, open_tab, wait }
import ./rules/helpers { market }
import ./rules/tally { Outcomes }
import ./tab { cars_now, open_town, paint_all, past_hour, sweep_curbs, use_tool }
import ./world { World }

with test_tabs

test "the panel counts each kind of car" {
  set_time_limit(5m)
  page = open_town()
  cars = World(1).study.yours.town.cars
  circling = cars.count(car => car.stage == :driving(:circling))
  through = cars.count(car => car.stage == :driving(:through))
  driving = cars.count(car => car.is_driving())
  expect page.texts(css(".key b")) == [
    "{circling}",
    "{driving - circling - through}",
    "{through}",
    "{cars.count(car => car.is_parked())}",
  ]
  expect page.texts(css(".headline strong"))
    == ["{(100.0 * F64(circling) / F64(driving)).to_fixed(0)}%"]
}

test "the clock stands still, runs and hurries, and outlasts a lost GPU" {
  set_time_limit(5m)
  page = open_town()
  wait(2s)
  expect page.texts(css(".timekeeper strong")) == ["11:30 am"]
  page.click("Play")
  wait(1500ms)
  page.click("Fast")
  expect page.texts(css(".timekeeper strong")) == ["11:32 am"]
  wait(800ms)
  page.click("Pause")
  expect page.texts(css(".timekeeper strong")) == ["11:38 am"]

  page.lose_gpu(missing_for: 1s)
  wait(3s)
  page.click("Play")
  wait(2s)
  page.click("Pause")
  expect page.texts(css(".timekeeper strong")) == ["11:41 am"]
}

test "the past hour's figures compare the user's downtown with the one that's left alone" {
  set_time_limit(5m)
  page = open_town()
  expect page.attribute(css("polyline.yours"), "points")
    == page.attribute(css("polyline.untouched"), "points")
  paint_all(page, "$3")
  page.click("Skip an hour")
  expect page.texts(css(".timekeeper strong")) == ["12:30 pm"]

  var study = World(1).study
  before = study.yours.outcomes
  for block in 0..35 { study.yours.meters.paint(block, 300) }
  for _ in 0..1200 { study.step() }
  expect page.texts(css(".figure")) == figures(before, study.yours.outcomes)
  expect page.texts(css(".otherwise"))
    == figures(before, study.untouched.outcomes).map(figure => "left alone, {figure}")

  // The chart is 96 high for 40%, and these are where its two lines end.
  for (line, downtown) in [("yours", study.yours), ("untouched", study.untouched)] {
    share = downtown.history.circling().last() else panic("there are readings by now")
    points = page.attribute(css("polyline.{line}"), "points") else ""
    expect points.ends_with(" 262.0,{(96.0 - share * 2.4).to_fixed(1)}")
  }
}

fn figures(before: Outcomes, after: Outcomes) -> List<Text> {
  found = after.found_space - before.found_space
  [
    "{found}",
    "{after.gave_up - before.gave_up}",
    "{after.priced_out - before.priced_out}",
    "{(F64(after.walked - before.walked) / F64(found) / 10.0).to_fixed(0)} m",
    "${(F64(after.takings - before.takings) / 100.0).round().to_fixed(0)}",
  ]
}

// Returns how many are circling at 2:30 pm, and how many found a space, gave up and were priced out
// in the hour before.
fn figures_after_three_hours(page: BrowserTab) -> List<Text> {
  for _ in 0..3 { page.click("Skip an hour") }
  expect page.texts(css(".timekeeper strong")) == ["2:30 pm"]
  [cars_now(page).circling] + past_hour(page).endings()
}

test "nobody is priced out of a town that's all gardens" {
  set_time_limit(10m)
  page = open_town()
  paint_all(page, each("$8", "Free"))
  paint_all(page, "Garden")
  expect figures_after_three_hours(page) == ["314", "0", "109", "0"]
  expect page.texts(css(".headline strong")) == ["45%"]
}

test "nobody is priced out by a Market that's all gardens" {
  set_time_limit(10m)
  page = open_town()
  page.click(each("$8", "Free"))
  use_tool(page, market)
  page.click("Garden")
  sweep_curbs(page, market)
  expect figures_after_three_hours(page) == ["65", "201", "3", "0"]
}

test "automatic prices with no gardens price some drivers out" {
  set_time_limit(10m)
  page = open_town()
  paint_all(page, "Automatic")
  expect figures_after_three_hours(page) == ["23", "202", "4", "42"]
  expect past_hour(page).takings == "$469"
}

test "after a whole day of automatic prices, the panel has each figure under its own label" {
  set_time_limit(15m)
  page = open_town()
  paint_all(page, "Automatic")
  for _ in 0..24 { page.click("Skip an hour") }
  expect page.texts(css("[role=timer] *")) == ["11:30 am", "Day 2"]
  expect cars_now(page).circling == "29" and cars_now(page).parked == "383"
  expect page.texts(css(".tag:has(.landmark) > *"))
    == ["City Hall", "$5.50", "Theater", "Free", "Library", "Free", "Market", "$2.75"]
  expect page.texts(css("dt, .figure")).chunks(2).map(line => line.join(": ")) == [
    "Found a space: 180",
    "Gave up looking: 3",
    "Priced out: 38",
    "Average walk: 66 m",
    "Meters took: $296",
  ]
}

test "the keys choose a tool, skip an hour and open the help" {
  set_time_limit(2m)
  page = open_tab("/")
  page.press("3")
  expect page.is_visible("Pave over")
  page.press("s")
  page.press("p")
  expect page.texts(css(".timekeeper strong")) == ["12:30 pm"]
  expect page.attribute("Pause", "aria-pressed") == "true"
  page.press("?")
  expect page.is_visible("Things to try") and page.is_visible("Keeping and comparing plans")
  expect page.has_text(css(".help"), "rests at the town's lowest price")
  page.click("Back to the town")
  expect not page.is_visible("Things to try")
}

test "the page fits a phone, with the map and every tool in sight" {
  set_time_limit(5m)
  page = open_town()
  page.resize(390, 800)
  for tool in ["Price", "Automatic", "Garden", "Follow"] {
    page.click(tool)
    expect not page.overflows_horizontally(css("html"))
    expect page.bounding_box(tool).y < 500.0
  }

  expect page.bounding_box(css("canvas")).width == 390.0
}

// A finger on the map paints and doesn't scroll, so the map mustn't fill the screen.
test "a phone on its side has the tools in sight under the map" {
  set_time_limit(5m)
  page = open_town()
  page.resize(740, 360)
  expect page.bounding_box("Price").y < 330.0
}

test "the whole map and every tool are on the first screen, whatever its size" {
  set_time_limit(10m)
  page = open_town()
  for width in [320, 360, 390, 568, 667, 760, 761, 844, 1400] {
    for height in [320, 430, 1000] {
      page.resize(width, height)
      expect not page.overflows_horizontally(css("html"))
      for box in page.bounding_boxes(css("canvas, .toolbar button")) {
        expect box.x + box.width <= F64(width) and box.y + box.height <= F64(height)
      }

      expect page.bounding_box(css("canvas")).height >= 150.0
    }
  }
}

test "on a touch screen, every tool's button is wholly on the screen" {
  set_time_limit(10m)
  page = open_town(has_touch_screen: true)
  for tool in ["Price", "Automatic", "Garden", "Follow"] {
    page.click(tool)
    for width in [320, 360, 375, 381, 390, 412, 430, 441, 480] {
      page.resize(width, 800)
      expect not page.overflows_horizontally(css("html"))
      for box in page.bounding_boxes(css(".toolbar button, .toolbar input")) {
        expect box.x >= 0.0 and box.x + box.width <= F64(width)
      }
    }
  }
}

test "on a phone, the lowest price is in sight with the target and Paint all, and takes a tap" {
  set_time_limit(10m)
  page = open_town(has_touch_screen: true)
  page.click("Automatic")
  for (width, height) in [(320, 480), (390, 664)] {
    page.resize(width, height)
    page.type("Lowest price", "175")
    expect not page.overflows_horizontally(css("html"))
    boxes = page.bounding_boxes(css(".slider b, .settings input, .settings button"))
    expect boxes.size == 5
    for box in boxes + page.bounding_boxes(css("canvas")) {
      expect box.x >= 0.0 and box.x + box.width <= F64(width)
      expect box.y >= 0.0 and box.y + box.height <= F64(height)
    }

    page.tap("Lowest price")
    expect page.texts(css(".slider b")) == ["85% full", "$1"]
  }
}
