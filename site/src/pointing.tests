import test_tabs { BrowserTab, css, wait }
import ./tab {
  brightness, click_map, color_of, keep_as, land, look, open_automatic_town, open_town, paint_all,
  point_to, slide,
}

with test_tabs

// This is the last of the panel's controls.
const before_the_map = "Put on the map: Left alone"

fn press_all(page: BrowserTab, keys: Str) {
  for name in keys.split(' ') { page.press(name) }
}

test "the keys alone can show how full the Market is, and paint just that block" {
  set_time_limit(5m)
  page = open_town()
  page.press_in(before_the_map, "tab")
  expect page.is_focused(css("canvas"))
  press_all(page, "right right right down down down")
  expect page.texts(css(".tag:has(.fullness) .landmark")) == ["Market"]
  expect page.count(css(".price")) == 0
  page.press("enter")
  expect page.texts(css(".price")) == ["$2"]
  expect page.texts(css(".tag:has(.price) .landmark")) == ["Market"]
}

// Returns the labels on the map, and the followed driver's card.
fn readings(page: BrowserTab) -> List<Text> {
  page.texts(css(".tag")) + page.texts(css(".automatic")) + page.texts(css(".driver"))
}

test "every tool does the same from the keyboard as from the mouse" {
  set_time_limit(10m)
  (by_mouse, by_keys) = (open_town(), open_town())

  // Both point at the north curb of the block south of the Market.
  point_to(by_mouse, 324.0, 294.0)
  by_keys.press_in(before_the_map, "tab")
  press_all(by_keys, "right right right down down down down down shift+up shift+up")
  for k, tool in tools.Tool.all {
    before = readings(by_keys)
    by_mouse.click(tool.label)
    click_map(by_mouse, (324.0, 294.0))
    press_all(by_keys, "{k + 1} space")
    expect readings(by_keys) == readings(by_mouse)
    expect readings(by_keys) != before
  }
}

test "the cursor stays downtown and in sight, and paints nothing while it's hidden" {
  set_time_limit(5m)
  page = open_town()
  page.focus(css("canvas"))
  press_all(page, "enter + + + + + +")
  expect page.count(css(".price")) == 0
  for _ in 0..12 { press_all(page, "left up") }

  // It's still in the corner after a trip to the prices.
  page.press_in("$5", "enter")
  expect page.count(css(".fullness")) == 0
  page.press_in(before_the_map, "tab")
  page.press("enter")
  expect page.count(css(".price")) == 1 and page.texts(css(".tag"))[0].starts_with("$5")

  page.press("0")
  look(page)
  expect brightness(color_of(page, 16.0, 12.0)) > 220
}

// ## The mouse

test "the right button paints nothing, and a drag with Follow in hand only moves the map" {
  set_time_limit(5m)
  page = open_town()
  page.right_click(css("canvas"))
  expect page.count(css(".price")) == 0

  whole_town = page.bounding_boxes(css(".landmark"))
  for button in ["Zoom in", "Zoom in", "Follow"] { page.click(button) }
  before = page.bounding_boxes(css(".landmark"))
  page.point_at(css("canvas"), 400.0, 300.0)
  page.pointer_down()
  page.point_at(css("canvas"), 500.0, 360.0)
  page.pointer_up()
  for k, after in page.bounding_boxes(css(".landmark")) {
    expect (after.x - before[k].x - 100.0).abs() < 0.1
      and (after.y - before[k].y - 60.0).abs() < 0.1
  }

  expect before.size == 4 and page.count(css(".driver")) == 0
  page.click("Show all")
  expect page.bounding_boxes(css(".landmark")) == whole_town and page.is_disabled("Zoom out")
}

// ## Fingers

// These tests work along the north curbs of the middle row, which are this far south.
const curb_y = 148.0

fn column_x(column: Int) -> F64 { 72.0 * F64(column) + 36.0 }

// Every block costs $5 and is all gardens, so that each brush has something to change.
fn start_afresh(page: BrowserTab) {
  page.click("Price")
  paint_all(page, "$5")
  page.click("Garden")
  paint_all(page, "Plant")
}

// Returns the columns in which the middle row's block has since been repriced, automated or paved.
fn changed_columns(page: BrowserTab) -> List<Int> {
  page.press_in(css("canvas"), "0")
  List.filled_by(7, column => column).filter(column => {
    point_to(page, column_x(column), curb_y)
    page.texts(css(".tag:has(.fullness) :is(.price:not(.automatic), .fullness)"))
      != ["$5", "All gardens"]
  })
}

type TouchEnd = lifted | interrupted | pinched

test "a finger's stroke is kept, unless a second lands within 0.3 seconds and makes it a pinch" {
  set_time_limit(10m)
  buttons = each(["Price", "$2"].list(), ["Automatic"].list(), ["Garden", "Pave over"].list())
  page = open_town(has_touch_screen: true)
  for end in TouchEnd.all {
    for time_down in [0ms, 100ms, 299ms, 301ms, 1s] {
      start_afresh(page)
      for button in buttons { page.click(button) }
      land(page, column_x(1), curb_y)
      slide(page, column_x(2), curb_y)
      wait(time_down)
      slide(page, column_x(3), curb_y)
      match end {
        :lifted => page.finger_up()
        :interrupted => page.cancel_touch()
        :pinched => {
          // Each finger crosses another block, and the first goes on once it's alone again.
          land(page, column_x(4), curb_y, finger: 2)
          slide(page, column_x(6), curb_y, finger: 2)
          page.finger_up(finger: 2)
          slide(page, column_x(0), curb_y)
          page.finger_up()
        }
      }

      wait(500ms)
      expect page.is_disabled("Zoom out") == (end is not :pinched)
      is_pinch = end is :pinched and time_down <= 300ms
      expect changed_columns(page) == if is_pinch { [] } else { [1, 2, 3] }
    }
  }
}

// ## Fingers that aren't on the canvas
//
// Places here are pixels from the window's top left corner.

fn touch(page: BrowserTab, finger: Int, at: (F64, F64)) {
  page.finger_down(css("main"), at.0, at.1, finger: finger)
}

fn drag(page: BrowserTab, finger: Int, to: (F64, F64)) {
  page.finger_move(css("main"), to.0, to.1, finger: finger)
}

// A change to any price, garden or automatic block would make the map's plan a different one.
fn is_as_kept(page: BrowserTab) -> Bool {
  page.texts(css("li[aria-current=true] .name")) == ["Kept"]
}

test "a pinch with a finger on Zoom out zooms, and none with a finger under the map paints" {
  set_time_limit(10m)
  page = open_automatic_town(is_phone: true)
  keep_as(page, "Kept")
  for tool in ["Price", "Garden"] {
    for (other, is_on_the_map) in [((330.0, 290.0), true), ((330.0, 325.0), false)] {
      for is_first in [false, true] {
        page.click(tool)
        page.press_in(css("canvas"), "0")
        page.scroll_by(css("h1"), 0.0, -2000.0)
        places = [(1, (230.0, 220.0)), (2, other)]
        for (finger, at) in if is_first { places.reversed() } else { places.list() } {
          touch(page, finger, at)
          wait(50ms)
        }

        drag(page, 1, (150.0, 170.0))
        drag(page, 2, (350.0, other.1 + 10.0))
        for finger in [1, 2] { page.finger_up(finger: finger) }
        wait(500ms)
        expect page.count(css(".price.automatic")) == 35 and is_as_kept(page)
        if is_on_the_map { expect page.is_enabled("Zoom out") }
      }
    }
  }
}

// Returns the middle of each control that's in the window, and a place beside it.
fn landing_places(page: BrowserTab) -> List<(F64, F64)> {
  page.bounding_boxes(css("button, input"))
    .filter(box => box.y + box.height < 844.0)
    .flat_map(box => [box.width / 2.0, -2.0].map(x => (box.x + x, box.y + box.height / 2.0)))
}

test "a pinch changes no plan wherever its other finger lands, and zooms if that's on the map" {
  set_time_limit(15m)
  page = open_automatic_town(is_phone: true)
  keep_as(page, "Kept")
  page.scroll_by(css("h1"), 0.0, -2000.0)
  map = page.bounding_box(css("canvas"))
  for k, other in landing_places(page) {
    // Either finger may be the first to land, and the first to lift.
    places = [(1, (150.0, 150.0)), (2, other)]
    (first, second) = (places[k / 2 % 2], places[1 - k / 2 % 2])
    touch(page, first.0, first.1)
    wait(if k % 3 == 0 { 299ms } else { 0ms })
    touch(page, second.0, second.1)
    drag(page, 1, (50.0, 50.0))
    drag(page, 2, (other.0 + 15.0, other.1))
    page.finger_up(finger: 1 + k / 4 % 2)
    drag(page, 2 - k / 4 % 2, (200.0, other.1))
    page.finger_up(finger: 2 - k / 4 % 2)
    wait(400ms)
    expect (other, is_as_kept(page)) == (other, true)
    expect (other, page.is_enabled("Zoom out")) == (other, other.1 < map.height)
    page.press_in(css("canvas"), "0")
  }
}

test "a pinch paints nothing until both fingers have lifted, even by a tap" {
  set_time_limit(5m)
  page = open_automatic_town(is_phone: true)
  touch(page, 1, (150.0, 150.0))
  page.finger_down("Paint all", 20.0, 20.0, finger: 2)
  page.finger_up()
  wait(1s)
  touch(page, 1, (150.0, 150.0))
  drag(page, 1, (250.0, 150.0))
  page.finger_up()
  touch(page, 1, (50.0, 50.0))
  page.finger_up()
  page.finger_up(finger: 2)
  wait(400ms)
  expect page.count(css(".price.automatic")) == 35

  touch(page, 1, (50.0, 50.0))
  page.finger_up()
  expect page.count(css(".price.automatic")) == 34
}

test "a pinch lasts while its first finger is down, even if that's off the map" {
  set_time_limit(5m)
  page = open_automatic_town(is_phone: true)
  page.finger_down(css("h1"), 20.0, 10.0, finger: 2)
  wait(50ms)
  touch(page, 1, (150.0, 150.0))
  page.finger_up()
  wait(1s)
  for (is_title_held, left) in [(true, 35), (false, 34)] {
    touch(page, 1, (50.0, 50.0))
    page.finger_up()
    expect page.count(css(".price.automatic")) == left
    if is_title_held { page.finger_up(finger: 2) }
  }
}

test "two fingers that land and lift without moving don't press Paint all" {
  set_time_limit(5m)
  page = open_automatic_town(is_phone: true)
  box = page.bounding_box("Paint all")
  places = [(150.0, 150.0), (box.x + 20.0, box.y + 20.0)]
  for landing in [[1, 2], [2, 1]] {
    for lifting in [[1, 2], [2, 1]] {
      for finger in landing { touch(page, finger, places[finger - 1]) }
      for finger in lifting { page.finger_up(finger: finger) }
      wait(400ms)
      expect page.count(css(".price.automatic")) == 35
    }
  }

  page.tap("Paint all")
  expect page.count(css(".price.automatic")) == 0
}

test "a finger that has begun to scroll the page still makes a pinch, until it lifts" {
  set_time_limit(5m)
  page = open_automatic_town(is_phone: true)
  touch(page, 2, (200.0, 700.0))
  drag(page, 2, (200.0, 660.0))
  for (is_scrolling, left) in [(true, 35), (false, 32)] {
    land(page, 36.0, 324.0)
    slide(page, 180.0, 324.0)
    page.finger_up()
    if is_scrolling { page.finger_up(finger: 2) }
    expect page.count(css(".price.automatic")) == left
  }
}

test "a tap on Zoom in only zooms, and one finger paints while a thumb rests on the panel" {
  set_time_limit(5m)
  page = open_automatic_town(is_phone: true)
  page.tap("Zoom in")
  wait(400ms)
  expect page.is_enabled("Zoom out") and page.count(css(".price.automatic")) == 35
  page.tap("Zoom out")
  expect page.is_disabled("Zoom out")

  page.finger_down(css("h1"), 20.0, 10.0, finger: 3)
  wait(1s)
  for (y, left) in [(36.0, 32), (108.0, 29)] {
    land(page, 36.0, y)
    slide(page, 180.0, y)
    page.finger_up()
    expect page.count(css(".price.automatic")) == left

    // The thumb is no part of this pinch, so the next stroke needn't wait for it to lift.
    land(page, 36.0, 180.0)
    land(page, 180.0, 180.0, finger: 2)
    for finger in [1, 2] { page.finger_up(finger: finger) }
  }
}
