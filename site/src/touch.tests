// Every test of what a finger or a pinch does to the map goes here.
import test_tabs { BrowserTab, css, wait }
import ./rules/helpers { market }
import ./tab {
  count_green, keep_as, land, look, middle_of, open_automatic_town, open_town, paint_all, pixel_of,
  point_to, slide,
}

with test_tabs

// ## Fingers on the canvas

// These tests work along the north curbs of the middle row, which are this far south.
const curb_y = 148.0

fn column_x(column: Int) -> F64 { 72.0 * F64(column) + 36.0 }

// Every block costs $5 and is all gardens, so that each brush has something to change.
fn start_afresh(page: BrowserTab) {
  page.click("Price")
  paint_all(page, "$5")
  page.click("Garden")
  paint_all(page, "Plant")
}

// Returns the columns in which the middle row's block has since been repriced, automated or paved.
fn changed_columns(page: BrowserTab) -> List<Int> {
  page.press_in(css("canvas"), "0")
  List.filled_by(7, column => column).filter(column => {
    point_to(page, column_x(column), curb_y)
    page.texts(css(".tag:has(.fullness) :is(.price:not(.automatic), .fullness)"))
      != ["$5", "All gardens"]
  })
}

type TouchEnd = lifted | interrupted | pinched

test "a finger's stroke is kept, unless a second lands within 0.3 seconds and makes it a pinch" {
  set_time_limit(10m)
  buttons = each(["Price", "$2"].list(), ["Automatic"].list(), ["Garden", "Pave over"].list())
  page = open_town(has_touch_screen: true)
  for end in TouchEnd.all {
    for time_down in [0ms, 100ms, 299ms, 301ms, 1s] {
      start_afresh(page)
      for button in buttons { page.click(button) }
      land(page, column_x(1), curb_y)
      slide(page, column_x(2), curb_y)
      wait(time_down)
      slide(page, column_x(3), curb_y)
      match end {
        :lifted => page.finger_up()
        :interrupted => page.cancel_touch()
        :pinched => {
          // Each finger crosses another block, and the first goes on once it's alone again.
          land(page, column_x(4), curb_y, finger: 2)
          slide(page, column_x(6), curb_y, finger: 2)
          page.finger_up(finger: 2)
          slide(page, column_x(0), curb_y)
          page.finger_up()
        }
      }

      wait(500ms)
      expect page.is_disabled("Zoom out") == (end is not :pinched)
      is_pinch = end is :pinched and time_down <= 300ms
      expect changed_columns(page) == if is_pinch { [] } else { [1, 2, 3] }
    }
  }
}

test "a pinch zooms and paints nothing, and then a tap paints the block that it's on" {
  set_time_limit(10m)
  page = open_town(has_touch_screen: true)
  (east, south) = middle_of(market)
  (x, y) = pixel_of(page, east, south)
  page.finger_down(css("canvas"), x - 30.0, y)
  page.finger_down(css("canvas"), x + 30.0, y, finger: 2)
  page.finger_move(css("canvas"), x - 90.0, y)
  page.finger_move(css("canvas"), x + 90.0, y, finger: 2)
  page.finger_up(finger: 2)
  page.finger_move(css("canvas"), x - 90.0, y + 20.0)
  page.finger_up()
  expect page.count(css(".price")) == 0

  // Before the pinch, this would have been on the next block.
  page.finger_down(css("canvas"), x + 100.0, y)
  page.finger_up()
  expect page.texts(css(".tag:has(.price) .landmark")) == ["Market"]
}

// A finger slides along the north curbs of blocks 5 and 6. Then a second lands, and they spread.
fn slide_and_pinch(page: BrowserTab, gap: Duration) {
  land(page, 380.0, 4.0)
  slide(page, 470.0, 4.0)
  wait(gap)
  land(page, 440.0, 60.0, finger: 2)
  slide(page, 300.0, 200.0, finger: 2)
  slide(page, 480.0, 100.0)
  page.finger_up(finger: 2)
  page.finger_up()
  wait(1s)
  expect not page.is_disabled("Zoom out")
  page.press_in(css("canvas"), "0")
}

test "a pinch whose first finger slides before the second lands paints and plants nothing" {
  set_time_limit(10m)
  page = open_automatic_town()
  slide_and_pinch(page, 100ms)
  expect page.count(css(".price.automatic")) == 35

  page.click("Garden")
  slide_and_pinch(page, 100ms)
  wait(2s)
  look(page)
  expect count_green(page, 5, :east) == 0 and count_green(page, 6, :east) == 0

  slide_and_pinch(page, 1s)
  wait(2s)
  look(page)
  expect count_green(page, 6, :east) >= 5
}

test "a second finger that lands a second late ends the stroke, and what was painted stays" {
  set_time_limit(5m)
  page = open_automatic_town()
  slide_and_pinch(page, 1s)
  expect page.texts(css(".price:not(.automatic)")) == ["$2", "$2"]
  expect page.texts(css(".price"))[5..7] == ["$2", "$2"]
}

test "a flick paints all three blocks that it crosses, and a pinch just after it paints none" {
  set_time_limit(5m)
  page = open_automatic_town()
  land(page, 36.0, 36.0)
  slide(page, 180.0, 36.0)
  wait(100ms)
  page.finger_up()
  expect page.texts(css(".price"))[..4] == ["$2", "$2", "$2", "Free"]

  // The flick's own 0.3 seconds run out in the middle of this.
  wait(100ms)
  slide_and_pinch(page, 290ms)
  expect page.count(css(".price.automatic")) == 32
}

test "a mouse paints at once, and a resting finger without being lifted" {
  set_time_limit(5m)
  page = open_automatic_town()
  point_to(page, 36.0, 36.0)
  page.pointer_down()
  point_to(page, 108.0, 36.0)
  expect page.count(css(".price.automatic")) == 33
  page.pointer_up()

  // The stroke keeps the price that it was made with.
  land(page, 180.0, 36.0)
  slide(page, 252.0, 36.0)
  page.press_in("$5", "enter")
  wait(400ms)
  expect page.texts(css(".price"))[..5] == ["$2", "$2", "$2", "$2", "Free"]
  slide(page, 324.0, 36.0)
  expect page.texts(css(".price"))[..6] == ["$2", "$2", "$2", "$5", "$5", "Free"]
}

// ## Fingers that aren't on the canvas
//
// Places here are pixels from the window's top left corner.

fn touch(page: BrowserTab, finger: Int, at: (F64, F64)) {
  page.finger_down(css("main"), at.0, at.1, finger: finger)
}

fn drag(page: BrowserTab, finger: Int, to: (F64, F64)) {
  page.finger_move(css("main"), to.0, to.1, finger: finger)
}

// A change to any price, garden or automatic block would make the map's plan a different one.
fn is_as_kept(page: BrowserTab) -> Bool {
  page.texts(css("li[aria-current=true] .name")) == ["Kept"]
}

test "a pinch with a finger on Zoom out zooms, and none with a finger under the map paints" {
  set_time_limit(10m)
  page = open_automatic_town(is_phone: true)
  keep_as(page, "Kept")
  for tool in ["Price", "Garden"] {
    for (other, is_on_the_map) in [((330.0, 290.0), true), ((330.0, 325.0), false)] {
      for is_first in [false, true] {
        page.click(tool)
        page.press_in(css("canvas"), "0")
        page.scroll_by(css("h1"), 0.0, -2000.0)
        places = [(1, (230.0, 220.0)), (2, other)]
        for (finger, at) in if is_first { places.reversed() } else { places.list() } {
          touch(page, finger, at)
          wait(50ms)
        }

        drag(page, 1, (150.0, 170.0))
        drag(page, 2, (350.0, other.1 + 10.0))
        for finger in [1, 2] { page.finger_up(finger: finger) }
        wait(500ms)
        expect page.count(css(".price.automatic")) == 35 and is_as_kept(page)
        if is_on_the_map { expect page.is_enabled("Zoom out") }
      }
    }
  }
}

// Returns the middle of each control that's in the window, and a place beside it.
fn landing_places(page: BrowserTab) -> List<(F64, F64)> {
  page.bounding_boxes(css("button, input"))
    .filter(box => box.y + box.height < 844.0)
    .flat_map(box => [box.width / 2.0, -2.0].map(x => (box.x + x, box.y + box.height / 2.0)))
}

test "a pinch changes no plan wherever its other finger lands, and zooms if that's on the map" {
  set_time_limit(15m)
  page = open_automatic_town(is_phone: true)
  keep_as(page, "Kept")
  page.scroll_by(css("h1"), 0.0, -2000.0)
  map = page.bounding_box(css("canvas"))
  for k, other in landing_places(page) {
    // Either finger may be the first to land, and the first to lift.
    places = [(1, (150.0, 150.0)), (2, other)]
    (first, second) = (places[k / 2 % 2], places[1 - k / 2 % 2])
    touch(page, first.0, first.1)
    wait(if k % 3 == 0 { 299ms } else { 0ms })
    touch(page, second.0, second.1)
    drag(page, 1, (50.0, 50.0))
    drag(page, 2, (other.0 + 15.0, other.1))
    page.finger_up(finger: 1 + k / 4 % 2)
    drag(page, 2 - k / 4 % 2, (200.0, other.1))
    page.finger_up(finger: 2 - k / 4 % 2)
    wait(400ms)
    expect (other, is_as_kept(page)) == (other, true)
    expect (other, page.is_enabled("Zoom out")) == (other, other.1 < map.height)
    page.press_in(css("canvas"), "0")
  }
}

test "a pinch paints nothing until both fingers have lifted, even by a tap" {
  set_time_limit(5m)
  page = open_automatic_town(is_phone: true)
  touch(page, 1, (150.0, 150.0))
  page.finger_down("Paint all", 20.0, 20.0, finger: 2)
  page.finger_up()
  wait(1s)
  touch(page, 1, (150.0, 150.0))
  drag(page, 1, (250.0, 150.0))
  page.finger_up()
  touch(page, 1, (50.0, 50.0))
  page.finger_up()
  page.finger_up(finger: 2)
  wait(400ms)
  expect page.count(css(".price.automatic")) == 35

  touch(page, 1, (50.0, 50.0))
  page.finger_up()
  expect page.count(css(".price.automatic")) == 34
}

test "a pinch lasts while its first finger is down, even if that's off the map" {
  set_time_limit(5m)
  page = open_automatic_town(is_phone: true)
  page.finger_down(css("h1"), 20.0, 10.0, finger: 2)
  wait(50ms)
  touch(page, 1, (150.0, 150.0))
  page.finger_up()
  wait(1s)
  for (is_title_held, left) in [(true, 35), (false, 34)] {
    touch(page, 1, (50.0, 50.0))
    page.finger_up()
    expect page.count(css(".price.automatic")) == left
    if is_title_held { page.finger_up(finger: 2) }
  }
}

test "two fingers that land and lift without moving don't press Paint all" {
  set_time_limit(5m)
  page = open_automatic_town(is_phone: true)
  box = page.bounding_box("Paint all")
  places = [(150.0, 150.0), (box.x + 20.0, box.y + 20.0)]
  for landing in [[1, 2], [2, 1]] {
    for lifting in [[1, 2], [2, 1]] {
      for finger in landing { touch(page, finger, places[finger - 1]) }
      for finger in lifting { page.finger_up(finger: finger) }
      wait(400ms)
      expect page.count(css(".price.automatic")) == 35
    }
  }

  page.tap("Paint all")
  expect page.count(css(".price.automatic")) == 0
}

test "a finger that has begun to scroll the page still makes a pinch, until it lifts" {
  set_time_limit(5m)
  page = open_automatic_town(is_phone: true)
  touch(page, 2, (200.0, 700.0))
  drag(page, 2, (200.0, 660.0))
  for (is_scrolling, left) in [(true, 35), (false, 32)] {
    land(page, 36.0, 324.0)
    slide(page, 180.0, 324.0)
    page.finger_up()
    if is_scrolling { page.finger_up(finger: 2) }
    expect page.count(css(".price.automatic")) == left
  }
}

test "a tap on Zoom in only zooms, and one finger paints while a thumb rests on the panel" {
  set_time_limit(5m)
  page = open_automatic_town(is_phone: true)
  page.tap("Zoom in")
  wait(400ms)
  expect page.is_enabled("Zoom out") and page.count(css(".price.automatic")) == 35
  page.tap("Zoom out")
  expect page.is_disabled("Zoom out")

  page.finger_down(css("h1"), 20.0, 10.0, finger: 3)
  wait(1s)
  for (y, left) in [(36.0, 32), (108.0, 29)] {
    land(page, 36.0, y)
    slide(page, 180.0, y)
    page.finger_up()
    expect page.count(css(".price.automatic")) == left

    // The thumb is no part of this pinch, so the next stroke needn't wait for it to lift.
    land(page, 36.0, 180.0)
    land(page, 180.0, 180.0, finger: 2)
    for finger in [1, 2] { page.finger_up(finger: finger) }
  }
}
