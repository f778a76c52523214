// What the mouse and the wheel do on the map. Fingers are tested in touch.tests.
import test_tabs { css, wait }
import ./rules/helpers { city_hall }
import ./tab { open_town, paint_all, pixel_of, point_to_block }

with test_tabs

test "the right button paints nothing, and a drag with Follow in hand only moves the map" {
  set_time_limit(5m)
  page = open_town()
  page.right_click(css("canvas"))
  expect page.count(css(".price")) == 0

  whole_town = page.bounding_boxes(css(".landmark"))
  for button in ["Zoom in", "Zoom in", "Follow"] { page.click(button) }
  before = page.bounding_boxes(css(".landmark"))
  page.point_at(css("canvas"), 400.0, 300.0)
  page.pointer_down()
  page.point_at(css("canvas"), 500.0, 360.0)
  page.pointer_up()
  for k, after in page.bounding_boxes(css(".landmark")) {
    expect (after.x - before[k].x - 100.0).abs() < 0.1
      and (after.y - before[k].y - 60.0).abs() < 0.1
  }

  expect before.size == 4 and page.count(css(".driver")) == 0
  page.click("Show all")
  expect page.bounding_boxes(css(".landmark")) == whole_town and page.is_disabled("Zoom out")
}

test "a drag that runs off a zoomed map paints no block that's out of sight" {
  set_time_limit(5m)
  page = open_town()
  page.click("Zoom in")
  page.click("Zoom in")

  // The map shows three blocks across. This goes from the middle one, and on over the panel.
  (x, y) = pixel_of(page, 252.0, 180.0)
  page.point_at(css("canvas"), x, y)
  page.pointer_down()
  page.point_at(css("canvas"), -320.0, y)
  page.pointer_up()
  expect page.count(css(".price")) == 2
}

test "a block that's zoomed away from a resting pointer is no longer pointed at" {
  set_time_limit(5m)
  page = open_town()
  page.focus(css("canvas"))
  point_to_block(page, city_hall)
  expect page.texts(css(".tag:has(.fullness) .landmark")) == ["City Hall"]
  page.press("+")
  expect page.count(css(".fullness")) == 1
  expect page.count(css(".tag:has(.fullness) .landmark")) == 0
}

type MapMove = zoom_in | zoom_out | wheel_out | resize

test "however the map has moved, a click paints the block that's shown as pointed at" {
  set_time_limit(10m)
  page = open_town()
  page.focus(css("canvas"))
  for move in MapMove.all {
    page.press("0")
    page.press("+")
    page.press("+")
    page.point_at(css("canvas"), 101.0, 100.0)
    page.point_at(css("canvas"), 100.0, 100.0)
    match move {
      :zoom_in => for _ in 0..3 { page.press("+") }
      :zoom_out => page.press("0")
      :wheel_out => for _ in 0..4 { page.scroll_by(css("canvas"), 0.0, 300.0) }
      :resize => page.resize(900, 760)
    }

    wait(200ms)
    page.pointer_down()
    page.pointer_up()
    expect page.count(css(".price")) == 1
    expect page.count(css(".tag:has(.fullness) .price")) == 1

    paint_all(page, "Free")
    page.click("$2")
    page.focus(css("canvas"))
  }
}
