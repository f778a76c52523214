import test_tabs { BrowserTab, css, wait }
import ./tab { open_town }

with test_tabs

// Places are pixels from the window's top left corner.
fn middle_of(page: BrowserTab, target: Str) -> (F64, F64) {
  box = page.bounding_box(target)
  (box.x + box.width / 2.0, box.y + box.height / 2.0)
}

type Hand = mouse | finger

fn click_at(page: BrowserTab, hand: Hand, at: (F64, F64)) {
  front = if page.count(css("dialog")) > 0 { css("dialog") } else { css("main") }
  box = page.bounding_box(front)
  (x, y) = (at.0 - box.x, at.1 - box.y)
  if hand is :mouse {
    page.point_at(front, x, y)
    page.pointer_down()
    page.pointer_up()
  } else {
    page.finger_down(front, x, y)
    page.finger_up()
  }
}

test "a double click on Put it there leaves exactly that plan on the map" {
  set_time_limit(5m)
  page = open_town()
  for button in ["Paint all", "Put on the map: Left alone"] { page.click(button) }
  spot = middle_of(page, "Put it there")
  click_at(page, :mouse, spot)
  wait(150ms)
  click_at(page, :mouse, spot)
  expect page.count(css(".price")) == 0
}
