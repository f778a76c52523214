import test_tabs { BrowserTab, css, wait }
import ./tab { Hand, keep_as, open_town, paint_all, point_to }

with test_tabs

// Places are pixels from the window's top left corner.
fn spot_on(page: BrowserTab, target: Str) -> (F64, F64) {
  box = page.bounding_box(target)
  (box.x + box.width / 2.0, box.y + box.height / 2.0)
}

// The keys can't click on a spot.
type Pointer = Hand where it is not :keys

fn click_at(page: BrowserTab, hand: Pointer, at: (F64, F64)) {
  front = if page.count(css("dialog")) > 0 { css("dialog") } else { css("main") }
  box = page.bounding_box(front)
  (x, y) = (at.0 - box.x, at.1 - box.y)
  if hand is :mouse {
    page.point_at(front, x, y)
    page.pointer_down()
    page.pointer_up()
  } else {
    page.finger_down(front, x, y)
    page.finger_up()
  }
}

// Paints $2 everywhere, and opens the dialog that asks before making it all free again.
fn ask_to_put_back(page: BrowserTab) {
  for button in ["Paint all", "Put on the map: Left alone"] { page.click(button) }
}

test "a double click on Put it there leaves exactly that plan on the map" {
  set_time_limit(5m)
  page = open_town()
  ask_to_put_back(page)
  spot = spot_on(page, "Put it there")
  click_at(page, :mouse, spot)
  wait(150ms)
  click_at(page, :mouse, spot)
  expect page.count(css(".price")) == 0
}

// The page's words and controls, which has every price and says whether the map's plan is listed.
fn state_of(page: BrowserTab) -> List<Text> {
  page.hover(css("h1"))
  [page.screen()] + page.texts(css(".automatic")) + page.texts(css("[aria-current=true] .name"))
}

// Returns the page after each way of closing a dialog by a button.
fn close_each_dialog(hand: Pointer, clicks: Int) -> List<List<Text>> {
  page = open_town(has_touch_screen: hand is :finger)
  page.store(:local, "plans", none)
  keep_as(page, "Mine")
  [
    ("How it works", "Back to the town"),
    ("Compare plans", "Back to the town"),
    ("Put on the map: Mine", "Cancel"),
    ("Put on the map: Mine", "Put it there"),
    ("Keep this plan", "Replace"),
    ("Delete Mine", "Delete"),
  ].map(((opener, closer)) => {
    paint_all(page, "Automatic")
    page.click("Price")
    page.type("Plan's name", "Mine")
    page.click(opener)
    spot = spot_on(page, closer)
    for _ in 0..clicks {
      click_at(page, hand, spot)
      wait(150ms)
    }

    wait(500ms)
    state_of(page)
  })
}

test "a double click or tap on any dialog's button does only what a single one does" {
  set_time_limit(15m)
  hand = each(Hand.mouse, :finger)
  expect close_each_dialog(hand, 2) == close_each_dialog(hand, 1)
}

// A click outside the help closes it, and in so tall a window that can be over any kind of control.
test "the click after one that closes a dialog does nothing to the control behind it" {
  set_time_limit(10m)
  hand = each(Hand.mouse, :finger)
  page = open_town(has_touch_screen: hand is :finger)
  page.resize(1200, 1700)
  page.click("Automatic")
  wait(200ms)
  before = state_of(page)
  for control in ["Paint all", "Lowest price", "Garden", "Zoom in", "Skip an hour", "Plan's name"] {
    spot = spot_on(page, control)
    page.press_in("How it works", "enter")
    click_at(page, hand, spot)
    expect (control, page.count(css("dialog"))) == (control, 0)
    click_at(page, hand, spot)
    expect state_of(page) == before and page.is_focused("How it works")
    wait(600ms)
  }
}

test "only a click within half a second and 20 pixels of the closing one is ignored" {
  set_time_limit(10m)
  hand = each(Hand.mouse, :finger)
  page = open_town(has_touch_screen: hand is :finger)
  for (time, east, south, painted) in [
    (499ms, 11.0, 15.0, 0),
    (501ms, 0.0, 0.0, 1),
    (0ms, 15.0, 15.0, 1),
    (0ms, -300.0, -250.0, 1),
  ] {
    ask_to_put_back(page)
    spot = spot_on(page, "Put it there")
    click_at(page, hand, spot)
    wait(time)
    click_at(page, hand, (spot.0 + east, spot.1 + south))
    expect page.count(css(".price")) == painted
  }
}

test "an ignored press drags no paint however long it's held, and the keys still work" {
  set_time_limit(5m)
  page = open_town()
  ask_to_put_back(page)
  click_at(page, :mouse, spot_on(page, "Put it there"))
  page.pointer_down()
  wait(1s)
  point_to(page, 36.0, 36.0)
  page.pointer_up()
  expect page.count(css(".price")) == 0
  page.press_in("Paint all", "enter")
  expect page.count(css(".price")) == 35
}
