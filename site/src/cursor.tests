import test_tabs { BrowserTab, css }
import ./tab { brightness, click_map, color_of, look, open_town, point_to }

with test_tabs

// This is the last of the panel's controls.
const before_the_map = "Put on the map: Left alone"

fn press_all(page: BrowserTab, keys: Str) {
  for name in keys.split(' ') { page.press(name) }
}

test "the keys alone can show how full the Market is, and paint just that block" {
  set_time_limit(5m)
  page = open_town()
  page.press_in(before_the_map, "tab")
  expect page.is_focused(css("canvas"))
  press_all(page, "right right right down down down")
  expect page.texts(css(".tag:has(.fullness) .landmark")) == ["Market"]
  expect page.count(css(".price")) == 0
  page.press("enter")
  expect page.texts(css(".price")) == ["$2"]
  expect page.texts(css(".tag:has(.price) .landmark")) == ["Market"]
}

// Returns the labels on the map, and the followed driver's card.
fn readings(page: BrowserTab) -> List<Text> {
  page.texts(css(".tag")) + page.texts(css(".automatic")) + page.texts(css(".driver"))
}

test "every tool does the same from the keyboard as from the mouse" {
  set_time_limit(10m)
  (by_mouse, by_keys) = (open_town(), open_town())

  // Both point at the north curb of the block south of the Market.
  point_to(by_mouse, 324.0, 294.0)
  by_keys.press_in(before_the_map, "tab")
  press_all(by_keys, "right right right down down down down down shift+up shift+up")
  for k, tool in tools.Tool.all {
    before = readings(by_keys)
    by_mouse.click(tool.label)
    click_map(by_mouse, (324.0, 294.0))
    press_all(by_keys, "{k + 1} space")
    expect readings(by_keys) == readings(by_mouse)
    expect readings(by_keys) != before
  }
}

test "the cursor stays downtown and in sight, and paints nothing while it's hidden" {
  set_time_limit(5m)
  page = open_town()
  page.focus(css("canvas"))
  press_all(page, "enter + + + + + +")
  expect page.count(css(".price")) == 0
  for _ in 0..12 { press_all(page, "left up") }

  // It's still in the corner after a trip to the prices.
  page.press_in("$5", "enter")
  expect page.count(css(".fullness")) == 0
  page.press_in(before_the_map, "tab")
  page.press("enter")
  expect page.count(css(".price")) == 1 and page.texts(css(".tag"))[0].starts_with("$5")

  page.press("0")
  look(page)
  expect brightness(color_of(page, 16.0, 12.0)) > 220
}
