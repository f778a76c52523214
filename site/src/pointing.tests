import test_tabs { BrowserTab, css, wait }
import ./tab { open_town }

with test_tabs

fn press_all(page: BrowserTab, keys: Str) {
  for name in keys.split(' ') { page.press(name) }
}

test "the keys alone can show how full the Market is, and paint just that block" {
  set_time_limit(5m)
  page = open_town()
  page.press_in("Skip an hour", "tab")
  expect page.is_focused(css("canvas"))
  press_all(page, "right right right down down down")
  expect page.texts(css(".tag:has(.fullness) .landmark")) == ["Market"]
  expect page.count(css(".price")) == 0
  page.press("enter")
  expect page.texts(css(".price")) == ["$2"]
  expect page.texts(css(".tag:has(.price) .landmark")) == ["Market"]
}
