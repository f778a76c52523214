import test_tabs { BrowserTab, css }
import ../tab { click_map, open_town }

with test_tabs

fn status(page: BrowserTab) -> Text { page.texts(css(".status-line")).join("") }

test "each press of Find someone circling moves on to another driver" {
  set_time_limit(5m)
  page = open_town()
  page.click("Follow")
  for (name, blocks) in [("Luis", 13), ("Ada", 18), ("Hana", 9)] {
    page.click("Find someone circling")
    expect page.texts(css(".driver h2")) == [name]
    expect status(page).starts_with("Circling, after {blocks} blocks.")
  }
}

test "a driver's card follows them to a space, and out of town" {
  set_time_limit(10m)
  page = open_town()
  for button in ["Follow", "Find someone circling"] { page.click(button) }
  for (hours, expected) in [
    (1, "Parked 144 m from the door until 2:18 pm, and paid nothing."),
    (2, "Done, and going home."),
    (1, "Gone."),
  ] {
    for _ in 0..hours { page.click("Skip an hour") }
    expect page.texts(css(".driver h2")) == ["Luis"] and status(page) == expected
  }
}

test "a through driver has a card too, and a click where there's no car takes it away" {
  set_time_limit(5m)
  page = open_town()
  page.click("Follow")
  click_map(page, (72.0, 0.0))
  expect page.texts(css(".driver :is(h2, p)"))
    == ["Carmen", "Has no errand downtown.", "Passing through."]
  page.click("Skip an hour")
  expect page.texts(css(".driver :is(h2, p)")) == ["Carmen", "Has no errand downtown.", "Gone."]
  click_map(page, (252.0, 180.0))
  expect page.count(css(".driver")) == 0
}
