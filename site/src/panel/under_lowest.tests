import test_tabs { BrowserTab, css, wait }
import ../rules/helpers { city_hall, library, market, theater }
import ../tab { Hand, blocks_costing, keep_as, open_town, paint_all, reopen, use_tool }

with test_tabs

// Returns the notice's first sentence, if it shows.
fn notice(page: BrowserTab) -> List<Text> { page.texts(css(".under-lowest b")) }

fn landmark_prices(page: BrowserTab) -> List<Text> {
  page.texts(css(".tag:has(.landmark) .price.automatic"))
}

test "a block that was automatic already is said to be under the lowest price, until it's repainted" {
  set_time_limit(10m)
  page = open_town(has_touch_screen: true)
  for (button, block) in [("$3", market), ("50¢", library), ("Automatic", theater)] {
    page.click(button)
    use_tool(page, block)
  }

  page.type("Lowest price", "100")
  hand = each(Hand.mouse, :finger, :keys)
  for block in [city_hall, theater, library, market] { use_tool(page, block, hand: hand) }
  expect landmark_prices(page) == ["$1", "Free", "$1", "$3"]
  expect page.texts(css(".under-lowest")) == [
    "1 block is under the lowest price. To start it afresh, paint it Free and make it automatic again.",
  ]

  for button in ["Price", "50¢"] { page.click(button) }
  use_tool(page, theater)
  expect notice(page) == []
  page.click("Automatic")
  use_tool(page, theater)
  expect landmark_prices(page) == ["$1", "$1", "$1", "$3"] and notice(page) == []
}

test "a plan lifts no automatic block, and the page counts those under its lowest price" {
  set_time_limit(10m)
  page = open_town()
  paint_all(page, "Automatic")
  keep_as(page, "Auto")
  page.type("Lowest price", "200")
  keep_as(page, "Two dollars")
  reopen(page)

  for name in ["Auto", "Two dollars"] { page.click("Put on the map: {name}") }
  expect blocks_costing(page, "Free") == 35
  expect page.texts(css(".under-lowest")) == [
    "35 blocks are under the lowest price. To start them afresh, paint them Free and make them automatic again.",
  ]

  for _ in 0..2 { page.click("Skip an hour") }
  for tool in ["Automatic", "Garden", "Follow", "Price"] {
    page.click(tool)
    expect notice(page) == ["27 blocks are under the lowest price."]
  }

  for name in ["Left alone", "Two dollars"] { page.click("Put on the map: {name}") }
  expect blocks_costing(page, "$2") == 35 and notice(page) == []
}

test "the notice covers no control or price, and doesn't move the map or the tools" {
  set_time_limit(10m)
  page = open_town(has_touch_screen: true)
  paint_all(page, "Automatic")
  for (width, height) in [(320, 568), (390, 844), (768, 1024), (1100, 600), (1200, 760)] {
    page.resize(width, height)
    page.type("Lowest price", "0")
    wait(200ms)
    before = page.bounding_boxes(css("canvas, .toolbar"))
    page.type("Lowest price", "200")
    expect page.bounding_boxes(css("canvas, .toolbar")) == before
    expect not page.overflows_horizontally(css("html"))

    shown = page.bounding_box(css(".under-lowest p"))
    expect shown.y < F64(height)
    expect not page.bounding_boxes(css("button, input, .tag")).any(box => box.overlaps(shown))
    if width < 760 { expect not page.bounding_box(css("canvas")).overlaps(shown) }
  }
}
