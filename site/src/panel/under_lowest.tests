import test_tabs { BrowserTab, css, wait }
import ../tab { blocks_costing, keep_as, land, open_town, paint_all, sweep }

with test_tabs

// Returns the notice's first sentence, if it shows.
fn notice(page: BrowserTab) -> List<Text> { page.texts(css(".under-lowest b")) }

const city_hall = 8
const theater = 12
const library = 22
const market = 25

type Hand = mouse | finger | keys

fn use_tool(page: BrowserTab, hand: Hand, block: Int) {
  (column, row) = (block % 7, block / 7)
  (x, y) = (72.0 * F64(column) + 36.0, 72.0 * F64(row) + 36.0)
  match hand {
    :mouse => sweep(page, (x, y), (x, y))
    :finger => {
      land(page, x, y)
      page.finger_up()
    }
    :keys => {
      // The cursor goes to the northwest corner, and then three steps for each block.
      page.focus(css("canvas"))
      for (arrow, count) in [("left", 18), ("up", 12), ("right", 3 * column), ("down", 3 * row)] {
        for _ in 0..count { page.press(arrow) }
      }

      page.press("enter")
    }
  }
}

fn landmark_prices(page: BrowserTab) -> List<Text> {
  page.texts(css(".tag:has(.landmark) .price.automatic"))
}

test "a block that was automatic already is said to be under the lowest price, until it's repainted" {
  set_time_limit(10m)
  page = open_town(has_touch_screen: true)
  for (button, block) in [("$3", market), ("50¢", library), ("Automatic", theater)] {
    page.click(button)
    use_tool(page, :mouse, block)
  }

  page.type("Lowest price", "100")
  hand = each(Hand.mouse, :finger, :keys)
  for block in [city_hall, theater, library, market] { use_tool(page, hand, block) }
  expect landmark_prices(page) == ["$1", "Free", "$1", "$3"]
  expect page.texts(css(".under-lowest")) == [
    "1 block is under the lowest price. To start it afresh, paint it Free and make it automatic again.",
  ]

  for button in ["Price", "50¢"] { page.click(button) }
  use_tool(page, :mouse, theater)
  expect notice(page) == []
  page.click("Automatic")
  use_tool(page, :mouse, theater)
  expect landmark_prices(page) == ["$1", "$1", "$1", "$3"] and notice(page) == []
}

test "a plan lifts no automatic block, and the page counts those under its lowest price" {
  set_time_limit(10m)
  page = open_town()
  paint_all(page, "Automatic")
  keep_as(page, "Auto")
  page.type("Lowest price", "200")
  keep_as(page, "Two dollars")
  page.reload()
  wait(300ms)

  for name in ["Auto", "Two dollars"] { page.click("Put on the map: {name}") }
  expect blocks_costing(page, "Free") == 35
  expect page.texts(css(".under-lowest")) == [
    "35 blocks are under the lowest price. To start them afresh, paint them Free and make them automatic again.",
  ]

  for _ in 0..2 { page.click("Skip an hour") }
  for tool in ["Automatic", "Garden", "Follow", "Price"] {
    page.click(tool)
    expect notice(page) == ["27 blocks are under the lowest price."]
  }

  for name in ["Left alone", "Two dollars"] { page.click("Put on the map: {name}") }
  expect blocks_costing(page, "$2") == 35 and notice(page) == []
}

test "the notice covers no control or price, and doesn't move the map or the tools" {
  set_time_limit(10m)
  page = open_town(has_touch_screen: true)
  paint_all(page, "Automatic")
  for (width, height) in [(320, 568), (390, 844), (768, 1024), (1100, 600), (1200, 760)] {
    page.resize(width, height)
    page.type("Lowest price", "0")
    wait(200ms)
    before = page.bounding_boxes(css("canvas, .toolbar"))
    page.type("Lowest price", "200")
    expect page.bounding_boxes(css("canvas, .toolbar")) == before
    expect not page.overflows_horizontally(css("html"))

    shown = page.bounding_box(css(".under-lowest p"))
    expect shown.y < F64(height)
    expect not page.bounding_boxes(css("button, input, .tag")).any(box => box.overlaps(shown))
    if width < 760 { expect not page.bounding_box(css("canvas")).overlaps(shown) }
  }
}
