import csv
import test_tabs { BrowserTab, becomes_true, css, wait }
import ./rules/helpers { market }
import ./tab {
  blocks_costing, cars_now, click_map, keep_as, north_curb_of, open_town, paint_all, past_hour,
  plan_names, reopen, saved_long_ago, use_tool,
}

with test_tabs

fn compare(page: BrowserTab) {
  page.click("Compare plans")
  expect becomes_true(5s, () => page.is_visible("The table is finished."))
}

fn names(page: BrowserTab) -> List<Text> { page.texts(css(".figures thead th"))[1..].list() }

// The first plan's column is 1.
fn column(page: BrowserTab, number: Int) -> Text {
  page.texts(css(".line td:nth-of-type({number})")).join(" | ")
}

const auto =
  "12% | 2,542 | 23 | 359 | 12 | 51 m | $4,589 | 0 | 77% | 89% | 99% | 80% | 79% | 97% | 74% | 93%"

// This is README.md's example.
test "three plans are compared over the same day, and are the same after a reload" {
  set_time_limit(15m)
  page = open_town()
  paint_all(page, "Automatic")
  keep_as(page, "Auto")
  page.click("Price")
  paint_all(page, "$2")
  keep_as(page, "Flat")
  for priced_blocks in [35, 0] {
    expect page.count(css(".price")) == priced_blocks
    compare(page)
    expect names(page) == ["Left alone", "Auto", "Flat"]
    expect page.texts(css(".line")) == [
      "Circling 23% 12% 2%",
      "Found a space 2,831 2,542 1,787",
      "Gave up looking 92 23 0",
      "Priced out 0 359 1,137",
      "Still looking 13 12 12",
      "Average walk 51 m 51 m 65 m",
      "Meters took $0 $4,589 $8,603",
      "Gardens 0 0 0",
      "Under $2 96% 77% 0%",
      "$2 to under $5 96% 89% 100%",
      "$5 or more 97% 99% 100%",
      "City Hall 95% 80% 62%",
      "Market 94% 79% 61%",
      "Library 100% 97% 57%",
      "Theater 90% 74% 58%",
      "Elsewhere 99% 93% 62%",
    ]

    expect page.has_text(css("dialog"), "It's one made-up day, so a point either way may be luck.")
    reopen(page)
  }
}

test "a lowest price that no block uses makes a different plan, and changes no figure or price" {
  set_time_limit(15m)
  page = open_town()
  page.click("Automatic")
  page.type("Lowest price", "200")
  compare(page)
  expect names(page) == ["Left alone", "On the map"] and column(page, 2) == column(page, 1)

  for button in ["Back to the town", "Price", "50¢"] { page.click(button) }
  use_tool(page, market)
  page.click("Skip an hour")
  expect page.texts(css(".price")) == ["50¢"]
  expect page.texts(css(".tag:has(.price) .landmark")) == ["Market"]
  expect past_hour(page).found_space == "208" and past_hour(page).takings == "$14"
}

test "a plan's lowest price is kept, compared and put on the map" {
  set_time_limit(15m)
  page = open_town()
  for brush in ["50¢", "Automatic"] { paint_all(page, brush) }
  page.type("Lowest price", "50")
  keep_as(page, "Fifty")
  for on_the_map in ["50", "0"] {
    page.click("Automatic")
    expect page.value("Lowest price") == on_the_map
    compare(page)
    expect names(page) == ["Left alone", "Fifty"]
    expect column(page, 2)
      == "8% | 2,559 | 10 | 355 | 12 | 55 m | $6,523 | 0 | 77% | 90% | 99% | 79% | 80% | 97% | 78% | 93%"
    reopen(page)
  }

  expect page.name_of(css("li:last-child .picture"))
    == "0 priced blocks, 35 automatic, 0 gardens, target 85%, lowest price 50¢"
  for button in ["Automatic", "Put on the map: Fifty"] { page.click(button) }
  expect page.value("Lowest price") == "50"
  expect page.texts(css(".price.automatic")) == List.filled(35, Text("50¢"))
  for _ in 0..2 { page.click("Skip an hour") }
  expect blocks_costing(page, "50¢") == 24 and page.texts(css(".price"))[market] == "$3.50"
  expect cars_now(page).parked == "445"

  page.click("Put on the map: Left alone")
  expect page.count(css("dialog")) == 0 and page.value("Lowest price") == "0"
}

test "the map's column is tried with the map's own target and lowest price" {
  set_time_limit(15m)
  page = open_town()
  page.click("Automatic")
  page.type("Target", "95")
  page.type("Lowest price", "100")
  page.click("Paint all")
  compare(page)
  expect names(page) == ["Left alone", "On the map"]
  expect column(page, 2)
    == "6% | 2,395 | 5 | 527 | 9 | 59 m | $7,264 | 0 | 56% | 97% | 99% | 80% | 78% | 81% | 78% | 84%"
}

test "a plan that was kept before there was a lowest price is still there, and has it at Free" {
  set_time_limit(15m)
  page = open_town()
  page.store(:local, "plans", "[" + saved_long_ago("Auto", `"automatic"`) + "]")
  reopen(page)
  expect plan_names(page) == ["Left alone", "Auto"] and page.count(css(".plans .alert")) == 0
  page.click("Put on the map: Auto")
  expect page.texts(css(".price.automatic")) == List.filled(35, Text("Free"))
  page.click("Automatic")
  expect page.value("Lowest price") == "0"
  compare(page)
  expect names(page) == ["Left alone", "Auto"] and column(page, 2) == auto
}

test "comparing leaves the running town alone, and the hour doesn't change a plan's figures" {
  set_time_limit(15m)
  page = open_town()
  paint_all(page, "Automatic")
  page.click("Skip an hour")
  keep_as(page, "Auto")
  compare(page)
  page.click("Back to the town")
  page.click("Skip an hour")
  expect past_hour(page).endings() == ["205", "3", "30"] and past_hour(page).takings == "$397"

  compare(page)
  expect names(page) == ["Left alone", "Auto"] and column(page, 2) == auto
  page.click("Back to the town")
  page.type("Target", "70")
  compare(page)
  expect names(page) == ["Left alone", "Auto", "On the map"] and column(page, 2) == auto
  expect column(page, 3).starts_with("10% | 2,416 | 12 | 496 |")
}

test "the map's column follows its gardens, and is blank until the new ones have been tried" {
  set_time_limit(15m)
  page = open_town()
  page.click("Garden")
  click_map(page, north_curb_of(market))
  compare(page)
  expect column(page, 2).contains("% | 2,822 | 102 |") and column(page, 2).contains("$0 | 7 |")

  page.click("Back to the town")
  page.click("Paint all")
  page.click("Compare plans")
  expect page.is_visible("Trying 1 plan…")
  expect page.texts(css(".line td:last-child")) == List.filled(16, Text("…"))
  expect becomes_true(5s, () => page.is_visible("The table is finished."))
  expect column(page, 2)
    .ends_with("% | 0 | 2,562 | 0 | 374 | – | $0 | 980 | 0% | 0% | 0% | 0% | 0% | 0% | 0% | 0%")
}

test "a plan that another tab replaces while it's being tried gets the new one's figures" {
  set_time_limit(15m)
  (page, other) = (open_town(), open_town())
  paint_all(other, "$2")
  keep_as(other, "Ours")
  paint_all(other, "Automatic")
  keep_as(other, "Ours")
  page.click("Compare plans")
  expect page.is_visible("Trying 2 plans…")
  other.click("Replace")
  expect becomes_true(5s, () => page.is_visible("The table is finished."))
  expect names(page) == ["Left alone", "Ours"] and column(page, 2) == auto
}

test "on a phone, each of eight columns can be brought beside the rows' labels" {
  set_time_limit(15m)
  page = open_town(has_touch_screen: true)
  for name in ["A", "W".repeat(24), "Shops first, then the rest", "D", "E", "F"] {
    keep_as(page, name.first_bytes(24))
  }

  paint_all(page, "$8")
  for width in [320, 375, 390, 412] {
    page.resize(width, 640)
    expect not page.overflows_horizontally(css("html"))
    for box in page.bounding_boxes(css(".plans button")) { expect box.x + box.width <= F64(width) }

    compare(page)
    frame = page.bounding_box(css(".figures"))
    expect names(page).size == 8 and frame.x >= 0.0 and frame.x + frame.width <= F64(width)
    for number in 1..=8 {
      (label, cell) = (css(".line:last-child th"), css(".line:last-child td:nth-of-type({number})"))
      edge = frame.x + page.bounding_box(label).width
      page.scroll_by(css(".figures"), page.bounding_box(cell).x - edge, 900.0)
      shown = page.bounding_box(cell)
      expect (page.bounding_box(label).x - frame.x).abs() <= 1.0
      expect shown.x >= edge - 1.0 and shown.x + shown.width <= frame.x + frame.width + 1.0
      expect shown.y + shown.height <= min(frame.y + frame.height + 1.0, 640.0)
      expect (page.bounding_boxes(css(".figures thead th"))[number].y - frame.y).abs() <= 1.0
    }

    page.click("Back to the town")
  }
}

test "the finished table is downloaded as a spreadsheet, with its names just as they were typed" {
  set_time_limit(15m)
  page = open_town()
  paint_all(page, "$2")
  keep_as(page, `Ann's "A", café`)
  page.click("Compare plans")
  expect page.is_disabled("Download")
  expect becomes_true(5s, () => page.is_enabled("Download"))
  page.click("Download")

  [file] = page.downloads() else panic("there's one download")
  expect file.name == "plans.csv" and file.body.starts_with("\u{feff}")
  cells = csv.rows(file.text(), ',')
  expect cells[0] == ["Plan", "Left alone", `Ann's "A", café`]

  // The file has every row that the table shows, of whatever kind, and each is as wide as the
  // first.
  expect cells.map(row => Text(row.join(" ").trim())) == page.texts(css(".figures tr"))
  expect cells.all(row => row.size == 3)
  expect cells[1..].map(row => row[2]).filter(figure => figure != "").join(" | ")
    == "2% | 1,787 | 0 | 1,137 | 12 | 65 m | $8,603 | 0 | 0% | 100% | 100% | 62% | 61% | 57% | 58% | 62%"
}

test "the keys alone keep a plan, read across its table, download it and delete the plan" {
  set_time_limit(15m)
  page = open_town()
  page.resize(320, 640)
  page.press_in("Skip an hour", "tab")
  for name in ["tab", "s", "p", "1", "enter", "shift+tab", "enter"] { page.press(name) }
  expect becomes_true(5s, () => page.is_enabled("Download"))
  expect names(page) == ["Left alone", "sp1"]

  before = page.bounding_box(css(".line:first-child td:last-child"))
  for name in ["tab", "right"] { page.press(name) }
  expect page.is_focused(css(".figures"))
  expect becomes_true(
    2s,
    () => page.bounding_box(css(".line:first-child td:last-child")).x < before.x,
  )
  for name in ["s", "tab", "enter", "escape"] { page.press(name) }
  expect page.downloads().size == 1 and page.is_focused("Compare plans")
  expect page.texts(css(".timekeeper strong")) == ["11:30 am"]

  for _ in 0..5 { page.press("tab") }
  for name in ["enter", "tab", "enter"] { page.press(name) }
  expect plan_names(page) == ["Left alone"] and page.is_focused(css(".plans ul"))
}
