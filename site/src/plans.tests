import test_tabs { BrowserTab, css, open_blank_tab, role, wait }
import ./rules/helpers { city_hall, library, market }
import ./tab {
  blocks_costing, cars_now, click_map, keep_as, north_curb_of, open_town, paint_all, past_hour,
  plan_names, point_to_block, reopen, saved_long_ago, sweep, sweep_curbs, use_tool,
}

with test_tabs

fn is_asking(page: BrowserTab) -> Bool { page.count(css("dialog.confirm")) == 1 }

fn alerts(page: BrowserTab) -> List<Text> { page.texts(css(".plans [role=alert]")) }

test "six plans are kept in order, replaced and deleted after asking, and outlast a reload" {
  set_time_limit(10m)
  page = open_town()
  expect plan_names(page) == ["Left alone"] and page.count(css(".delete")) == 0
  keep_as(page, " Shops first 123 ")
  expect plan_names(page) == ["Left alone", "Shops first 123"]
  expect page.texts(css(".timekeeper strong")) == ["11:30 am"]
  expect ["Pause", "Price"].all(button => page.attribute(button, "aria-pressed") == "true")

  for name in ["E", "D", "C", "B", "A", "Seventh"] { keep_as(page, name) }
  expect alerts(page) == ["You can keep 6 plans. Delete one, or use its name to replace it."]

  paint_all(page, "$2")
  keep_as(page, "SHOPS FIRST 123")
  expect page.is_visible("Replace “Shops first 123”?")
  page.click("Cancel")
  expect plan_names(page)[1] == "Shops first 123" and page.count(css("li[aria-current=true]")) == 0
  page.click("Keep this plan")
  page.click("Replace")
  expect page.texts(css("li[aria-current=true] .name")) == ["SHOPS FIRST 123"]

  for answer in ["Cancel", "Delete"] {
    expect plan_names(page).size == 7
    page.click("Delete E")
    page.click(answer)
  }

  page.reload()
  expect plan_names(page) == ["Left alone", "SHOPS FIRST 123", "D", "C", "B", "A"]
  expect page.count(css(".price")) == 0

  for (name, reason) in [
    ("  ", "Give the plan a name."),
    ("abcdefghijklmnopqrstuvwxy", "A name can have at most 24 characters."),
    ("left alone", "The page uses “Left alone” and “On the map” itself. Choose another name."),
  ] {
    keep_as(page, name)
    expect alerts(page) == [reason] and plan_names(page).size == 6
  }

  page.click("Put on the map: SHOPS FIRST 123")
  wait(300ms)
  expect page.texts(css(".price")) == List.filled(35, Text("$2"))
}

test "putting a plan on the map asks only if the map's isn't listed, and the town goes on" {
  set_time_limit(10m)
  page = open_town()
  paint_all(page, "Automatic")
  keep_as(page, "Auto")
  for _ in 0..2 { page.click("Skip an hour") }
  page.type("Target", "60")
  for button in ["Price", "$8"] { page.click(button) }
  use_tool(page, city_hall)
  page.click("Garden")
  sweep_curbs(page, library)
  page.click("Automatic")

  page.press_in("Put on the map: Auto", "enter")
  expect is_asking(page)
  page.press("escape")
  point_to_block(page, library)
  expect page.texts(css(".price:not(.automatic)")) == ["$8"]
  expect page.is_visible("All gardens") and page.is_visible("60% full")

  figures = page.texts(css(".key b, .figure, .otherwise"))
  page.click("Put on the map: Auto")
  page.click("Put it there")
  point_to_block(page, library)
  prices = page.texts(css(".price.automatic"))
  expect (prices.size, prices[city_hall], prices[market]) == (35, "Free", "$3")
  expect not page.is_visible("All gardens") and page.value("Target") == "85"
  expect page.texts(css(".timekeeper strong")) == ["1:30 pm"]
  expect page.texts(css(".key b, .figure, .otherwise")) == figures
    and cars_now(page).parked == "444"

  page.click("Put on the map: Left alone")
  expect not is_asking(page) and page.count(css(".price")) == 0
}

test "a plan of gardens comes back with every parked car still there, and none parks after" {
  set_time_limit(10m)
  page = open_town()
  paint_all(page, "Garden")
  keep_as(page, "Green")
  for name in ["Left alone", "Green"] {
    page.click("Put on the map: {name}")
    expect page.texts(css("li[aria-current=true] .name")) == [name]
  }

  expect cars_now(page).parked == "366"
  page.click("Skip an hour")
  expect past_hour(page).found_space == "0"
}

test "if plans can't be saved, the page says so, and they can still be used" {
  set_time_limit(5m)
  page = open_town()
  page.set_storage_full(true)
  paint_all(page, "$2")
  keep_as(page, "Flat")
  expect page.has_text(role(:alert), "couldn't save your plans")
  for name in ["Left alone", "Flat"] { page.click("Put on the map: {name}") }
  expect page.count(css(".price")) == 35

  page.set_storage_full(false)
  keep_as(page, "Again")
  page.reload()
  expect alerts(page) == [] and plan_names(page) == ["Left alone", "Flat", "Again"]
}

test "if the saved plans can't be read, the page says so, and new ones can be kept" {
  set_time_limit(5m)
  page = open_town()
  keep_as(page, "Mine")
  sound = page.stored(:local, "plans") else panic("a plan was kept")
  for damaged in [
    "not JSON",
    sound.replace("Mine", "On the map"),
    sound.replace("[false,", "["),
    sound.replace("85", "850"),
    sound.replace(`"lowest_price":0`, `"lowest_price":225`),
  ] {
    page.store(:local, "plans", damaged)
    page.reload()
    expect page.has_text(role(:alert), "couldn't be read") and plan_names(page) == ["Left alone"]
  }

  keep_as(page, "New")
  expect alerts(page) == [] and plan_names(page) == ["Left alone", "New"]
}

test "a plan that another tab keeps while this one is asking isn't lost, or replaced unasked" {
  set_time_limit(5m)
  (one, other) = (open_town(), open_town())
  keep_as(one, "First")
  one.click("Delete First")
  keep_as(other, "Second")
  one.click("Delete")
  expect plan_names(other) == ["Left alone", "Second"]

  // This tab has been asleep, and hasn't heard of the third.
  two = one.stored(:local, "plans") else panic("a plan was kept")
  one.store(:local, "plans", two.replace("Second", "Third"), is_heard: false)
  keep_as(one, "third")
  expect one.is_visible("Replace “Third”?")
}

test "a plan's picture has its own prices and gardens, whatever is painted afterward" {
  set_time_limit(5m)
  page = open_town()
  page.click("$8")
  use_tool(page, city_hall)
  page.click("Automatic")
  sweep(page, (36.0, 36.0), (108.0, 36.0))
  page.click("Garden")
  click_map(page, north_curb_of(market))
  keep_as(page, "Mixed")
  paint_all(page, "Garden")

  mixed = "li:last-child .picture"
  expect page.name_of(css(mixed)) == "1 priced block, 2 automatic, 7 gardens, target 85%"
  expect page.count(css("{mixed} .automatic")) == 2 and page.count(css(".picture .free")) == 67

  // City Hall is violet, and the line of gardens runs along the north side of the Market.
  hall = css("{mixed} rect:not(.free, .automatic)")
  expect ["x", "y", "fill"].map(name => page.attribute(hall, name) else "")
    == ["87", "87", "#9b45ffff"]
  line = page.attribute(css("{mixed} path"), "d") else ""
  expect line.starts_with("M301 225l7 0") and line.ends_with("M341 225l7 0")
}

test "extra spaces inside a name don't make it a different one" {
  set_time_limit(5m)
  page = open_town()
  for name in ["Left  alone", "On the\u{a0}map"] {
    keep_as(page, name)
    expect plan_names(page) == ["Left alone"]
    expect alerts(page)
      == ["The page uses “Left alone” and “On the map” itself. Choose another name."]
  }

  for name in ["A  b", "a b"] { keep_as(page, name) }
  expect page.is_visible("Replace “A b”?")
}

test "plans that were kept under twin names are all still there, and each is its own" {
  set_time_limit(5m)
  page = open_town()
  for price in ["$1", "$2", "$3"] {
    paint_all(page, price)
    keep_as(page, price)
  }

  // This is just what the page used to save.
  kept = page.stored(:local, "plans") else panic("plans were kept")
  page.store(
    :local,
    "plans",
    kept.replace("$1", "Left  alone").replace("$2", "A  b").replace("$3", "a b"),
  )

  reopen(page)
  expect alerts(page) == []
    and plan_names(page) == ["Left alone", "Left alone (2)", "A b (2)", "a b"]
  for (name, price) in [("Left alone (2)", "$1"), ("A b (2)", "$2"), ("a b", "$3")] {
    page.click("Put on the map: {name}")
    expect blocks_costing(page, price) == 35
  }

  for button in ["Delete a b", "Delete"] { page.click(button) }
  page.reload()
  expect alerts(page) == [] and plan_names(page) == ["Left alone", "Left alone (2)", "A b (2)"]
}

test "a list that has twin names and no lowest prices opens with no warning" {
  set_time_limit(5m)
  page = open_town()
  old_plans = [
    saved_long_ago("Left  alone", `{"painted":100}`),
    saved_long_ago("A  b", `{"painted":200}`),
    saved_long_ago("a b", `{"painted":300}`),
  ]
  page.store(:local, "plans", "[{old_plans.join(",")}]")
  reopen(page)
  expect plan_names(page) == ["Left alone", "Left alone (2)", "A b (2)", "a b"]
  expect alerts(page) == []
  page.click("Put on the map: A b (2)")
  expect blocks_costing(page, "$2") == 35
}
