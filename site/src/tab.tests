// Helpers for the tests that open the page. Places are in meters from downtown's northwest
// junction.
import test_tabs { BrowserTab, TestColor, css, open_blank_tab, wait }
import ./rules/streets { Block, Heading, Lane, Space }

// ## Opening the page

// The town opens paused, so it matches `World(1)` until a test presses Play. The GPU is drawn in
// software, so it only draws when a test calls `look`.
pub fn open_town(has_touch_screen: Bool = false) -> BrowserTab {
  tab = open_blank_tab()
  tab.add_gpu()
  if has_touch_screen { tab.add_touch_screen() }
  tab.resize(1200, 760)
  tab.set_gpu_drawing(false)
  tab.set_frame_rate(10)
  tab.set_reduced_motion(true)
  tab.visit("/")
  wait(300ms)
  tab
}

// It has a touch screen, every block is automatic, and the $2 brush is in hand.
pub fn open_automatic_town(is_phone: Bool = false) -> BrowserTab {
  tab = open_town(has_touch_screen: true)
  if is_phone { tab.resize(390, 844) }
  paint_all(tab, "Automatic")
  tab.click("Price")
  wait(200ms)
  tab
}

// The labels are on the map again by the time that this returns.
pub fn reopen(tab: BrowserTab) {
  tab.reload()
  wait(300ms)
}

// Returns just what the page saved for a plan before there was a lowest price. `charge` is every
// block's, as JSON.
pub fn saved_long_ago(name: Str, charge: Str) -> Text {
  charges = List.filled(35, Text(charge)).join(",")
  gardens = List.filled(980, Text("false")).join(",")
  plan = `{"charges":[` + charges + `],"gardens":[` + gardens + `],"target":85}`
  `{"name":"` + name + `","plan":` + plan + `}`
}

// ## The picture

pub fn look(tab: BrowserTab) {
  tab.set_gpu_drawing(true)
  wait(200ms)
  tab.set_gpu_drawing(false)
}

// Downtown is 504 by 360 meters, and is centered with at least 24 more on each side.
pub fn pixel_of(tab: BrowserTab, x: F64, y: F64, zoom: F64 = 1.0) -> (F64, F64) {
  canvas = tab.bounding_box(css("canvas"))
  scale = min(canvas.width / 552.0, canvas.height / 408.0) * zoom
  (canvas.width / 2.0 + (x - 252.0) * scale, canvas.height / 2.0 + (y - 180.0) * scale)
}

pub fn color_of(tab: BrowserTab, x: F64, y: F64, zoom: F64 = 1.0) -> TestColor {
  (across, down) = pixel_of(tab, x, y, zoom: zoom)
  tab.color_at(css("canvas"), across, down)
}

pub fn brightness(color: TestColor) -> Int { (Int(color.r) + color.g + color.b) / 3 }

pub fn is_orange(color: TestColor) -> Bool {
  color.r > 170 and color.r > Int(color.b) + 70 and color.g > color.b
}

pub fn is_blue(color: TestColor) -> Bool { color.b > 130 and color.b > Int(color.r) + 50 }

// Returns the place that's `along` a lane, in decimeters, and `aside` meters right of the center
// line.
pub fn place_in(lane: Lane, along: Int, aside: F64) -> (F64, F64) {
  (point, right) = (lane.point(along), lane.heading.right())
  (F64(point.x) / 10.0 + F64(right.dx) * aside, F64(point.y) / 10.0 + F64(right.dy) * aside)
}

pub fn color_in(tab: BrowserTab, lane: Lane, along: Int, aside: F64) -> TestColor {
  (x, y) = place_in(lane, along, aside)
  color_of(tab, x, y)
}

pub fn color_by(tab: BrowserTab, space: Space, aside: F64) -> TestColor {
  color_in(tab, streets.lane_of(space), streets.along_of(space), aside)
}

// Counts the green spaces of a curb. A flower may hide a garden's green.
pub fn count_green(tab: BrowserTab, block: Block, curb: Heading) -> Int {
  colors = List.filled_by(7, slot => color_by(tab, streets.space_at(block, curb, slot), 5.1))
  colors.count(color => color.g > Int(color.r) + 25 and color.g > Int(color.b) + 25)
}

// A parked car is pale, while asphalt is dark, and a thread over it is strong in only some
// channels.
pub fn paleness(color: TestColor) -> Int { min(color.r, min(color.g, color.b)) }

// ## Using the map and the tools

pub fn middle_of(block: Block) -> (F64, F64) {
  (72.0 * F64(block % 7) + 36.0, 72.0 * F64(block / 7) + 36.0)
}

pub fn north_curb_of(block: Block) -> (F64, F64) {
  (x, y) = middle_of(block)
  (x, y - 31.0)
}

pub fn point_to(tab: BrowserTab, x: F64, y: F64) {
  (across, down) = pixel_of(tab, x, y)
  tab.point_at(css("canvas"), across, down)
}

pub fn point_to_block(tab: BrowserTab, block: Block) {
  (x, y) = middle_of(block)
  point_to(tab, x, y)
}

pub fn land(tab: BrowserTab, x: F64, y: F64, finger: Int = 1) {
  (across, down) = pixel_of(tab, x, y)
  tab.finger_down(css("canvas"), across, down, finger: finger)
}

pub fn slide(tab: BrowserTab, x: F64, y: F64, finger: Int = 1) {
  (across, down) = pixel_of(tab, x, y)
  tab.finger_move(css("canvas"), across, down, finger: finger)
}

pub fn sweep(tab: BrowserTab, from: (F64, F64), to: (F64, F64)) {
  point_to(tab, from.0, from.1)
  tab.pointer_down()
  point_to(tab, to.0, to.1)
  tab.pointer_up()
}

pub fn click_map(tab: BrowserTab, at: (F64, F64)) { sweep(tab, at, at) }

// Drags across the block both ways, and so over all four of its curbs.
pub fn sweep_curbs(tab: BrowserTab, block: Block) {
  (x, y) = middle_of(block)
  sweep(tab, (x - 31.0, y), (x + 31.0, y))
  sweep(tab, (x, y - 31.0), (x, y + 31.0))
}

pub type Hand = mouse | finger | keys

pub fn use_tool(tab: BrowserTab, block: Block, hand: Hand = :mouse) {
  (x, y) = middle_of(block)
  match hand {
    :mouse => click_map(tab, (x, y))
    :finger => {
      land(tab, x, y)
      tab.finger_up()
    }
    :keys => {
      // The cursor goes to the northwest corner, and then three steps for each block.
      (column, row) = (block % 7, block / 7)
      tab.focus(css("canvas"))
      for (arrow, count) in [("left", 18), ("up", 12), ("right", 3 * column), ("down", 3 * row)] {
        for _ in 0..count { tab.press(arrow) }
      }

      tab.press("enter")
    }
  }
}

// `brush` is the label of a tool, or of a setting of the one that's in hand, such as a price.
pub fn paint_all(tab: BrowserTab, brush: Str) {
  tab.click(brush)
  tab.click("Paint all")
}

pub fn keep_as(tab: BrowserTab, name: Str) {
  tab.type("Plan's name", name)
  tab.press("enter")
}

// ## Reading the page

pub fn plan_names(tab: BrowserTab) -> List<Text> { tab.texts(css(".plans .name")) }

// A block that's free and not automatic has no tag, and isn't counted.
pub fn blocks_costing(tab: BrowserTab, price: Str) -> Int {
  tab.texts(css(".price")).count(shown => shown == price)
}

pub data PastHour { found_space: Text, gave_up: Text, priced_out: Text, walk: Text, takings: Text }

pub fn past_hour(tab: BrowserTab) -> PastHour {
  [found_space, gave_up, priced_out, walk, takings] =
    tab.texts(css(".figure")) else panic("the past hour has five figures")
  PastHour { found_space, gave_up, priced_out, walk, takings }
}

// Returns how many found a space, gave up and were priced out.
pub fn PastHour.endings(self) -> List<Text> { [@found_space, @gave_up, @priced_out] }

pub data Cars { circling: Text, visiting: Text, through: Text, parked: Text }

pub fn cars_now(tab: BrowserTab) -> Cars {
  [circling, visiting, through, parked] =
    tab.texts(css(".key b")) else panic("the panel counts four kinds of car")
  Cars { circling, visiting, through, parked }
}
