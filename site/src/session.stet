// The world that the page is running, and each way that the user can change it.
import shading { Camera2d, Vec2 }
import ./brush { Brush }
import ./report { Report }
import ./rules/clock
import ./rules/meters { LowestPrice, Percent }
import ./rules/plan { Plan }
import ./rules/study { page_seed }
import ./world { World }

const ticks_per_report = 10
const night_rate = 12.0

pub table Pace | rate: F64 {
  paused       | 0.0
  normal       | 1.0
  fast         | 5.0
}

pub var world = World(page_seed)
pub var report = Report.of(@world)

// Someone who has asked their device for less motion gets a still town, until they press Play.
pub var pace: Pace = if Window.matches_media("(prefers-reduced-motion: reduce)") {
  :paused
} else {
  :normal
}

// Hardly anyone is about in the small hours, so those go by quickly.
pub live is_skipping_night = @pace is not :paused and 0.5 <= clock.hour(@report.now) < 6.5

pub fn advance(seconds: F64) {
  @world.advance(seconds, if @is_skipping_night { night_rate } else { @pace.rate })
  if @world.study.now >= @report.now + ticks_per_report { refresh() }
}

pub fn skip_an_hour() {
  @world.skip(clock.ticks_per_hour)
  refresh()
}

pub fn set_pace(chosen: Pace) {
  @pace = chosen
  refresh()
}

pub fn paint(brush: Brush, from: Vec2, to: Vec2, shown: Camera2d) {
  brush.stroke(edit @world.study.yours, from, to, shown)
  refresh()
}

pub fn paint_everywhere(brush: Brush) {
  brush.paint_everywhere(edit @world.study.yours)
  refresh()
}

pub fn set_target(target: Percent) {
  @world.study.yours.meters.target = target
  refresh()
}

pub fn set_lowest_price(lowest: LowestPrice) {
  @world.study.yours.meters.lowest_price = lowest
  refresh()
}

pub fn put_on_the_map(chosen: Plan) {
  chosen.put_on(edit @world.study.yours)
  refresh()
}

pub fn follow_car_near(at: Vec2) {
  @world.follow(@world.car_near(at))
  refresh()
}

pub fn follow_someone_circling() {
  @world.follow(@world.next_circling())
  refresh()
}

pub fn stop_following() {
  @world.follow(none)
  refresh()
}

fn refresh() { @report = Report.of(@world) }
