// The world that the page is running, and each way that the user can change it.
import shading { Vec2 }
import ./brush { Brush }
import ./report { Report }
import ./rules/meters { Percent }
import ./world { World }

const ticks_per_report = 10

pub table Pace | rate: F64 {
  paused       | 0.0
  normal       | 1.0
  fast         | 5.0
}

pub var world = World(1)
pub var report = Report.of(@world.study)

// Someone who has asked their device for less motion gets a still town, until they press Play.
pub var pace: Pace = if Window.matches_media("(prefers-reduced-motion: reduce)") {
  :paused
} else {
  :normal
}

pub fn advance(seconds: F64) {
  @world.advance(seconds, @pace.rate)
  if @world.study.now >= @report.now + ticks_per_report { refresh() }
}

pub fn set_pace(chosen: Pace) {
  @pace = chosen
  refresh()
}

pub fn paint(brush: Brush, from: Vec2, to: Vec2) {
  brush.stroke(edit @world.study.yours, from, to)
  refresh()
}

pub fn paint_everywhere(brush: Brush) {
  brush.paint_everywhere(edit @world.study.yours)
  refresh()
}

pub fn set_target(target: Percent) {
  @world.study.yours.meters.target = target
  refresh()
}

fn refresh() { @report = Report.of(@world.study) }
