// The world that the page is running, and how fast it runs.
import ./report { Report }
import ./world { World }

const ticks_per_report = 10

pub table Pace | rate: F64 {
  paused | 0.0
  normal | 1.0
  fast | 5.0
}

pub var world = World(1)
pub var report = Report.of(@world.study)

// Someone who has asked their device for less motion gets a still town, until they press Play.
pub var pace: Pace = if Window.matches_media("(prefers-reduced-motion: reduce)") { :paused } else { :normal }

pub fn advance(seconds: F64) {
  @world.advance(seconds * @pace.rate)
  if @world.study.now >= @report.now + ticks_per_report { refresh() }
}

pub fn set_pace(chosen: Pace) {
  @pace = chosen
  refresh()
}

fn refresh() { @report = Report.of(@world.study) }
