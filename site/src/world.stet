// The study as the page runs it: in real time, and from the middle of the day.
import ./rules/clock
import ./rules/study { Study }
import ./scene/gardens { Gardens }
import ./scene/trails { Trails }

const opening_time = 11 * clock.ticks_per_hour + 30 * clock.ticks_per_minute

// `unspent` is the part of a tick that has passed since the last one.
pub type World {
  pub study: Study,
  pub readonly trails: Trails,
  pub readonly gardens: Gardens,
  unspent: F64 = 0.0,
}

// The morning is run in advance, so that the first picture is of a busy town. Only its last stretch
// leaves threads that will still show.
pub fn World.new(seed: Int) -> World {
  var world = World {
    study: Study(seed, start: opening_time - trails.orange_life),
    trails: Trails(),
    gardens: Gardens(),
  }

  world.skip(opening_time - world.study.now)
  world
}

pub fn World.skip(edit self, ticks: Int) {
  for _ in 0..ticks { @step() }
}

// The town runs at `rate` times its usual speed for these real seconds.
pub fn World.advance(edit self, seconds: F64, rate: F64) {
  @gardens.grow(@study.yours.town.spots, seconds)
  @unspent += seconds * rate * F64(clock.ticks_per_second)
  while @unspent >= 1.0 {
    @step()
    @unspent -= 1.0
  }
}

// Returns how far the picture is behind the latest tick, as a part of one.
pub fn World.lag(self) -> F32 { F32(1.0 - @unspent) }

fn World.step(edit self) {
  @study.step()
  @trails.record(@study.yours.town.cars, @study.now)
}
