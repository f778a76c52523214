// The study as the page runs it: in real time, and from the middle of the day.
import shading { Vec2 }
import ./rules/clock
import ./rules/downtown { keeps_gardens }
import ./rules/meters
import ./rules/study { Study }
import ./rules/town { Car, CarId }
import ./scene/gardens { Gardens }
import ./scene/poses
import ./scene/trails { Trails }

const opening_time = 11 * clock.ticks_per_hour + 30 * clock.ticks_per_minute

// A car's id is given to another once it has gone, so the latest sight of it is kept.
pub data Followed { id: CarId, car: Car }

// `unspent` is the part of a tick that has passed since the last one.
pub type World {
  pub study: Study,
  pub readonly trails: Trails,
  pub readonly gardens: Gardens,
  pub readonly followed: Followed? = none,
  unspent: F64 = 0.0,
}

// The morning is run in advance, so that the first picture is of a busy town. Only its last stretch
// leaves threads that will still show.
pub fn World.new(seed: Int) -> World {
  var world = World {
    study: Study(seed, start: opening_time - trails.orange_life),
    trails: Trails(),
    gardens: Gardens(),
  }

  world.skip(opening_time - world.study.now)
  world
}

pub fn World.skip(edit self, ticks: Int) {
  claim @study.now == old @study.now + max(ticks, 0)
  claim meters.keeps_settings(old @study.yours.meters, @study.yours.meters)
  claim meters.respects_lowest_price(old @study.yours.meters, @study.yours.meters)
  claim keeps_gardens(old @study.yours.town, @study.yours.town)

  for _ in 0..ticks { @step() }
}

// The town runs at `rate` times its usual speed for these real seconds.
pub fn World.advance(edit self, seconds: F64, rate: F64) {
  claim meters.keeps_settings(old @study.yours.meters, @study.yours.meters)
  claim meters.respects_lowest_price(old @study.yours.meters, @study.yours.meters)
  claim keeps_gardens(old @study.yours.town, @study.yours.town)

  @gardens.grow(@study.yours.town.spots, seconds)
  @unspent += seconds * rate * F64(clock.ticks_per_second)
  while @unspent >= 1.0 {
    @step()
    @unspent -= 1.0
  }
}

// Returns how far the picture is behind the latest tick, as a part of one.
pub fn World.lag(self) -> F32 { F32(1.0 - @unspent) }

fn World.step(edit self) {
  @study.step()
  @trails.record(@study.yours.town.cars, @study.now)
  if @followed is some(followed) and followed.car.stage is not :gone { @follow(followed.id) }
}

// ## Following a driver

// A tap picks a car that's within this many meters.
const reach: F32 = 12

pub fn World.follow(edit self, id: CarId?) {
  @followed = id.map(found => Followed { id: found, car: @study.yours.town.cars[found] })
}

// A moving car is harder to hit, so it wins over a parked one that's a little nearer.
pub fn World.car_near(self, at: Vec2) -> CarId? {
  var nearest: CarId? = none, least = reach
  for id, car in @study.yours.town.cars {
    if car.stage is :gone { continue }
    distance = (poses.pose_of(car, @study.now, @lag()).at - at).length()
    handicap: F32 = if car.is_parked() { 2.5 } else { 0 }
    if distance + handicap < least { (nearest, least) = (id, distance + handicap) }
  }

  nearest
}

// Each call moves on to the next car that's circling.
pub fn World.next_circling(self) -> CarId? {
  cars = @study.yours.town.cars
  start = if @followed is some(followed) { followed.id + 1 } else { 0 }
  ids = List.filled_by(cars.size, k => (start + k) % cars.size)
  ids.first_where(id => cars[id].stage is :driving(:circling))
}
