// The threads that cars leave behind them: orange for circling, and blue for passing through.
//
// Cars all drive the same lines, so their true paths would lie on top of each other. Each thread
// therefore drifts from its path to a looser curve of its own, and many laps look like a knot.
import shading { Quad, Rgba, Vec2, exp, mix, rgba, saturate, smoothstep }
import ../rules/town { Car }
import ./cars
import ./poses
import ./view { View }

// A thread has a point about every this many meters.
const spacing: F32 = 4

// These are in ticks. An orange thread lasts for about two laps of a block.
pub const orange_life = 720
const blue_life = 230
const drift_time: F32 = 45

// A point of a thread is laid at `start` in the tick `born`, and drifts to `rest`. A GPU is slow
// with 64-bit numbers, so ticks are wrapped to 32 bits here.
pub data Point { start: Vec2, rest: Vec2, born: i32 }

pub data Stitch { from: Point, to: Point, is_orange: Bool }

// The end of the thread that's being laid for the driver with this number.
data Needle { number: Int, last: Point }

// `needles` is in step with the town's cars.
pub type Trails { pub readonly stitches: List<Stitch> = [], needles: List<Needle?> = [] }

pub fn Trails.new() -> Trails { Trails {} }

pub fn Trails.record(edit self, all_cars: [Car], now: Int) {
  if now % 30 == 0 {
    @stitches.retain(stitch => stitch.strength(i32.wrap(now)) > 0)
  }

  while @needles.size < all_cars.size { @needles.push(none) }
  for id, car in all_cars {
    if car.stage is :driving(:circling | :through) { @sew(id, car, now) }
  }
}

fn Trails.sew(edit self, id: Int, car: Car, now: Int) {
  pose = poses.pose_of(car, now, 0)
  (number, born) = (car.driver.number, i32.wrap(now))
  if @needles[id]?.number != number {
    @needles[id] = Needle { number, last: Point { start: pose.at, rest: pose.at, born } }
  }

  last = @needles[id]?.last else return
  if (pose.at - last.start).length() < spacing { return }

  is_orange = car.stage is :driving(:circling)
  next = Point { start: pose.at, rest: loosen(last.rest, pose, number, is_orange, now), born }
  @stitches.push(Stitch { from: last, to: next, is_orange })
  @needles[id] = Needle { number, last: next }
}

// A thread's last point drifts away from a car that has stopped, so these stitches join the two.
pub fn Trails.loose_ends(self, all_cars: [Car], now: Int, lag: F32) -> List<Stitch> {
  var ends = List<Stitch>()
  for id, car in all_cars {
    if car.stage is :driving(:circling | :through) and @needles[id] is some(needle) {
      at = poses.pose_of(car, now, lag).at
      to = Point { start: at, rest: at, born: i32.wrap(now) }
      ends.push(Stitch { from: needle.last, to, is_orange: car.stage is :driving(:circling) })
    }
  }

  ends
}

// A thread trails after its car like a rope, which rounds off the corners. Each driver's is slacker
// or tighter, and wanders from side to side.
fn loosen(rest: Vec2, pose: poses.Pose, number: Int, is_orange: Bool, now: Int) -> Vec2 {
  wander = F32((F64(now) * 0.021 + F64(number)).sin()) * 0.45 + shading.random(number * 2) - 0.5
  aside: F32 = if is_orange { wander * 6 - 2 } else { wander * 1.6 }
  tightness = if is_orange { mix(0.16, 0.36, shading.random(number * 2 + 1)) } else { 0.4 }
  rest.mix(pose.at + pose.facing.perpendicular() * aside, tightness)
}

// ## Drawing

fn Point.age(self, now: i32) -> F32 { F32(now -% @born) }

fn Point.at(self, now: i32) -> Vec2 { @start.mix(@rest, smoothstep(0, drift_time, @age(now))) }

// This falls from 1.0 to 0.0 over the stitch's life.
fn Stitch.strength(self, now: i32) -> F32 {
  saturate(1 - @to.age(now) / F32(if @is_orange { orange_life } else { blue_life }))
}

// A thread is never much thinner than a pixel, or it would break up.
fn half_width(view: View) -> F32 { max(0.22, view.pixel * 0.6) }

pub fn Stitch.quad(self, now: i32, view: View) -> Quad {
  (from, to) = (@from.at(now), @to.at(now))
  side = (to - from).normalize_or_zero().perpendicular() * (half_width(view) + view.pixel)
  Quad { center: from.mix(to, 0.5), across: (to - from) / 2, down: side }
}

// The color is premultiplied, and hides less than it adds, so threads brighten where they cross.
pub fn Stitch.color_at(self, uv: Vec2, now: i32, view: View) -> Rgba {
  from_middle = (uv.y * 2 - 1).abs() * (half_width(view) + view.pixel)
  amount = view.cover(from_middle - half_width(view)) * @strength(now) * cars.visibility(@to.start)

  // From afar, a thread is drawn wider than it is, and is fainter to make up for some of that.
  if @is_orange {
    rgba(1, 0.27, 0.015, 0.8) * amount * mix(0.3, 0.85, 0.22 / half_width(view))
  } else {
    cars.blue.opaque() * amount * 0.8
  }
}

// ## The glow around a knot

const glow_radius: F32 = 20

pub fn Stitch.glow_quad(self) -> Quad {
  Quad.square(@to.rest, if @is_orange { glow_radius } else { 0 })
}

pub fn Stitch.heat_at(self, uv: Vec2, now: i32) -> F32 {
  closeness = saturate(1 - (uv * 2 - 1).length_squared())
  closeness.powi(3) * @strength(now) * smoothstep(0, 15, @to.age(now)) * 0.02
}

// Turns the heat of all the stitches near a pixel into a premultiplied color.
pub fn glow(heat: F32) -> Rgba {
  rgba(0.5, 0.11, 0.005, 0.35) * (1 - exp(-heat * heat / (heat + 0.3))) * 0.6
}
