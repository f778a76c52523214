// The cars. One that's circling is orange, and one that's passing through is blue.
import shading { Quad, Rgb, Rgba, Vec2, black, smoothstep, srgb, vec2 }
import ../rules/town { Car }
import ./layout
import ./poses { Pose }
import ./shapes { box }
import ./view { View }

pub const orange = srgb(0xff8a1f)
pub const blue = srgb(0x3d9bff)
const visiting = srgb(0xe8ebf2)
const headlight = srgb(0xfff4d8)
const tail_light = srgb(0xff2a2a)
const glass = srgb(0x1a2230)

// Parked cars keep to quiet colors, so that they can't be mistaken for traffic.
const paints: List<Rgb> =
  [0xb9bec9, 0x9299a8, 0xcfcabf, 0x8b9a99, 0xa79ba6].map(hex => srgb(u32(hex)))

const half_size = vec2(2.6, 1.25)

pub data Body { pose: Pose, color: Rgb, is_driving: Bool }

pub fn bodies(cars: [Car], now: Int, lag: F32) -> List<Body> {
  cars.filter_map(car => {
    Body {
      pose: poses.pose_of(car, now, lag),
      color: try color_of(car),
      is_driving: car.is_driving(),
    }
  })
}

pub fn color_of(car: Car) -> Rgb? {
  match car.stage {
    :driving(:circling) => orange
    :driving(:through) => blue
    :driving(:arriving | :leaving | :giving_up | :priced_out) => visiting
    :parked(_) => paints[car.driver.number % paints.size] * 0.72
    :gone => none
  }
}

pub fn Body.quad(self) -> Quad {
  Quad { center: @pose.at, across: @pose.facing * 3.8, down: @pose.facing.perpendicular() * 2.4 }
}

pub fn Body.color_at(self, at: Vec2, view: View) -> Rgba {
  local = @to_local(at)
  shell = view.cover(box(local, half_size, 0.8))
  windows = view.cover(box(local + vec2(0.25, 0), vec2(1.55, 0.95), 0.5))
  roof = view.cover(box(local + vec2(0.4, 0), vec2(0.9, 1), 0.3))
  paint = @color.mix(glass, windows * 0.8).mix(@color * 1.1, roof)

  // The dark rim keeps an orange car in sight when it's in the middle of a knot.
  shadow = smoothstep(0.9, 0.1, box(local, half_size, 0.8)) * 0.85
  color = black.mix(
    if @is_driving { paint } else { paint * (view.light_at(at) + 0.25 * view.sun.night) },
    shell,
  )
  color.with_alpha(max(shell, shadow) * visibility(at))
}

pub fn Body.beam_quad(self, view: View) -> Quad {
  reach: F32 = if @is_driving and view.sun.night > 0 { 11 } else { 0 }
  Quad {
    center: @pose.at + @pose.facing * 6,
    across: @pose.facing * reach,
    down: @pose.facing.perpendicular() * 4,
  }
}

// Returns the light that a car's headlights and tail lights add to the road.
pub fn Body.beam_at(self, at: Vec2, view: View) -> Rgba {
  local = @to_local(at)
  ahead = smoothstep(1.5, 3, local.x) * smoothstep(17, 2, local.x).powi(2)
  beam = ahead * smoothstep(1.3 + max(local.x, 0) * 0.16, 0.3, local.y.abs())
  tail = smoothstep(2, 0, (local + vec2(3, 0)).length())
  (headlight * beam * 0.4 + tail_light * tail * 0.5).with_alpha(view.sun.night * visibility(at))
}

// x runs toward the front of the car.
fn Body.to_local(self, at: Vec2) -> Vec2 {
  vec2((at - @pose.at).dot(@pose.facing), (at - @pose.at).dot(@pose.facing.perpendicular()))
}

// Traffic fades in and out just beyond downtown.
pub fn visibility(at: Vec2) -> F32 {
  smoothstep(46, 10, box(at - layout.downtown_size / 2, layout.downtown_size / 2, 0))
}
