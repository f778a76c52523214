// What every shader needs to know about this frame: the size of a pixel, the time and the light.
import shading { Rgb, Vec2, black, rgb, saturate, smoothstep, vec2 }
import ../rules/clock { Tick }
import ./daylight { Daylight }
import ./layout
import ./shapes

// The town fades into this color at its edges. It matches the page's background.
pub const backdrop: Rgb = shading.srgb(0x10141f)

const lamplight = rgb(1, 0.74, 0.36)

// `pixel` is in meters. `seconds` is the town's time at its usual speed, and starts again each day.
pub data View { pixel: F32, seconds: F32, sun: Daylight }

pub fn View.new(pixel: F32, now: Tick) -> View {
  seconds = F32(now % clock.ticks_per_day) / F32(clock.ticks_per_second)
  View { pixel, seconds, sun: Daylight.at(F32(clock.hour(now))) }
}

// Returns how much of this pixel a shape covers, given the distance to its edge.
pub fn View.cover(self, distance: F32) -> F32 { saturate(0.5 - distance / @pixel) }

// Returns how a surface looks in this light, at this place. It gives off `glow` at night.
pub fn View.lit(self, color: Rgb, at: Vec2, glow: Rgb = black) -> Rgb {
  backdrop.mix(color * @light_at(at) + glow * @sun.night, presence(at))
}

// Each block has a street lamp at each corner, and another halfway along each curb.
pub fn View.light_at(self, at: Vec2) -> Rgb {
  local = layout.within_block(at).abs()
  folded = vec2(max(local.x, local.y), min(local.x, local.y))
  lamp = layout.block_radius - 0.5
  nearest =
    min((folded - vec2(lamp, 0)).length_squared(), (folded - vec2(lamp, lamp) + 1).length_squared())
  @sun.color + lamplight * (@sun.night * 1.5 / (1 + nearest / 24).powi(2))
}

// This is 1.0 downtown. It drops at once beyond the last street, which shows where the meters end,
// and fades to 0.0 across the next ring of blocks.
pub fn presence(at: Vec2) -> F32 {
  half = layout.downtown_size / 2
  outside = shapes.box(at - half, half + layout.curb_offset, 6)
  smoothstep(70, 0, outside).powi(2) * (0.2 + 0.8 * smoothstep(5, 0, outside))
}
