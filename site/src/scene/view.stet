// What every shader needs to know about this frame: the size of a pixel, the time and the light.
import shading { Rgb, Vec2, rgb, saturate, smoothstep, vec2 }
import ./layout
import ./shapes

// The town fades into this color at its edges. It matches the page's background.
pub const backdrop: Rgb = shading.srgb(0x10141f)

// `pixel` is in meters. `shadow` is where the top of something one meter tall casts its shadow.
pub data View { pixel: F32, light: Rgb, shadow: Vec2 }

pub fn View.new(pixel: F32) -> View { View { pixel, light: rgb(1, 1, 1), shadow: vec2(0.3, 0.3) } }

// Returns how much of this pixel a shape covers, given the distance to its edge.
pub fn View.cover(self, distance: F32) -> F32 { saturate(0.5 - distance / @pixel) }

// Returns how a surface looks in this light, at this place.
pub fn View.lit(self, color: Rgb, at: Vec2) -> Rgb { backdrop.mix(color * @light, presence(at)) }

// This is 1.0 downtown. It drops at once beyond the last street, which shows where the meters end,
// and fades to 0.0 across the next ring of blocks.
pub fn presence(at: Vec2) -> F32 {
  half = layout.downtown_size / 2
  outside = shapes.box(at - half, half + layout.curb_offset, 6)
  smoothstep(70, 0, outside).powi(2) * (0.2 + 0.8 * smoothstep(5, 0, outside))
}
