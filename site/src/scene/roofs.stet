// How buildings, trees and lawns look from above, and the shadows that they cast.
import shading {
  Quad, Rgb, Rgba, Vec2, black, floor, fract, noise, step, sign, sin, smoothstep, srgb, vec2, white,
}
import ./shapes { box, stripes }
import ./view { View, presence }

const canvas_white = srgb(0xcfc8bb)
const pond = srgb(0x3d6a78)
const gravel = srgb(0x9a927c)
const window_light = srgb(0xffe2a0)
const shade = srgb(0x9aa0c0)

pub type Shape =
  | lawn
  | park
  | paving
  | flat
  | gabled
  | glass
  | dome
  | awning
  | parasol
  | marquee
  | tree

// `seed` makes one prop look a little different from the next.
pub data Prop { shape: Shape, center: Vec2, half_size: Vec2, height: F32, color: Rgb, seed: F32 }

pub fn Prop.quad(self) -> Quad { Quad.rectangle(@center, @half_size * 2 + 2, 0) }

fn Prop.outline(self, local: Vec2) -> F32 {
  match @shape {
    :tree => local.length() - @half_size.x * (0.8 + 0.3 * noise(local * 0.7 + @seed))
    :dome | :parasol => local.length() - @half_size.x
    else => box(local, @half_size, 0.3)
  }
}

pub fn Prop.color_at(self, at: Vec2, view: View) -> Rgba {
  local = at - @center
  edge = @outline(local)
  view.lit(@surface(local, edge, view), at, glow: @glow(local, edge, view))
    .with_alpha(view.cover(edge))
}

fn Prop.surface(self, local: Vec2, edge: F32, view: View) -> Rgb {
  match @shape {
    :lawn => @grass(local)
    :park => @park(local, view)
    :paving => @color * (1 - 0.15 * view.cover(grid(local, 3, 0.2)))
    :flat => @flat_roof(local, edge, view)
    :gabled => @color * sunlight(@slope(local), view) * (0.85 + 0.15 * view.cover(edge + 0.5))
    :glass => @glass_roof(local, edge, view)
    :dome => @color * sunlight(local / @half_size.x, view) * (1 - 0.25 * @ribs(local, 0.12, view))
    :awning => @color.mix(canvas_white, view.cover(stripes(local.x, 2.2, 1)) * 0.8)
    :parasol => @color.mix(canvas_white, @ribs(local, 0.25, view) * 0.7)
    :marquee => @color.mix(canvas_white, view.cover(-edge - 1.2) * 0.6)
    :tree => @color * sunlight(local / @half_size.x, view) * (0.7 + 0.6 * noise(local + @seed))
  }
}

fn grid(local: Vec2, period: F32, width: F32) -> F32 {
  min(stripes(local.x, period, width), stripes(local.y, period, width))
}

// Returns how much light falls on a surface that tilts this way, where a level one gets 1.0.
fn sunlight(tilt: Vec2, view: View) -> F32 {
  1 - tilt.dot(view.sun.shadow.normalize_or_zero()) * 0.36
}

fn Prop.grass(self, local: Vec2) -> Rgb { @color * (0.8 + 0.4 * noise(local * 0.2 + @seed)) }

fn Prop.park(self, local: Vec2, view: View) -> Rgb {
  shore = local.length() - 6 - noise(local * 0.09 + @seed) * 8
  path =
    min((local.length() - 15.5).abs(), max(min(local.x.abs(), local.y.abs()), 16 - local.length()))
  water = pond * (0.75 + 0.5 * smoothstep(-4, 0, shore))
  @grass(local).mix(gravel, view.cover(path - 0.8)).mix(water, view.cover(shore))
}

// A hipped roof slopes down toward whichever edge is nearest.
fn Prop.slope(self, local: Vec2) -> Vec2 {
  to_edge = @half_size - local.abs()
  if to_edge.x < to_edge.y { vec2(sign(local.x), 0) } else { vec2(0, sign(local.y)) }
}

// A flat roof has a parapet around it.
fn Prop.flat_roof(self, local: Vec2, edge: F32, view: View) -> Rgb {
  deck =
    @color * (0.74 + 0.12 * noise(local * 0.3 + @seed)) * (1 - 0.3 * smoothstep(-1.8, -0.6, edge))
  deck.mix(@color * 1.25, max(view.cover(@skylights(local)), view.cover(-edge - 0.7)))
}

// Some of the cells of a grid have a skylight.
fn Prop.skylights(self, local: Vec2) -> F32 {
  cell = (local / 5 + 0.5).map(floor)
  is_there = noise(cell * 7.3 + @seed) > 0.55 and box(cell * 5, @half_size, 0) < -2.4
  if is_there { box(local - cell * 5, vec2(1.2, 0.9), 0.1) } else { 9 }
}

fn Prop.glass_roof(self, local: Vec2, edge: F32, view: View) -> Rgb {
  sheen = 0.62 + 0.22 * sin((local.x + local.y) * 0.11 + @seed)
  frame = view.cover(min(grid(local, 3.4, 0.35), -edge - 1))
  (@color * sheen).mix(@color * 1.3, frame)
}

// Returns how much of a pixel the spokes of a round roof cover. `width` is a share of their
// spacing.
fn Prop.ribs(self, local: Vec2, width: F32, view: View) -> F32 {
  spacing: F32 = if @shape is :dome { 0.3927 } else { 1.047 }
  view.cover(stripes(local.y.atan2(local.x + 0.001), spacing, spacing * width * 2) * local.length())
}

// Returns the light that comes from inside, at night.
fn Prop.glow(self, local: Vec2, edge: F32, view: View) -> Rgb {
  match @shape {
    :flat => window_light * view.cover(@skylights(local)) * 0.55
    :gabled => window_light * view.cover(box(local - @half_size * 0.4, vec2(0.8, 0.6), 0))
      * step(35, @seed) * 0.6
    :glass => {
      is_lit = step(0.62, noise((local / 3.4).map(floor) * 3.1 + @seed))
      window_light * view.cover(max(-grid(local, 3.4, 0.5), edge + 1)) * is_lit * 0.22
    }
    :awning | :parasol => @color * 0.45
    :dome => @color * smoothstep(-5, 0, edge) * 0.5
    :marquee => {
      chase = step(0.5, fract((local.x + local.y) / 3 - view.seconds * 1.5))
      @color * 0.8 + window_light * view.cover(-edge - 1.2) * (0.25 + chase)
    }
    :lawn | :park | :paving | :tree => black
  }
}

// ## Shadows

pub fn Prop.shadow_quad(self, view: View) -> Quad {
  reach = view.sun.shadow * @height
  size = if @height > 0 { @half_size * 2 + reach.abs() + 3 } else { Vec2.zero() }
  Quad.rectangle(@center + reach / 2, size, 0)
}

// A shadow is the prop's outline, dragged away from the sun. This color multiplies what's under it.
pub fn Prop.shadow_at(self, at: Vec2, view: View) -> Rgb {
  (local, reach) = (at - @center, view.sun.shadow * @height)
  var edge = @outline(local)
  for k in 1..=4 { edge = min(edge, @outline(local - reach * F32(k) / 4)) }
  white.mix(shade, smoothstep(0.9, -0.5, edge) * presence(at) * (1 - view.sun.night))
}
