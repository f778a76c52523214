// The gardens that take the place of parking spaces.
import shading { Quad, Rgb, Rgba, Vec2, floor, noise, smoothstep, srgb, vec2 }
import ../rules/streets
import ../rules/town { Spot }
import ./layout
import ./shapes { box }
import ./view { View }

const soil = srgb(0x3d5a35)
const turf = srgb(0x62b04f)
const leaves = srgb(0x7fd063)
const edging = srgb(0xb7d99a)
const daisies = srgb(0xfff3c4)
const poppies = srgb(0xff7f8a)

const seconds_to_grow = 1.5

// How far each space's garden has grown, from 0.0 to 1.0.
pub type Gardens { growth: List<F32> }

pub fn Gardens.new() -> Gardens { Gardens { growth: List.filled(streets.space_count, F32(0)) } }

// Gardens grow in real time, so that planting one shows even while the town is paused.
pub fn Gardens.grow(edit self, spots: [Spot], seconds: F64) {
  for space, spot in spots {
    is_planted = spot.is_garden and spot.car is none
    @growth[space] = if is_planted {
      min(@growth[space] + F32(seconds / seconds_to_grow), 1)
    } else {
      0
    }
  }
}

// A bed whose last car hasn't left yet is bare.
pub data Bed { center: Vec2, ahead: Vec2, growth: F32, seed: F32 }

pub fn Gardens.beds(self, spots: [Spot]) -> List<Bed> {
  var beds = List<Bed>()
  for space, spot in spots {
    if not spot.is_garden { continue }
    beds.push(Bed {
      center: layout.beside(space, layout.parking_offset),
      ahead: layout.forward(streets.lane_of(space).heading),
      growth: @growth[space],
      seed: shading.random(space),
    })
  }

  beds
}

pub fn Bed.quad(self) -> Quad { Quad.square(@center, 4.6) }

pub fn Bed.color_at(self, at: Vec2, view: View) -> Rgba {
  local = vec2((at - @center).dot(@ahead), (at - @center).dot(@ahead.perpendicular()))
  edge = box(local, vec2(layout.space_length / 2 + 0.05, 1.75), 0.5)
  ground = @planting(at, view).mix(edging, view.cover(1.45 - local.y.abs()) * 0.8)

  // Some beds have a small tree, and the rest have a shrub.
  radius = (if @seed > 0.55 { 2.7 } else { 1.1 }) * smoothstep(0.3, 1, @growth)
  from_trunk = local - vec2(@seed * 2 - 1.4, 0.5)
  crown = view.cover(from_trunk.length() - radius * (0.8 + 0.35 * noise(at * 1.1)))
    * smoothstep(0.3, 0.4, @growth)
  foliage = leaves * (
    0.45 + 0.5 * noise(at * 1.4) - (at - @center).dot(view.sun.shadow.normalize_or_zero()) * 0.09
  )
  view.lit(ground.mix(foliage, crown), at).with_alpha(max(view.cover(edge), crown))
}

// Turf comes up first, and then flowers.
fn Bed.planting(self, at: Vec2, view: View) -> Rgb {
  cell = (at / 1.2).map(floor)
  luck = noise(cell * 5.7)
  petals = (at - (cell + 0.5) * 1.2).length() - 0.42 * smoothstep(0.5, 1, @growth)
  bloom = view.cover(petals) * smoothstep(0.5, 0.6, @growth) * shading.step(0.58, luck)
  grass = soil.mix(turf * (0.7 + 0.4 * noise(at * 0.6)), smoothstep(0, 0.4, @growth))
  grass.mix(if luck > 0.72 { poppies } else { daisies }, bloom)
}
