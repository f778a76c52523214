// The streets and sidewalks. They're the same around every block, so one shader draws them all.
import shading { Rgb, Vec2, noise, srgb, vec2 }
import ./layout { block_radius, lot_radius, pitch }
import ./shapes { box, stripes }
import ./view { View }

const asphalt = srgb(0x262b38)
const road_paint = srgb(0x9aa1b2)
const sidewalk = srgb(0x777b88)
const yard = srgb(0x4d5560)

pub fn color_at(at: Vec2, view: View) -> Rgb {
  local = layout.within_block(at)
  curb = box(local, vec2(block_radius, block_radius), 4)
  lot = box(local, vec2(lot_radius, lot_radius), 1)

  // `along` runs with the nearest street, and `across` runs from its center line to the block.
  along = min(local.x.abs(), local.y.abs())
  across = pitch / 2 - max(local.x.abs(), local.y.abs())

  street = asphalt.mix(road_paint, markings(along, across, view))
  joints = view.cover(stripes(along, 3.3, 0.12)) * 0.2 + view.cover(-curb - 0.4) * -0.35
  color = street.mix(sidewalk * (1 - joints), view.cover(curb)).mix(yard, view.cover(lot))
  view.lit(color * (0.92 + noise(at * 0.11) * 0.16), at)
}

// Returns how much paint there is on the road: its center line, and a crosswalk at each end.
fn markings(along: F32, across: F32, view: View) -> F32 {
  dashes = max(max(across - 0.12, stripes(along, 5.5, 2.4)), along - 24)
  crosswalk = max(max((along - 28.6).abs() - 1.3, stripes(across, 1.5, 0.75)), across - 5.6)
  view.cover(dashes) * 0.16 + view.cover(crosswalk) * 0.26
}
