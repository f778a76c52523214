// The paint on each block's curbs, which shows its spaces and its price.
import shading { Quad, Rgb, Rgba, Vec2, saturate, srgb, vec2, white }
import ../rules/meters { Meter, Price }
import ./layout { block_radius, lot_radius, space_length }
import ./shapes { box, stripes }
import ./view { View }

// Prices run from pink to violet, since orange, blue and green all mean something else.
const cheap = srgb(0xffd9e4)
const middling = srgb(0xff5c9e)
const dear = srgb(0x9b45ff)

pub fn price_color(price: Price) -> Rgb {
  if price <= 250 { return cheap.mix(middling, (F32(price) / 250).sqrt()) }
  middling.mix(dear, saturate(F32(price - 250) / 500).sqrt())
}

pub data Curb { center: Vec2, color: Rgb, is_priced: Bool, is_automatic: Bool }

pub fn all_curbs(meters: [Meter]) -> List<Curb> {
  List.filled_by(meters.size, block => Curb {
    center: layout.block_center(block),
    color: price_color(meters[block].price),
    is_priced: meters[block].price > 0,
    is_automatic: meters[block].is_automatic,
  })
}

pub fn Curb.quad(self) -> Quad { Quad.square(@center, layout.pitch / 2) }

// The color is premultiplied.
pub fn Curb.color_at(self, at: Vec2, view: View) -> Rgba {
  local = at - @center
  curb = box(local, vec2(block_radius, block_radius), 4)
  along = min(local.x.abs(), local.y.abs())
  sidewalk = view.cover(max(curb, -box(local, vec2(lot_radius, lot_radius), 1)))
  bays = max((curb - 1.5).abs() - 1.5, along - space_length * 3.5 - 0.1)
  lines = view.cover(max(bays, stripes(along + space_length / 2, space_length, 0.25)))

  // An automatic price is painted in dashes, since it isn't meant to last.
  dashes = if @is_automatic {
    view.cover(stripes(along, space_length, space_length * 0.68))
  } else {
    1
  }

  strength: F32 = if @is_priced { 0.92 } else if @is_automatic { 0.3 } else { 0 }
  paint = @color.opaque() * (sidewalk * dashes + view.cover(bays) * 0.05) * strength
    * (1 - 0.45 * view.sun.night)

  paint + white.opaque() * lines * (0.12 - 0.08 * view.sun.night)
}
