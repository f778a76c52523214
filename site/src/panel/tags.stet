// The labels over the map: each landmark's name, each price, and how full the block under the
// pointer is.
import colors { Color }
import shading { Camera2d }
import ../rules/districts
import ../rules/meters { Meter, Occupancy, Price }
import ../rules/streets { Block }
import ../rules/tally
import ../scene/curbs
import ../scene/layout
import ../session
import ../words

// Returns the color that a price has on the map. Free parking has none there, and is gray.
pub fn css_color(price: Price) -> Color {
  if price == 0 { return colors.rgb(184, 189, 201) }
  packed = curbs.price_color(price).opaque().to_packed()
  colors.rgb(u8.wrap(packed), u8.wrap(packed >> 8), u8.wrap(packed >> 16))
}

pub view Tags(camera: Camera2d, pointed_at: Block?) {
  for block, meter in session.report.meters key block {
    place = (layout.block_center(block) - camera.top_left) / camera.size * 100
    destination = districts.destination_at(block)
    <div class="tag" style.left="{F64(place.x)}%" style.top="{F64(place.y)}%">
      if destination is not :elsewhere { <span class="landmark">{destination.label}</span> }
      if meter.price > 0 or meter.is_automatic { <PriceTag meter={meter}/> }
      if pointed_at == block {
        <span class="fullness">{fullness(session.report.occupancies[block])}</span>
      }
    </div>
  }
}

fn fullness(occupancy: Occupancy) -> Text {
  if occupancy.spaces == 0 { return "All gardens" }
  "{tally.percent(occupancy.taken, occupancy.spaces)}% full"
}

view PriceTag(meter: Meter) {
  paint = css_color(meter.price)

  if meter.is_automatic {
    <b class="price automatic" style.border-color="{paint}">{words.price(meter.price)}</b>
  } else {
    <b class="price" style.background-color="{paint}">{words.price(meter.price)}</b>
  }
}
