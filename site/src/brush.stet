// What the user can do to the map, and where on it they do it. Places are in meters.
import shading { Vec2 }
import ./rules/downtown { Downtown }
import ./rules/meters { Price }
import ./rules/streets { Block }
import ./scene/layout

pub type Brush = price(Price) | automatic

// A street is shared between the blocks on each side of it, as far as its center line.
pub fn block_under(at: Vec2) -> Block? {
  cell = (at / layout.pitch).map(shading.floor)
  streets.block_at(try cell.x.to_int(), try cell.y.to_int())
}

// A quick drag reports few places, so this paints all along the line between two of them.
pub fn Brush.stroke(self, edit downtown: Downtown, from: Vec2, to: Vec2) {
  steps = ((to - from).length() / 4).to_int_clamped(1, 1000)
  for step in 0..=steps { @dab(edit downtown, from.mix(to, F32(step) / F32(steps))) }
}

fn Brush.dab(self, edit downtown: Downtown, at: Vec2) {
  if block_under(at) is some(block) { @paint_block(edit downtown, block) }
}

pub fn Brush.paint_everywhere(self, edit downtown: Downtown) {
  for block in 0..streets.block_count { @paint_block(edit downtown, block) }
}

fn Brush.paint_block(self, edit downtown: Downtown, block: Block) {
  match self {
    :price(price) => downtown.meters.paint(block, price)
    :automatic => downtown.meters.automate(block)
  }
}
