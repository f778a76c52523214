// Which tool is in the user's hand, and what the pointer does with it.
import shading { Vec2 }
import ./brush { Brush }
import ./rules/meters { Price }
import ./scene/marks { Mark }
import ./session

pub table Tool | label: Str  | hint: Str {
  price        | "Price"     | "Drag over blocks to paint this hourly price on their curbs."
  automatic    | "Automatic" | "Drag over blocks. Every ten minutes, each goes up 25¢ if it's over the target, or down if it's well under."
  garden       | "Garden"    | "Drag along a curb. Each of its spaces is planted once its last car has left."
}

pub var tool = Tool.price
pub var price: Price = 200
pub var is_planting = true

// This is the place that the pointer is over, in meters.
var pointer: Vec2? = none

// This is the brush of the stroke that's being made.
var held: Brush? = none

pub fn choose(chosen: Tool) { @tool = chosen }

pub fn choose_price(chosen: Price) { @price = chosen }

pub fn choose_planting(chosen: Bool) { @is_planting = chosen }

fn loaded_brush() -> Brush {
  match @tool {
    :price => :price(@price)
    :automatic => :automatic
    :garden => :garden(@is_planting)
  }
}

pub fn marks() -> List<Mark> {
  at = @pointer else return []
  if loaded_brush().outline(at) is some(outline) { [outline] } else { [] }
}

pub fn press(at: Vec2) {
  (@held, @pointer) = (loaded_brush(), at)
  move(at)
}

pub fn move(to: Vec2) {
  if @held is some(held) { session.paint(held, @pointer else to, to) }
  @pointer = to
}

pub fn lift() { @held = none }

pub fn leave() { @pointer = none }

pub fn paint_everywhere() { session.paint_everywhere(loaded_brush()) }
