// Which tool is in the user's hand, and what it does to the map. Places are in meters.
import shading { Camera2d, Vec2 }
import ./brush { Brush }
import ./rules/meters { Price }
import ./scene/marks { Mark }
import ./session

pub table Tool | label: Str  | hint: Str {
  price        | "Price"     | "Drag over blocks to paint this hourly price on their curbs."
  automatic    | "Automatic" | "Drag over blocks. Every ten minutes, each goes up 25¢ if it's over the target, or down if it's well under. None starts under the lowest price."
  garden       | "Garden"    | "Drag along a curb. Each of its spaces is planted once its last car has left."
  follow       | "Follow"    | "Click a car to see only what its driver has seen. Drag to move the map."
}

pub var tool = Tool.price
pub var price: Price = 200
pub var is_planting = true

// Following a driver dims the map, which would get in the way of painting it.
pub fn choose(chosen: Tool) {
  @tool = chosen
  if chosen is not :follow { session.stop_following() }
}

pub fn choose_price(chosen: Price) { @price = chosen }

pub fn choose_planting(chosen: Bool) { @is_planting = chosen }

// Following a driver is the one tool that has no brush.
pub fn loaded_brush() -> Brush? {
  match @tool {
    :price => Brush.price(@price)
    :automatic => Brush.automatic
    :garden => Brush.garden(@is_planting)
    :follow => none
  }
}

// Returns what to draw over the map while the pointer is at this place.
pub fn marks(pointer: Vec2?) -> List<Mark> {
  at = pointer else return []
  loaded = loaded_brush() else return []
  if loaded.outline(at) is some(outline) { [outline] } else { [] }
}

pub fn tap(at: Vec2, shown: Camera2d) {
  if loaded_brush() is some(loaded) {
    session.paint(loaded, at, at, shown)
  } else {
    session.follow_car_near(at)
  }
}

pub fn paint_everywhere() {
  if loaded_brush() is some(loaded) { session.paint_everywhere(loaded) }
}
