// What the pointer, the wheel and the arrow keys do on the map. One finger or the main button uses
// the tool. Two fingers, another button or the wheel move the camera.
import shading { Vec2 }
import extra/gestures
import ./camera { Camera }
import ./tools

pub var camera = Camera {}

// The pointer is at this pixel of the canvas, and over this place, in meters.
var pixel: (F64, F64)? = none
pub live place = if @pixel is some((x, y)) { some(@camera.place_at(x, y)) } else { none }

var pointers = gestures.Pointers.new()

// A gesture that has moved the camera never paints, even when only one finger is left.
var is_panning = false

pub fn resize(size: Vec2) { @camera.size = size }

pub fn zoom_by(scale: F64) { @camera.zoom_by(scale) }

pub fn press_key(event: KeyEvent) {
  motion = gestures.key(event, F64(@camera.size.x), F64(@camera.size.y)) else return
  event.prevent_default()
  @camera.follow(motion)
}

pub fn press(event: PointerEvent) {
  @pointers.press(event)
  @is_panning = event.button != 0 or @pointers.count() > 1
}

pub fn move(event: PointerEvent) {
  @pixel = (event.x, event.y)
  motion = @pointers.move(event) else return
  if @is_panning or tools.tool is :follow {
    @camera.follow(motion)
  } else {
    from = @camera.place_at(motion.x - motion.dx, motion.y - motion.dy)
    tools.drag(from, @camera.place_at(motion.x, motion.y), @camera.shown())
  }
}

pub fn lift(event: PointerEvent) {
  is_tap = @pointers.lift(event)
  if is_tap and not @is_panning {
    tools.tap(@camera.place_at(event.x, event.y), @camera.shown())
  }
}

pub fn cancel(event: PointerEvent) { @pointers.cancel(event) }

pub fn leave() { @pixel = none }

pub fn turn_wheel(event: PointerEvent) {
  event.prevent_default()
  @camera.follow(gestures.wheel(event, always_zooms: true))
}
