// What the pointer and the wheel do on the map. One finger or the main button uses the tool.
// Two fingers, another button or the wheel move the camera.
import browser
import shading { Camera2d, Vec2 }
import extra/gestures
import ./brush { Brush }
import ./cursor
import ./dialogs
import ./fingers { Fingers, pinch_time }
import ./session
import ./tools
import ./viewport

// The pointer is at this pixel of the canvas.
var pixel: (F64, F64)? = none

// This is the place that's being pointed at, in meters.
pub live place = if cursor.is_shown {
  some(cursor.at)
} else if @pixel is some((x, y)) {
  some(viewport.camera.place_at(x, y))
} else {
  none
}

var pointers = gestures.Pointers.new()

// A gesture that has moved the camera never paints, even when only one finger is left.
var is_panning = false

// ## The pointer

fn point(event: PointerEvent) {
  @pixel = (event.x, event.y)
  cursor.hide()
}

pub fn press(event: PointerEvent) {
  if dialogs.is_second_half(event) { return }
  point(event)
  @pointers.press(event)
  @is_panning = event.button != 0 or @pointers.count() > 1
  if event.touch and not @is_panning { hold_back() }
}

// A finger on the map's buttons can move the camera, but never uses the tool.
pub fn touch_button(event: PointerEvent) {
  if dialogs.is_second_half(event) { return }
  @pointers.press(event)
  @is_panning = true
}

pub fn move(event: PointerEvent) {
  point(event)
  motion = @pointers.move(event) else return
  if not @is_panning and tools.loaded_brush() is some(loaded) {
    from = viewport.camera.place_at(motion.x - motion.dx, motion.y - motion.dy)
    to = viewport.camera.place_at(motion.x, motion.y)
    paint(Stroke { brush: loaded, from, to, shown: viewport.shown })
  } else {
    viewport.follow(motion)
  }
}

pub fn lift(event: PointerEvent) {
  paint_held()
  is_tap = @pointers.lift(event)
  if is_tap and not @is_panning {
    tools.tap(viewport.camera.place_at(event.x, event.y), viewport.shown)
  }
}

pub fn cancel(event: PointerEvent) {
  paint_held()
  @pointers.cancel(event)
}

pub fn leave() { @pixel = none }

pub fn turn_wheel(event: PointerEvent) {
  point(event)
  event.prevent_default()
  viewport.follow(gestures.wheel(event, always_zooms: true))
}

// ## Telling a stroke from a pinch

var fingers = Fingers()

// These two hear the whole page. On the map they come after `press` and `lift`.
pub fn land_finger(event: PointerEvent) {
  if not event.touch { return }
  @fingers.land(event.id, event.time_stamp)
  if @fingers.are_pinching() {
    @held = none
    @is_panning = true
  }
}

pub fn lift_finger(event: PointerEvent) { @fingers.lift(event.id) }

// A finger that has begun to scroll the page is still down, but its pointer will never lift. It's
// forgotten once the screen is clear.
task forget_fingers {
  window.on_touchend(event => forget_if_clear(event))
  window.on_touchcancel(event => forget_if_clear(event))
  await until false
}

fn forget_if_clear(event: TouchEvent) {
  if event.touches.is_empty() { @fingers = Fingers() }
}

data Stroke { brush: Brush, from: Vec2, to: Vec2, shown: Camera2d }

// While a second finger could still make a pinch, the first one's strokes are held back, and not
// painted and undone, since drivers would act on them meanwhile.
var held: List<Stroke>? = none

action hold_back() {
  restart if running

  @held = []
  await sleep(pinch_time)

  // A busy page may not yet have heard of a finger that landed in time. It will by its next frame.
  _ = await Window.next_frame()
  paint_held()
}

fn paint(stroke: Stroke) {
  if edit @held is some(held) {
    held.push(stroke)
  } else {
    session.paint(stroke.brush, stroke.from, stroke.to, stroke.shown)
  }
}

fn paint_held() {
  released = @held.take() else return
  for stroke in released { paint(stroke) }
}
