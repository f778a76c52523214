// What the pointer, the wheel and the keys do on the map. One finger, the main button or Enter uses
// the tool. Two fingers, another button or the wheel move the camera.
import browser
import shading { Camera2d, Vec2, vec2, white }
import extra/gestures
import ./brush { Brush }
import ./camera { Camera, is_in_sight }
import ./dialogs
import ./fingers { Fingers, pinch_time }
import ./scene/layout
import ./scene/marks { Mark }
import ./session
import ./tools

pub var camera = Camera {}

// The pointer is at this pixel of the canvas.
var pixel: (F64, F64)? = none

// The keys have a cursor of their own. It keeps its place, in meters, while it's hidden.
var cursor = layout.downtown_size / 2
var shows_cursor = false

// This is the place that's being pointed at, in meters.
pub live place = if @shows_cursor {
  some(@cursor)
} else if @pixel is some((x, y)) {
  some(@camera.place_at(x, y))
} else {
  none
}

var pointers = gestures.Pointers.new()

// A gesture that has moved the camera never paints, even when only one finger is left.
var is_panning = false

pub fn resize(size: Vec2) { @camera.size = size }

pub fn zoom_by(scale: F64) { @camera.zoom_by(scale) }

// ## The pointer

fn point(event: PointerEvent) {
  @pixel = (event.x, event.y)
  hide_cursor()
}

pub fn press(event: PointerEvent) {
  if dialogs.is_second_half(event) { return }
  point(event)
  @pointers.press(event)
  @is_panning = event.button != 0 or @pointers.count() > 1
  if event.touch and not @is_panning { hold_back() }
}

// A finger on the map's buttons can move the camera, but never uses the tool.
pub fn touch_button(event: PointerEvent) {
  if dialogs.is_second_half(event) { return }
  @pointers.press(event)
  @is_panning = true
}

pub fn move(event: PointerEvent) {
  point(event)
  motion = @pointers.move(event) else return
  if not @is_panning and tools.loaded_brush() is some(loaded) {
    from = @camera.place_at(motion.x - motion.dx, motion.y - motion.dy)
    to = @camera.place_at(motion.x, motion.y)
    paint(Stroke { brush: loaded, from, to, shown: @camera.shown() })
  } else {
    @camera.follow(motion)
  }
}

pub fn lift(event: PointerEvent) {
  paint_held()
  is_tap = @pointers.lift(event)
  if is_tap and not @is_panning {
    tools.tap(@camera.place_at(event.x, event.y), @camera.shown())
  }
}

pub fn cancel(event: PointerEvent) {
  paint_held()
  @pointers.cancel(event)
}

pub fn leave() { @pixel = none }

pub fn turn_wheel(event: PointerEvent) {
  point(event)
  event.prevent_default()
  @camera.follow(gestures.wheel(event, always_zooms: true))
}

// ## Telling a stroke from a pinch

var fingers = Fingers()

// These two hear the whole page. On the map they come after `press` and `lift`.
pub fn land_finger(event: PointerEvent) {
  if not event.touch { return }
  @fingers.land(event.id, event.time_stamp)
  if @fingers.are_pinching() {
    @held = none
    @is_panning = true
  }
}

pub fn lift_finger(event: PointerEvent) { @fingers.lift(event.id) }

// A finger that has begun to scroll the page is still down, but its pointer will never lift. It's
// forgotten once the screen is clear.
task forget_fingers {
  window.on_touchend(event => forget_if_clear(event))
  window.on_touchcancel(event => forget_if_clear(event))
  await until false
}

fn forget_if_clear(event: TouchEvent) {
  if event.touches.is_empty() { @fingers = Fingers() }
}

data Stroke { brush: Brush, from: Vec2, to: Vec2, shown: Camera2d }

// While a second finger could still make a pinch, the first one's strokes are held back, and not
// painted and undone, since drivers would act on them meanwhile.
var held: List<Stroke>? = none

action hold_back() {
  restart if running

  @held = []
  await sleep(pinch_time)

  // A busy page may not yet have heard of a finger that landed in time. It will by its next frame.
  _ = await Window.next_frame()
  paint_held()
}

fn paint(stroke: Stroke) {
  if edit @held is some(held) {
    held.push(stroke)
  } else {
    session.paint(stroke.brush, stroke.from, stroke.to, stroke.shown)
  }
}

fn paint_held() {
  released = @held.take() else return
  for stroke in released { paint(stroke) }
}

// ## The keys

// A step goes from the middle of a block to a curb, and from there to the curb across the street. A
// nudge is short enough to pick out one car.
const step = layout.pitch / 3
const nudge: F32 = 3

table direction_of(key: Str) -> Vec2? {
  "ArrowLeft"  => vec2(-1, 0)
  "ArrowRight" => vec2(1, 0)
  "ArrowUp"    => vec2(0, -1)
  "ArrowDown"  => vec2(0, 1)
  else         => none
}

pub fn press_key(event: KeyEvent) {
  if event.ctrl or event.alt or event.meta { return }
  if direction_of(event.key) is some(direction) {
    show_cursor()
    next = @cursor + direction * (if event.shift { nudge } else { step })
    if brush.block_under(next) is not none { @cursor = next }
  } else if event.key is "Enter" | " " {
    // Nothing is painted at a cursor that the user hasn't seen.
    if @shows_cursor { tools.tap(@cursor, @camera.shown()) } else { show_cursor() }
  } else {
    motion = gestures.key(event, F64(@camera.size.x), F64(@camera.size.y)) else return
    @camera.follow(motion)
  }

  event.prevent_default()
  if @shows_cursor { @camera.center_on(@cursor) }
}

// If the map has been moved away from the cursor, that starts again in the middle.
pub fn show_cursor() {
  if not is_in_sight(@cursor, @camera.shown()) { @cursor = @camera.center() }
  @shows_cursor = true
}

pub fn hide_cursor() { @shows_cursor = false }

pub fn cursor_marks() -> List<Mark> {
  if not @shows_cursor { return [] }
  [Mark { ..marks.dot(@cursor, 4, white), line: 1 }, marks.dot(@cursor, 0.8, white)]
}
