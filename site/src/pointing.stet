// What the pointer and the wheel do on the map.
import extra/gestures
import ./cursor
import ./double_clicks
import ./fingers
import ./strokes { Stroke }
import ./tools
import ./viewport

// ## Where the user is pointing

// The pointer is at this pixel of the canvas.
var pixel: (F64, F64)? = none

// This is the place that's being pointed at, in meters.
pub live place = if cursor.is_shown {
  some(cursor.at)
} else if @pixel is some((x, y)) {
  some(viewport.camera.place_at(x, y))
} else {
  none
}

fn point(event: PointerEvent) {
  @pixel = (event.x, event.y)
  cursor.hide()
}

pub fn leave() { @pixel = none }

// ## What a press means

// What a press lands on. The canvas and its zoom buttons make up the map.
pub type Surface = canvas | zoom_buttons | elsewhere

// What the pointers on the map are doing. Only the next press changes that, so the finger that's
// left from a pinch still doesn't paint.
table Gesture         | uses_tool: Bool {
  tool                | true
  tool_unless_pinched | true
  camera              | false
  pinch               | false
}

// Returns what a press begins, or none if it makes no difference to the map. `is_alone` says that
// no other pointer is down on the map.
fn gesture_of(event: PointerEvent, surface: Surface, is_alone: Bool, is_pinch: Bool) -> Gesture? {
  if is_pinch { return :pinch }
  match surface {
    :canvas if not is_alone or event.button != 0 => :camera
    :canvas if event.touch => :tool_unless_pinched
    :canvas => :tool
    :zoom_buttons => :camera
    :elsewhere => none
  }
}

var gesture = Gesture.tool

// This only turns the events of the pointers on the map into motions and taps.
var pointers = gestures.Pointers.new()

// Each press on the page comes here once, wherever it lands.
pub fn press(event: PointerEvent, landed_on: Surface) {
  // The second half of a double click was aimed at a dialog, and not at what was behind it.
  double_clicks.press(event)
  surface = if double_clicks.is_ignoring { Surface.elsewhere } else { landed_on }
  if surface is :canvas { point(event) }
  if surface is not :elsewhere { @pointers.press(event) }
  if event.touch { fingers.land(event) }

  is_pinch = event.touch and fingers.are_pinching
  @gesture = gesture_of(event, surface, @pointers.count() <= 1, is_pinch) else return
  if @gesture is :tool_unless_pinched { strokes.hold_back() }
  if @gesture is :pinch { strokes.drop() }
}

// ## What the pointers on the map then do

pub fn move(event: PointerEvent) {
  point(event)
  motion = @pointers.move(event) else return
  if @gesture.uses_tool and tools.loaded_brush() is some(loaded) {
    from = viewport.camera.place_at(motion.x - motion.dx, motion.y - motion.dy)
    to = viewport.camera.place_at(motion.x, motion.y)
    strokes.paint(Stroke { brush: loaded, from, to, shown: viewport.shown })
  } else {
    viewport.follow(motion)
  }
}

pub fn lift(event: PointerEvent) {
  strokes.release()
  is_tap = @pointers.lift(event)
  if is_tap and @gesture.uses_tool {
    tools.tap(viewport.camera.place_at(event.x, event.y), viewport.shown)
  }
}

pub fn cancel(event: PointerEvent) {
  strokes.release()
  @pointers.cancel(event)
}

pub fn turn_wheel(event: PointerEvent) {
  point(event)
  event.prevent_default()
  viewport.follow(gestures.wheel(event, always_zooms: true))
}
