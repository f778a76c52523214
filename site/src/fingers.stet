// Which fingers are down, anywhere on the page, and whether any of them is part of a pinch.
import browser

// Two fingers that land within this time of each other make a pinch.
pub const pinch_time = 300ms

// `landed` is a time stamp, in milliseconds.
data Finger { id: Int, landed: F64, is_pinching: Bool }

var down = List<Finger>()

// A pinch lasts until both of its fingers have lifted.
pub live are_pinching = @down.any(finger => finger.is_pinching)

pub fn land(event: PointerEvent) {
  var landing = Finger { id: event.id, landed: event.time_stamp, is_pinching: false }
  for edit other in @down {
    if landing.landed - other.landed <= F64(pinch_time.ms()) {
      other.is_pinching = true
      landing.is_pinching = true
    }
  }

  @down.push(landing)
}

pub fn lift(event: PointerEvent) { @down.retain(finger => finger.id != event.id) }

// A finger that has begun to scroll the page is still down, but its pointer will never lift. It's
// forgotten once the screen is clear.
task forget_fingers {
  window.on_touchend(event => forget_if_clear(event))
  window.on_touchcancel(event => forget_if_clear(event))
  await until false
}

fn forget_if_clear(event: TouchEvent) {
  if event.touches.is_empty() { @down = [] }
}
