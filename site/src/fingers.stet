// Which fingers are down, anywhere on the page, and whether any of them is part of a pinch.

// Two fingers that land within this time of each other make a pinch.
pub const pinch_time = 300ms

// `landed` is a time stamp, in milliseconds.
data Finger { id: Int, landed: F64, is_pinching: Bool }

pub type Fingers { down: List<Finger> = [] }

pub fn Fingers.new() -> Fingers { Fingers {} }

// A pinch lasts until both of its fingers have lifted.
pub fn Fingers.are_pinching(self) -> Bool { @down.any(finger => finger.is_pinching) }

pub fn Fingers.land(edit self, id: Int, now: F64) {
  var landing = Finger { id, landed: now, is_pinching: false }
  for edit other in @down {
    if now - other.landed <= F64(pinch_time.ms()) {
      other.is_pinching = true
      landing.is_pinching = true
    }
  }

  @down.push(landing)
}

pub fn Fingers.lift(edit self, id: Int) { @down.retain(finger => finger.id != id) }
