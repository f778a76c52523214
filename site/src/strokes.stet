// Strokes on their way to the town. While a second finger could still make a pinch, the first one's
// are held back, and not painted and undone, since drivers would act on them meanwhile.
import browser
import shading { Camera2d, Vec2 }
import ./brush { Brush }
import ./fingers { pinch_time }
import ./session

pub data Stroke { brush: Brush, from: Vec2, to: Vec2, shown: Camera2d }

// This is none while strokes are painted at once.
var held: List<Stroke>? = none

pub fn paint(stroke: Stroke) {
  if edit @held is some(held) {
    held.push(stroke)
  } else {
    session.paint(stroke.brush, stroke.from, stroke.to, stroke.shown)
  }
}

// Holds strokes back until it's too late for a pinch, unless they're released or dropped first.
pub action hold_back() {
  restart if running

  @held = []
  await sleep(pinch_time)

  // A busy page may not yet have heard of a finger that landed in time. It will by its next frame.
  _ = await Window.next_frame()
  release()
}

pub fn release() {
  released = @held.take() else return
  for stroke in released { paint(stroke) }
}

pub fn drop() { @held = none }
