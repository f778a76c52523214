// What the keys do on the map. The arrows move a cursor, and Enter uses the tool there.
import shading { Vec2, vec2, white }
import extra/gestures
import ./brush
import ./camera { is_in_sight }
import ./scene/layout
import ./scene/marks { Mark }
import ./tools
import ./viewport

// The cursor keeps its place, in meters, while it's hidden.
pub var at = layout.downtown_size / 2
pub var is_shown = false

// A step goes from the middle of a block to a curb, and from there to the curb across the street. A
// nudge is short enough to pick out one car.
const step = layout.pitch / 3
const nudge: F32 = 3

table direction_of(key: Str) -> Vec2? {
  "ArrowLeft"  => vec2(-1, 0)
  "ArrowRight" => vec2(1, 0)
  "ArrowUp"    => vec2(0, -1)
  "ArrowDown"  => vec2(0, 1)
  else         => none
}

pub fn press(event: KeyEvent) {
  if event.ctrl or event.alt or event.meta { return }
  if direction_of(event.key) is some(direction) {
    show()
    next = @at + direction * (if event.shift { nudge } else { step })
    if brush.block_under(next) is not none { @at = next }
  } else if event.key is "Enter" | " " {
    // Nothing is painted at a cursor that the user hasn't seen.
    if @is_shown { tools.tap(@at, viewport.shown) } else { show() }
  } else {
    motion =
      gestures.key(event, F64(viewport.camera.size.x), F64(viewport.camera.size.y)) else return
    viewport.follow(motion)
  }

  event.prevent_default()
  if @is_shown { viewport.center_on(@at) }
}

// If the map has been moved away from the cursor, that starts again in the middle.
pub fn show() {
  if not is_in_sight(@at, viewport.shown) { @at = viewport.camera.center() }
  @is_shown = true
}

pub fn hide() { @is_shown = false }

pub fn to_marks() -> List<Mark> {
  if not @is_shown { return [] }
  [Mark { ..marks.dot(@at, 4, white), line: 1 }, marks.dot(@at, 0.8, white)]
}
