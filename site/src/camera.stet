// Which part of the town the canvas shows.
import shading { Camera2d, Vec2 }
import ./scene/layout

// This many meters show around downtown.
const margin: F32 = 24

// Returns the view that fits all of downtown into a canvas of this size.
pub fn fitted(size: Vec2) -> Camera2d {
  wanted = layout.downtown_size + 2 * margin
  shown = size * max(wanted.x / size.x, wanted.y / size.y)
  Camera2d { top_left: (layout.downtown_size - shown) / 2, size: shown }
}
