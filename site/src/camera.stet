// Which part of the town the canvas shows.
import shading { Camera2d, Vec2, vec2 }
import extra/gestures { Motion }
import extra/zoomable/zoom { Extent, Zoom }
import ./scene/layout

// This many meters show around downtown, when the whole of it is in view.
const margin: F32 = 24
const whole = layout.downtown_size + 2 * margin
const closest = 6.0

// `size` is the canvas's, in the page's pixels.
pub data Camera { size: Vec2 = vec2(1, 1), zoom: Zoom = Zoom.new() }

fn Camera.extents(self) -> (Extent, Extent) {
  fitted = whole * min(@size.x / whole.x, @size.y / whole.y)
  (Extent(F64(@size.x), F64(fitted.x)), Extent(F64(@size.y), F64(fitted.y)))
}

pub fn Camera.follow(edit self, motion: Motion) {
  (across, down) = @extents()
  @zoom.follow(motion, across, down, closest)
}

pub fn Camera.zoom_by(edit self, scale: F64) {
  @follow(Motion { x: F64(@size.x) / 2.0, y: F64(@size.y) / 2.0, scale })
}

pub fn Camera.center(self) -> Vec2 { @place_at(F64(@size.x) / 2.0, F64(@size.y) / 2.0) }

// Brings a place as near to the middle of the canvas as the map's edges allow.
pub fn Camera.center_on(edit self, at: Vec2) {
  shift = (@center() - at) / @shown().size * @size
  @follow(Motion {
    x: F64(@size.x) / 2.0,
    y: F64(@size.y) / 2.0,
    dx: F64(shift.x),
    dy: F64(shift.y),
  })
}

pub fn Camera.can_zoom_in(self) -> Bool { @zoom.scale < closest }

pub fn Camera.can_zoom_out(self) -> Bool { @zoom.scale > 1.0 }

// Returns the place, in meters, that's drawn at this pixel.
pub fn Camera.place_at(self, x: F64, y: F64) -> Vec2 {
  (across, down) = @extents()
  share_across = zoom.point_at(x, @zoom.x, @zoom.scale, across)
  share_down = zoom.point_at(y, @zoom.y, @zoom.scale, down)
  vec2(F32(share_across), F32(share_down)) * whole - margin
}

pub fn Camera.shown(self) -> Camera2d {
  top_left = @place_at(0.0, 0.0)
  Camera2d { top_left, size: @place_at(F64(@size.x), F64(@size.y)) - top_left }
}

pub fn is_in_sight(at: Vec2, shown: Camera2d) -> Bool {
  local = at - shown.top_left
  0 <= local.x <= shown.size.x and 0 <= local.y <= shown.size.y
}
