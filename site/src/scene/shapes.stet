// Each shape is a function that gives a point's distance from its edge, which is negative inside.
import shading { Vec2, modulo }

pub fn box(point: Vec2, half_size: Vec2, corner: F32) -> F32 {
  beyond = point.abs() - half_size + corner
  beyond.max(Vec2.zero()).length() + min(max(beyond.x, beyond.y), 0) - corner
}

// This is a stripe of the given width around each multiple of `period`.
pub fn stripes(x: F32, period: F32, width: F32) -> F32 {
  (modulo(x + period / 2, period) - period / 2).abs() - width / 2
}
