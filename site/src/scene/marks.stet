// Plain shapes that are drawn over the map, to point things out.
import shading { Quad, Rgba, Vec2 }
import ./shapes
import ./view { View }

// This is a rounded rectangle, which may be turned. With no `line`, it's filled in, and otherwise
// it's outlined that many meters wide.
pub data Mark {
  center: Vec2,
  half_size: Vec2,
  color: Rgba,
  corner: F32 = 0,
  line: F32 = 0,
  facing: Vec2 = shading.vec2(1, 0),
}

pub fn Mark.quad(self, view: View) -> Quad {
  reach = @half_size + @line + view.pixel * 2
  Quad { center: @center, across: @facing * reach.x, down: @facing.perpendicular() * reach.y }
}

pub fn Mark.color_at(self, at: Vec2, view: View) -> Rgba {
  local = shading.vec2((at - @center).dot(@facing), (at - @center).dot(@facing.perpendicular()))
  edge = shapes.box(local, @half_size, @corner)
  shape = if @line > 0 { edge.abs() - max(@line, view.pixel) / 2 } else { edge }
  @color.rgb().with_alpha(@color.a * view.cover(shape))
}
