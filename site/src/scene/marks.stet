// Plain shapes that are drawn over the map, to point things out.
import shading { Quad, Rgb, Rgba, Vec2 }
import ./shapes
import ./view { View }

// This is a rounded rectangle, which may be turned. With no `line`, it's filled in, and otherwise
// it's outlined that many meters wide.
pub data Mark {
  center: Vec2,
  half_size: Vec2,
  color: Rgba,
  corner: F32 = 0,
  line: F32 = 0,
  facing: Vec2 = shading.vec2(1, 0),
}

pub fn dot(center: Vec2, radius: F32, color: Rgb) -> Mark {
  Mark { center, half_size: shading.vec2(radius, radius), color: color.opaque(), corner: radius }
}

pub fn line(from: Vec2, to: Vec2, width: F32, color: Rgba) -> Mark {
  Mark {
    center: from.mix(to, 0.5),
    half_size: shading.vec2((to - from).length() + width, width) / 2,
    color,
    corner: width / 2,
    facing: (to - from).normalize() else shading.vec2(1, 0),
  }
}

pub fn Mark.quad(self, view: View) -> Quad {
  reach = @half_size + @line + view.pixel * 2
  Quad { center: @center, across: @facing * reach.x, down: @facing.perpendicular() * reach.y }
}

pub fn Mark.color_at(self, at: Vec2, view: View) -> Rgba {
  local = shading.vec2((at - @center).dot(@facing), (at - @center).dot(@facing.perpendicular()))
  edge = shapes.box(local, @half_size, @corner)
  shape = if @line > 0 { edge.abs() - max(@line, view.pixel) / 2 } else { edge }
  @color.rgb().with_alpha(@color.a * view.cover(shape))
}
