// Draws the town, from the ground up.
import browser
import gpu
import graphics { Frame, RenderPass }
import shading { Camera2d }
import ../world { World }
import ./cars { Body }
import ./ground
import ./lots
import ./roofs { Prop }
import ./view { View }

// These never change, so they stay on the GPU. Shadows fall on `lawns`, and under `buildings`.
pub type Scene { lawns: gpu.Buffer<Prop>, buildings: gpu.Buffer<Prop> }

pub fn Scene.new() -> Scene {
  props = lots.all_props()
  Scene {
    lawns: gpu.Buffer.of(props.filter(prop => prop.height == 0)),
    buildings: gpu.Buffer.of(props.filter(prop => prop.height > 0)),
  }
}

pub fn Scene.draw(self, canvas: HTMLCanvasElement, camera: Camera2d, world: World) {
  frame = Frame.new(canvas)
  seen = View(camera.size.y / F32(frame.height))
  bodies = gpu.Buffer.of(cars.bodies(world.study.yours.town.cars, world.study.now, world.lag()))
  frame.render_to_screen(view.backdrop, (edit pass) => {
    pass.camera = camera
    pass.fill(pixel => ground.color_at(pixel.position_2d(), seen))
    draw_props(edit pass, @lawns, seen)
    pass.draw_quads(
      bodies,
      :alpha,
      Body.quad,
      (pixel, body) => body.color_at(pixel.position_2d(), seen),
    )
    draw_shadows(edit pass, @buildings, seen)
    draw_props(edit pass, @buildings, seen)
  })
}

fn draw_props(edit pass: RenderPass, props: gpu.Buffer<Prop>, seen: View) {
  pass.draw_quads(
    props,
    :alpha,
    Prop.quad,
    (pixel, prop) => prop.color_at(pixel.position_2d(), seen),
  )
}

fn draw_shadows(edit pass: RenderPass, props: gpu.Buffer<Prop>, seen: View) {
  pass.draw_quads(
    props,
    :multiply,
    prop => prop.shadow_quad(seen),
    (pixel, prop) => prop.shadow_at(pixel.position_2d(), seen).opaque(),
  )
}
