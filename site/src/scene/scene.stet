// Draws the town, from the ground up.
import browser
import gpu
import graphics { Frame, RenderPass, Texture }
import shading { Camera2d, rgba, transparent }
import ../world { World }
import ./cars { Body }
import ./curbs { Curb }
import ./gardens { Bed }
import ./ground
import ./lots
import ./marks { Mark }
import ./roofs { Prop }
import ./signals
import ./spotlight
import ./trails { Stitch }
import ./view { View }
import ./walkers

// These never change, so they stay on the GPU. Shadows fall on `lawns`, and under `buildings`.
pub type Scene { lawns: gpu.Buffer<Prop>, buildings: gpu.Buffer<Prop> }

pub fn Scene.new() -> Scene {
  props = lots.all_props()
  Scene {
    lawns: gpu.Buffer.of(props.filter(prop => prop.height == 0)),
    buildings: gpu.Buffer.of(props.filter(prop => prop.height > 0)),
  }
}

pub fn Scene.draw(
  self,
  canvas: HTMLCanvasElement,
  camera: Camera2d,
  world: World,
  overlay: [Mark],
) {
  var frame = Frame.new(canvas)
  seen = View(camera.size.y / F32(frame.height), world.study.now)
  stitches = gpu.Buffer.of(world.trails.stitches)
  loose_ends = world.trails.loose_ends(world.study.yours.town.cars, world.study.now, world.lag())
  now = i32.wrap(world.study.now)
  heat = draw_heat(edit frame, camera, stitches, now)

  frame.render_to_screen(view.backdrop, (edit pass) => {
    pass.camera = camera
    pass.fill(pixel => ground.color_at(pixel.position_2d(), seen))
    draw_props(edit pass, @lawns, seen)
    draw_shadows(edit pass, @buildings, seen)
    draw_curbs(edit pass, curbs.all_curbs(world.study.yours.meters.blocks), seen)
    draw_gardens(edit pass, world.gardens.beds(world.study.yours.town.spots), seen)
    draw_props(edit pass, @buildings, seen)
    pass.fill_with_alpha(:premultiplied, pixel => trails.glow(pixel.sample(heat, pixel.uv).r))
    draw_threads(edit pass, stitches, now, seen)
    draw_threads(edit pass, gpu.Buffer.of(loose_ends), now, seen)
    draw_marks(edit pass, street_life(world, seen), seen)
    draw_cars(edit pass, world, seen)
    draw_marks(edit pass, overlay + spotlight_of(world), seen)
  })
}

// The glow is soft, so it's added up in a picture that's a sixth as wide as the screen.
fn draw_heat(
  edit frame: Frame,
  camera: Camera2d,
  stitches: gpu.Buffer<Stitch>,
  now: i32,
) -> Texture {
  frame.render_to_texture(
    frame.width.ceil_div(6),
    frame.height.ceil_div(6),
    transparent,
    (edit pass) => {
      pass.camera = camera
      pass.draw_quads(
        stitches,
        :sum,
        Stitch.glow_quad,
        (pixel, stitch) => rgba(stitch.heat_at(pixel.uv, now), 0, 0, 0),
      )
    },
  )
}

fn draw_threads(edit pass: RenderPass, stitches: gpu.Buffer<Stitch>, now: i32, seen: View) {
  pass.draw_quads(
    stitches,
    :premultiplied,
    stitch => stitch.quad(now, seen),
    (pixel, stitch) => stitch.color_at(pixel.uv, now, seen),
  )
}

fn draw_curbs(edit pass: RenderPass, all: [Curb], seen: View) {
  pass.draw_quads(
    gpu.Buffer.of(all),
    :premultiplied,
    Curb.quad,
    (pixel, curb) => curb.color_at(pixel.position_2d(), seen),
  )
}

fn draw_gardens(edit pass: RenderPass, beds: [Bed], seen: View) {
  pass.draw_quads(
    gpu.Buffer.of(beds),
    :alpha,
    Bed.quad,
    (pixel, bed) => bed.color_at(pixel.position_2d(), seen),
  )
}

fn street_life(world: World, seen: View) -> List<Mark> {
  now = world.study.now
  signals.all_signals(now, seen)
    + walkers.all_walkers(world.study.yours.town.cars, now, world.lag())
}

fn spotlight_of(world: World) -> List<Mark> {
  followed = world.followed else return []
  spotlight.marks_for(followed.car, world.study.now, world.lag())
}

fn draw_marks(edit pass: RenderPass, all: [Mark], seen: View) {
  pass.draw_quads(
    gpu.Buffer.of(all),
    :alpha,
    mark => mark.quad(seen),
    (pixel, mark) => mark.color_at(pixel.position_2d(), seen),
  )
}

fn draw_cars(edit pass: RenderPass, world: World, seen: View) {
  bodies = gpu.Buffer.of(cars.bodies(world.study.yours.town.cars, world.study.now, world.lag()))
  pass.draw_quads(
    bodies,
    :add,
    body => body.beam_quad(seen),
    (pixel, body) => body.beam_at(pixel.position_2d(), seen),
  )
  pass.draw_quads(
    bodies,
    :alpha,
    Body.quad,
    (pixel, body) => body.color_at(pixel.position_2d(), seen),
  )
}

fn draw_props(edit pass: RenderPass, props: gpu.Buffer<Prop>, seen: View) {
  pass.draw_quads(
    props,
    :alpha,
    Prop.quad,
    (pixel, prop) => prop.color_at(pixel.position_2d(), seen),
  )
}

fn draw_shadows(edit pass: RenderPass, props: gpu.Buffer<Prop>, seen: View) {
  pass.draw_quads(
    props,
    :multiply,
    prop => prop.shadow_quad(seen),
    (pixel, prop) => prop.shadow_at(pixel.position_2d(), seen).opaque(),
  )
}
