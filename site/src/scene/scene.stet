// Draws the town, from the ground up.
import browser
import graphics { Frame }
import shading { Camera2d }
import ./ground
import ./view { View }

pub fn draw(canvas: HTMLCanvasElement, camera: Camera2d) {
  frame = Frame.new(canvas)
  seen = View(camera.size.y / F32(frame.height))
  frame.render_to_screen(view.backdrop, (edit pass) => {
    pass.camera = camera
    pass.fill(pixel => ground.color_at(pixel.position_2d(), seen))
  })
}
