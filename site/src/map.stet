// The canvas, and the loop that runs the world and draws it.
import browser
import gpu
import graphics
import shading { Vec2, vec2 }
import ./camera
import ./panel/tags { Tags }
import ./scene/scene { Scene }
import ./session
import ./tools

var screen: HTMLCanvasElement? = none
var has_gpu: Bool? = none

// This is the size of the canvas, in the page's pixels.
var size = vec2(1, 1)
live shown = camera.fitted(@size)

// A browser may take its GPU away, as after a long sleep, and then have none for a while. The world
// isn't kept on the GPU, so it carries on from where it was.
task find_gpu {
  loop {
    @has_gpu = await gpu.start()
    if @has_gpu == true {
      await gpu.lost()
      @has_gpu = none
    }

    await sleep(2s)
  }
}

task play {
  run while @has_gpu == true and @screen is some(canvas)

  town = Scene()
  var last_frame = await Window.next_frame()
  loop {
    now = await Window.next_frame()

    // A hidden tab gets no frames, so the gap is limited.
    session.advance(min(now - last_frame, 100.0) / 1000.0)
    last_frame = now
    graphics.resize_to_display(canvas)
    @size = vec2(F32(max(canvas.client_width, 1)), F32(max(canvas.client_height, 1)))
    town.draw(canvas, @shown, session.world, tools.marks())
  }
}

fn place_of(event: PointerEvent) -> Vec2 {
  @shown.top_left + vec2(F32(event.x), F32(event.y)) / @size * @shown.size
}

pub view TownMap() {
  <div class="map">
    <canvas
      role="img"
      aria-label="A map of downtown. Cars that are circling for a space draw orange loops, and through traffic draws blue lines."
      on.mount={@screen = element}
      on.pointerdown={if event.button == 0 { tools.press(place_of(event)) }}
      on.pointermove={tools.move(place_of(event))}
      on.pointerup={tools.lift()}
      on.pointercancel={tools.lift()}
      on.pointerleave={tools.leave()}
    ></canvas>
    if @has_gpu == true { <Tags camera={@shown}/> }
    if @has_gpu == false { <p class="alert">"This page needs WebGPU."</p> }
  </div>
}
