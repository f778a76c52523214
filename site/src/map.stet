// The canvas, and the loop that runs the world and draws it.
import browser
import gpu
import graphics
import shading { vec2 }
import ./camera
import ./scene/scene { Scene }
import ./session

var screen: HTMLCanvasElement? = none
var has_gpu: Bool? = none

// A browser may take its GPU away, as after a long sleep, and then have none for a while. The world
// isn't kept on the GPU, so it carries on from where it was.
task find_gpu {
  loop {
    @has_gpu = await gpu.start()
    if @has_gpu == true {
      await gpu.lost()
      @has_gpu = none
    }

    await sleep(2s)
  }
}

task play {
  run while @has_gpu == true and @screen is some(canvas)

  town = Scene()
  var last_frame = await Window.next_frame()
  loop {
    now = await Window.next_frame()

    // A hidden tab gets no frames, so the gap is limited.
    session.advance(min(now - last_frame, 100.0) / 1000.0)
    last_frame = now
    graphics.resize_to_display(canvas)
    town.draw(canvas, camera.fitted(vec2(F32(canvas.width), F32(canvas.height))), session.world)
  }
}

pub view TownMap() {
  <div class="map">
    <canvas
      role="img"
      aria-label="A map of downtown. Cars that are circling for a space draw orange loops, and through traffic draws blue lines."
      on.mount={@screen = element}
    ></canvas>
    if @has_gpu == false { <p class="alert">"This page needs WebGPU."</p> }
  </div>
}
