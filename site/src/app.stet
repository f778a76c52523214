// The page: it runs the world, and draws it on each frame.
import browser
import gpu
import graphics
import shading { vec2 }
import ./camera
import ./scene/scene { Scene }
import ./world { World }

var screen: HTMLCanvasElement? = none
var has_gpu: Bool? = none

// Someone who has asked their device for less motion gets a still town, until they press Play.
var is_paused = Window.matches_media("(prefers-reduced-motion: reduce)")

// A browser may take its GPU away, as after a long sleep, and then have none for a while.
task find_gpu {
  loop {
    @has_gpu = await gpu.start()
    if @has_gpu == true {
      await gpu.lost()
      @has_gpu = none
    }

    await sleep(2s)
  }
}

task play {
  run while @has_gpu == true and @screen is some(canvas)

  var world = World(1)
  town = Scene()
  var last_frame = await Window.next_frame()
  loop {
    now = await Window.next_frame()

    // A hidden tab gets no frames, so the gap is limited.
    if not @is_paused { world.advance(min(now - last_frame, 100.0) / 1000.0) }
    last_frame = now
    graphics.resize_to_display(canvas)
    town.draw(canvas, camera.fitted(vec2(F32(canvas.width), F32(canvas.height))), world)
  }
}

view Page() {
  <main>
    <canvas role="img" aria-label="A map of downtown" on.mount={@screen = element}></canvas>
    <button on.click={@is_paused = not @is_paused}>
      if @is_paused { "Play" } else { "Pause" }
    </button>
    if @has_gpu == false { <p>"This page needs WebGPU."</p> }
  </main>
}
