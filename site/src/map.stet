// The canvas, and the loop that runs the world and draws it.
import browser
import gpu
import graphics
import shading { vec2 }
import extra/zoomable/buttons
import ./brush
import ./cursor
import ./panel/tags { Tags }
import ./pointing
import ./scene/scene { Scene }
import ./session
import ./tools
import ./viewport

var screen: HTMLCanvasElement? = none
var has_gpu: Bool? = none
live pointed_at = if pointing.place is some(at) { brush.block_under(at) } else { none }

// A browser may take its GPU away, as after a long sleep, and then have none for a while. The world
// isn't kept on the GPU, so it carries on from where it was.
task find_gpu {
  loop {
    @has_gpu = await gpu.start()
    if @has_gpu == true {
      await gpu.lost()
      @has_gpu = none
    }

    await sleep(2s)
  }
}

task play {
  run while @has_gpu == true and @screen is some(canvas)

  town = Scene()
  var last_frame = await Window.next_frame()
  loop {
    now = await Window.next_frame()

    // A hidden tab gets no frames, so the gap is limited.
    session.advance(min(now - last_frame, 100.0) / 1000.0)
    last_frame = now
    graphics.resize_to_display(canvas)
    viewport.resize(vec2(F32(max(canvas.client_width, 1)), F32(max(canvas.client_height, 1))))
    town.draw(
      canvas,
      viewport.shown,
      session.world,
      tools.marks(pointing.place) + cursor.to_marks(),
    )
  }
}

// Whether the views below pass this press on themselves, so that the page mustn't do it again.
pub fn hears(press: PointerEvent) -> Bool {
  browser.event_of(press.handle)?.target_element?.closest("canvas, .zoom") is not none
}

pub view TownMap() {
  <div class="map">
    <canvas
      role="img"
      aria-label="A map of downtown. Cars that are circling for a space draw orange loops, and through traffic draws blue lines."
      on.mount={@screen = element}
      on.pointerdown={pointing.press(event, :canvas)}
      on.pointermove={pointing.move(event)}
      on.pointerup={pointing.lift(event)}
      on.pointercancel={pointing.cancel(event)}
      on.pointerleave={pointing.leave()}
      on.wheel={pointing.turn_wheel(event)}
      tabindex="0"
      on.keydown={cursor.press(event)}
      on.keyup={if event.key == "Tab" { cursor.show() }}
      on.blur={cursor.hide()}
      on.contextmenu={event.prevent_default()}
    ></canvas>
    if @has_gpu == true {
      <Tags camera={viewport.shown} pointed_at={@pointed_at}/>
      <ZoomButtons/>
    }
    if @has_gpu == false { <p class="alert">"This page needs WebGPU."</p> }
  </div>
}

// A finger on these is on the map too, and a mouse isn't. Their frame is just the canvas's, so it
// has the same pixels.
view ZoomButtons() {
  <div
    class="zoom"
    on.pointerdown={pointing.press(event, if event.touch { :zoom_buttons } else { :elsewhere })}
    on.pointermove={if event.touch { pointing.move(event) }}
    on.pointerup={if event.touch { pointing.lift(event) }}
    on.pointercancel={if event.touch { pointing.cancel(event) }}
    on.pointerleave={pointing.leave()}
  >
    <buttons.Buttons
      can_zoom_in={viewport.camera.can_zoom_in()}
      can_zoom_out={viewport.camera.can_zoom_out()}
      on.zoom={viewport.zoom_by(value)}
    />
  </div>
}
