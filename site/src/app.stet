// The page. It steps the world and draws it on each frame.
import browser
import gpu
import shading { Vec2, vec2 }
import ./picture/lens { Lens }
import ./picture/scene
import ./state

// A hidden tab gets no frames, so a step is limited to this many seconds.
const longest_step = 0.1

var screen: HTMLCanvasElement? = none
var has_gpu: Bool? = none

// A browser may take its GPU away, as after a long sleep, and then have none for a while.
task find_gpu {
  loop {
    @has_gpu = await gpu.start()
    if @has_gpu == true {
      await gpu.lost()
      @has_gpu = none
    }

    await sleep(2s)
  }
}

task play {
  var last_frame = await Window.next_frame()
  loop {
    now = await Window.next_frame()
    state.step(F32(min((now - last_frame) / 1000.0, longest_step)))
    last_frame = now
    if @has_gpu == true and @screen is some(canvas) { scene.draw(canvas, state.world) }
  }
}

fn point_of(event: PointerEvent) -> Vec2 {
  Lens.fitting(vec2(F32(event.width), F32(event.height)))
    .point_under(vec2(F32(event.x), F32(event.y)))
}

view Page() {
  <main>
    <canvas
      class="sea"
      role="img"
      aria-label="Tokens streaming among twelve islands"
      on.mount={@screen = element}
      on.pointerup={state.tap(point_of(event))}
    ></canvas>
    if @has_gpu == false { <p>"This page needs WebGPU."</p> }
  </main>
}
