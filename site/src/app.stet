// The page. It steps the world and draws it on each frame.
import browser
import gpu
import ./picture/scene
import ./world { World }

// A hidden tab gets no frames, so a step is limited to this many seconds.
const longest_step = 0.1

var screen: HTMLCanvasElement? = none
var has_gpu: Bool? = none

// A browser may take its GPU away, as after a long sleep, and then have none for a while.
task find_gpu {
  loop {
    @has_gpu = await gpu.start()
    if @has_gpu == true {
      await gpu.lost()
      @has_gpu = none
    }

    await sleep(2s)
  }
}

task play {
  var world = World()
  var last_frame = await Window.next_frame()
  loop {
    now = await Window.next_frame()
    world.step(F32(min((now - last_frame) / 1000.0, longest_step)))
    last_frame = now
    if @has_gpu == true and @screen is some(canvas) { scene.draw(canvas, world) }
  }
}

view Page() {
  <main>
    <canvas
      class="sea"
      role="img"
      aria-label="Tokens streaming among twelve islands"
      on.mount={@screen = element}
    ></canvas>
    if @has_gpu == false { <p>"This page needs WebGPU."</p> }
  </main>
}
