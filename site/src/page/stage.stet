// The main canvas, with the islands' names over it.
import browser
import shading { Vec2, vec2 }
import ../picture/lens { Lens }
import ../picture/scene
import ../sea/chart { Isle }
import ./state

var screen: HTMLCanvasElement? = none

// In CSS pixels, as the pointer and the labels are.
var size = vec2(1, 1)
live lens = Lens.fitting(@size)

pub fn draw() {
  canvas = @screen else return
  @size = vec2(F32(canvas.client_width), F32(canvas.client_height))
  scene.draw(canvas, state.world)
}

fn point_of(event: PointerEvent) -> Vec2 { @lens.point_under(vec2(F32(event.x), F32(event.y))) }

fn tap(point: Vec2) {
  if chart.island_at(point) is some(island) { state.touch(island) }
}

pub view Stage() {
  <div class="stage">
    <canvas
      class="sea"
      role="img"
      aria-label="Tokens streaming among twelve islands"
      on.mount={@screen = element}
      on.pointerup={tap(point_of(event))}
    ></canvas>
    for isle in Isle.all { <Label isle={isle}/> }
  </div>
}

// An island's name, and how many tokens it held when it recorded.
view Label(isle: Isle) {
  live at = @lens.pixel_of(isle.label_position())
  live recorded = state.world.survey?.count_at(:island(Int(isle)))

  <button
    class="plain isle"
    aria-label="Count from {isle.title}"
    style.left="{@at.x}px"
    style.top="{@at.y}px"
    on.click={state.touch(Int(isle))}
  >
    {isle.title}
    if @recorded is some(count) { <small>{count.with_commas()}</small> }
  </button>
}
