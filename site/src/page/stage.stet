// The main canvas, with the islands' names over it.
import browser
import shading { Vec2, vec2 }
import extra/zoomable/buttons { Buttons }
import ../picture/scene { Viewpoint }
import ../sea/chart { Isle }
import ../sea/survey { Method }
import ./digging
import ./guide
import ./hand
import ./state
import ./viewport

var screen: HTMLCanvasElement? = none

fn mount(canvas: HTMLCanvasElement) {
  @screen = canvas
  hand.reset()
}

pub fn draw() {
  canvas = @screen else return
  viewport.resize(vec2(F32(canvas.client_width), F32(canvas.client_height)))
  scene.draw(canvas, state.world, Viewpoint {
    zoom: viewport.zoom,
    enlarged: state.enlarged,
    followed: state.followed,
    chosen: state.chosen,
    hovered: hand.hovered,
    draft: hand.draft,
  })
}

pub view Stage() {
  <div
    class="stage"
    role="group"
    aria-label="The sea"
    tabindex="0"
    on.keydown={hand.press_key(event)}
  >
    <Sea/>
    <div class="legend">
      <guide.Key is_naive={state.enlarged == Method.naive}/>
      <digging.Dig/>
      <Buttons
        can_zoom_in={viewport.can_zoom_in}
        can_zoom_out={viewport.is_zoomed_in}
        on.zoom={viewport.zoom_by(value)}
      />
    </div>
  </div>
}

// The frame hears the pointers, so that those on the names are among them.
view Sea() {
  <div
    class="waters"
    class.pointing={hand.hovered is not none}
    on.pointerdown={hand.press(event)}
    on.pointermove={hand.move(event)}
    on.pointerup={hand.lift(event)}
    on.pointercancel={hand.cancel(event)}
    on.pointerleave={hand.leave()}
    on.wheel.prevent={hand.turn_wheel(event)}
  >
    <canvas
      class="sea"
      role="img"
      aria-label="Tokens streaming among twelve islands"
      on.mount={mount(element)}
    ></canvas>
    for isle in Isle.all { <Label isle={isle}/> }
  </div>
}

// An island's name, and how many tokens were counted on it.
view Label(isle: Isle) {
  live at = viewport.lens.pixel_of(isle.label_position())
  live recorded = state.world.survey?.count_at(state.enlarged else :census, :island(Int(isle)))

  <button
    class="plain isle"
    aria-label="Count from {isle.title}"
    data-island={Int(isle)}
    style.left="{@at.x}px"
    style.top="{@at.y}px"
    on.click={hand.click_name(event, Int(isle))}
  >
    {isle.title}
    if @recorded is some(count) { <small>{count.with_commas()}</small> }
  </button>
}
