// The census and the naive count, side by side, each with its print and its figures.
import browser
import icons { Icon }
import ../picture/plate
import ../picture/print
import ../rules/audit { Audit }
import ../sea/survey { Method }
import ./state
import ./story
import ./timeline

pub view Plates() {
  <aside class="plates">
    for method in Method.all { <Plate method={method}/> }
  </aside>
}

table explanation(method: Method) -> Str {
  :census => "Each island records as its first marker arrives."
  :naive  => "A clerk counts one island and its channels at a time."
}

view Plate(method: Method) {
  live figures = state.world.survey?.audit(method) else Audit {}
  live is_finished = state.world.survey?.is_finished(method) else false

  <section class="plate {method.name}" aria-label={method.title}>
    <header><h2>{method.title}</h2><strong>{@figures.total.with_commas()}</strong></header>
    if state.followed is some(token) {
      sightings = state.world.survey?.sightings(method, token) else []
      <p class="fate">{story.of_token(token, sightings, @is_finished)}</p>
    } else {
      <p>{explanation(method)}</p>
    }
    <button
      class="plain"
      aria-label="Enlarge the {method.title.lower_ascii()}'s print"
      aria-pressed={state.enlarged == method}
      disabled={state.world.survey is none}
      on.click={state.toggle_enlarged(method)}
    >
      <Print method={method}/>
      <Icon name={if state.enlarged == method { icons.minimize_2 } else { icons.maximize_2 }}/>
    </button>
    <ul class="key">
      <li class="frozen">"{(@figures.total - @figures.doubles).with_commas()} found"</li>
      <li class="doubled" class.nil={@figures.doubles == 0}>
        "{@figures.doubles.with_commas()} doubles"
      </li>
      if @is_finished {
        <li class="missed" class.nil={@figures.missed == 0}>
          "{@figures.missed.with_commas()} missed"
        </li>
      }
    </ul>
  </section>
}

// A print is only drawn when it changes, or when the window or the timeline resizes it.
view Print(method: Method) {
  var screen: HTMLCanvasElement? = none
  live links = state.world.traffic.network.links()
  live patches = if state.world.survey is some(latest) {
    print.patches_of(latest, method)
  } else {
    []
  }

  task draw {
    run while state.has_gpu == true and @screen is some(canvas)
    restart on @links, @patches, timeline.is_open

    await next_draw()
    loop {
      plate.draw(canvas, @links, @patches)
      await Window.wait_for(["resize"])
    }
  }

  <canvas role="img" aria-label="{method.title}'s print" on.mount={@screen = element}></canvas>
}
