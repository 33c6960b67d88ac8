// The page. It steps the world and draws it on each frame.
import ./page/controls
import ./page/guide
import ./page/plates
import ./page/stage
import ./page/state
import ./page/story
import ./page/timeline

// A hidden tab gets no frames, so a step is limited to this many seconds.
const longest_step = 0.1

task play {
  var last_frame = await Window.next_frame()
  loop {
    now = await Window.next_frame()
    state.step(F32(min((now - last_frame) / 1000.0, longest_step)))
    last_frame = now
    if state.has_gpu == true { stage.draw() }
  }
}

view Page() {
  live news = story.tell(state.world, state.enlarged)

  <main class="world dark" class.with-timeline={timeline.is_open}>
    <header>
      <h1>"Count Them While They Move"</h1>
      // This takes the focus when a button that has it goes.
      <div class="buttons" tabindex="-1">
        if state.world.can_call_off() {
          <button class="small call-off" on.click={state.call_off()}>"Call it off"</button>
        }
        <timeline.Toggle/>
        <guide.Help/>
      </div>
      <p
        class="story"
        class.refused={state.world.notice is not none}
        role="status"
        data-longest={story.longest}
      >
        <span>{@news}</span>
      </p>
    </header>
    if state.has_gpu == false {
      <p class="empty">"This page needs WebGPU."</p>
    } else {
      <stage.Stage/>
    }
    <controls.Controls/>
    <div class="counts">
      <plates.Plates/>
      if timeline.is_open { <timeline.Timeline/> }
    </div>
  </main>
}
