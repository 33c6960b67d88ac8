// The controls below the sea.
import ../rules/channel { Link }
import ../sea/chart { title_of }
import ../sea/traffic { Current, fastest, slowest }
import ./state

pub view Controls() {
  live links = state.world.traffic.network.links()

  <footer class="controls">
    <div class="row channel">
      <select
        aria-label="Channel"
        value={state.chosen_on_the_sea().map(title_of) else ""}
        on.change={state.choose(@links.first_where(link => title_of(link) == value))}
      >
        <option value="">"Choose a channel"</option>
        for title in @links.map(title_of).sorted() { <option value={title}>{title}</option> }
      </select>
      if state.chosen is some(link) and state.world.traffic.current(link) is some(current) {
        <ChannelControls link={link} current={current}/>
      } else {
        <small class="hint">"or drag along one to change its speed."</small>
      }
    </div>
    <div class="row">
      <Switch
        label="Storm"
        is_on={state.world.traffic.is_stormy}
        on.switch={state.set_storm(value)}
      />
      <Switch label="Slow motion" is_on={state.is_slow} on.switch={state.set_slow(value)}/>
      <Switch
        label="Follow one"
        is_on={state.followed is not none}
        on.switch={state.set_following(value)}
      />
    </div>
  </footer>
}

view ChannelControls(link: Link, current: Current) {
  if current.is_closing {
    <small class="hint">
      if state.world.traffic.network.origin is none {
        "It's draining."
      } else {
        "It closes after this census."
      }
    </small>
    <button class="ghost small" on.click={state.open(link)}>"Keep it"</button>
  } else {
    <Speed link={link} current={current}/>
    <button class="ghost small" on.click={state.close(link)}>"Close it"</button>
  }
}

view Speed(link: Link, current: Current) {
  <input
    type="range"
    aria-label="Speed"
    min={slowest}
    max={fastest}
    value={current.notch}
    on.input={state.set_speed(link, value)}
  />
  <output>"{traffic.speed_at(F32(current.notch)).to_fixed(2)}×"</output>
}

view Switch(label: Str, is_on: Bool, on.switch: Bool) {
  <label>
    <input type="checkbox" role="switch" checked={is_on} on.change={on.switch(checked)}/>
    {label}
  </label>
}
