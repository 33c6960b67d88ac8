// What the page knows, and what a person can do to it.
import gpu
import ../rules/channel { Link }
import ../rules/tokens { Token }
import ../sea/chart
import ../sea/survey { Method }
import ../sea/traffic { Notch }
import ../world { World }

const slow_motion: F32 = 0.25

pub var world = World()

// The timeline can choose a channel that's gone from the sea.
pub var chosen: Link? = none

pub var is_slow = false
pub var has_gpu: Bool? = none

// The count whose print fills the sea, with the traffic dimmed over it.
pub var enlarged: Method? = none

// The token that's picked out from the crowd.
pub var followed: Token? = none

// When an island was last touched, by the viewer's clock.
var touched_at = Clock.monotonic()

// A browser may take its GPU away, as after a long sleep, and then have none for a while.
task find_gpu {
  loop {
    @has_gpu = await gpu.start()
    if @has_gpu == true {
      await gpu.lost()
      @has_gpu = none
    }

    await sleep(2s)
  }
}

pub fn chosen_on_the_sea() -> Link? {
  if @chosen is some(link) and @world.traffic.current(link) is not none { link } else { none }
}

pub fn step(seconds: F32) {
  was_on_the_sea = chosen_on_the_sea() is not none
  @world.step(if @is_slow { seconds * slow_motion } else { seconds })
  @world.age_notice(Clock.monotonic() - @touched_at)
  if was_on_the_sea and chosen_on_the_sea() is none { @chosen = none }
}

pub fn touch(island: Size) {
  @world.touch(island)
  @touched_at = Clock.monotonic()
  @enlarged = none
}

// The timeline is left empty, so it can't keep a channel chosen that's gone from the sea.
pub fn call_off() {
  if not @world.can_call_off() { return }
  @world.call_off()
  @enlarged = none
  @chosen = chosen_on_the_sea()
}

pub fn toggle_enlarged(method: Method) {
  @enlarged = if @enlarged == method { none } else { method }
}

pub fn choose(link: Link?) { @chosen = link }

pub fn set_speed(link: Link, notch: Notch) { @world.set_speed(link, notch) }

pub fn open(link: Link) {
  @world.open(link)
  @chosen = link
}

pub fn close(link: Link) { @world.close(link) }

pub fn set_storm(is_on: Bool) { @world.set_storm(is_on) }

pub fn set_slow(is_on: Bool) { @is_slow = is_on }

pub fn set_following(is_on: Bool) {
  @followed = if is_on { Token(Random.below(chart.token_count)) } else { none }
}
