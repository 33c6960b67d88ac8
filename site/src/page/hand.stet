// What the pointer does on the sea.
import shading { Vec2, vec2 }
import extra/gestures
import ../picture/lens { Lens }
import ../rules/channel { Link }
import ../rules/network { Place }
import ../sea/traffic { Notch }
import ./pointing
import ./state

// What a press took hold of.
type Grip = sea | island(Size) | channel(link: Link, at: Vec2, notch: Notch)

var pointers = gestures.Pointers()
var grip = Grip.sea
pub var hovered: Place? = none

// The canvas's size in CSS pixels, which the pointer and the labels are measured in.
var size = vec2(1, 1)
pub live lens = Lens.fitting(@size)

pub fn resize(size: Vec2) { @size = size }

fn point_of(event: PointerEvent) -> Vec2 { @lens.point_under(vec2(F32(event.x), F32(event.y))) }

fn place_under(event: PointerEvent) -> Place? {
  pointing.place_at(point_of(event), state.world.traffic.network.links())
}

pub fn press(event: PointerEvent) {
  @pointers.press(event)
  @grip = match place_under(event) {
    some(:island(island)) => :island(island)
    some(:channel(link)) if state.world.traffic.current(link) is some(current) =>
      :channel(link, point_of(event), current.notch)
    else => :sea
  }
}

pub fn move(event: PointerEvent) {
  @hovered = place_under(event)
  if @pointers.move(event) is none { return }
  if @grip is :channel(link, at, notch) {
    state.choose(link)
    state.set_speed(link, pointing.dragged_speed(link, notch, at, point_of(event)))
  }
}

pub fn lift(event: PointerEvent) {
  if @pointers.lift(event) { tap() }
}

fn tap() {
  match @grip {
    :island(island) => state.touch(island)
    :channel(link, _, _) => state.choose(link)
    :sea => state.choose(none)
  }
}

pub fn cancel(event: PointerEvent) { @pointers.cancel(event) }

pub fn leave() { @hovered = none }
