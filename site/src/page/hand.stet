// What the pointer and the keys do on the sea.
import browser
import shading { Vec2, vec2 }
import extra/gestures
import ../rules/channel { Link }
import ../rules/network { Place }
import ../sea/route { Route }
import ../sea/traffic { Notch }
import ./pointing { Sight }
import ./state
import ./viewport

// How many pixels a press on an island or its name may slip, and still be a touch.
const touch_slack: F32 = 16

// What a press took hold of. Once it has slipped too far it's a drag, even if it comes back.
type Grip =
  | sea
  | island(island: Size, pressed_at: Vec2)
  | dig(from: Size)
  | channel(link: Link, at: Vec2, notch: Notch)

var pointers = gestures.Pointers()
var grip = Grip.sea
pub var hovered: Place? = none

// The channel that's being dragged out from an island.
pub var draft: Route? = none

fn pixel_of(event: PointerEvent) -> Vec2 { vec2(F32(event.x), F32(event.y)) }

fn point_of(event: PointerEvent) -> Vec2 { viewport.lens.point_under(pixel_of(event)) }

fn sight_of(event: PointerEvent) -> Sight {
  viewport.sight(pixel_of(event) - vec2(F32(event.client_x), F32(event.client_y)))
}

// The sea also hears a drag that has left it, and a wide finger that's just outside it.
fn is_on_the_sea(event: PointerEvent) -> Bool { sight_of(event).has(point_of(event)) }

fn place_under(event: PointerEvent) -> Place? {
  if not is_on_the_sea(event) { return none }
  pointing.place_at(point_of(event), state.world.traffic.network.links())
}

// This goes by the pointer's middle, since a wide finger's event may go to a name that's only near.
fn name_under(event: PointerEvent) -> Size? {
  name = try document.element_from_point(event.client_x, event.client_y)?.closest(".isle")
  Size.of(try name.get_attribute("data-island")?.to_int())
}

pub fn press(event: PointerEvent) {
  if event.button != 0 { return }
  @pointers.press(event)

  // A second finger turns whatever the first was doing into a pinch.
  if @pointers.count() > 1 { let_go() } else { @grip = grip_for(event) }
}

fn grip_for(event: PointerEvent) -> Grip {
  if name_under(event) is some(island) { return :island(island, pixel_of(event)) }
  match place_under(event) {
    some(:island(island)) => :island(island, pixel_of(event))
    some(:channel(link)) if state.world.traffic.current(link) is some(current) =>
      :channel(link, point_of(event), current.notch)
    else => :sea
  }
}

pub fn move(event: PointerEvent) {
  @hovered = if name_under(event) is none { place_under(event) } else { none }
  motion = @pointers.move(event) else return
  match @grip {
    :island(island, pressed_at) => if not is_near(event, pressed_at) {
      begin_drag(island, pressed_at, event, motion)
    }
    :dig(from) => dig(from, event)
    :channel(link, at, notch) => {
      state.choose(link)
      state.set_speed(link, pointing.dragged_speed(link, notch, at, point_of(event)))
    }
    :sea => viewport.steer(motion)
  }
}

fn is_near(event: PointerEvent, pressed_at: Vec2) -> Bool {
  (pixel_of(event) - pressed_at).length() <= touch_slack
}

// A drag from an island digs, unless there's no other in view to dig to. Then it moves the sea.
fn begin_drag(island: Size, pressed_at: Vec2, event: PointerEvent, motion: gestures.Motion) {
  if sight_of(event).shows_any_but(island) {
    dig(island, event)
  } else {
    // The sea held still while this might have been a touch, and `motion` has only the latest step.
    // So it catches up by the whole way, which brings what was pressed back under the pointer.
    whole_way = (pixel_of(event) - pressed_at).to_f64()
    @grip = :sea
    viewport.steer(gestures.Motion { ..motion, dx: whole_way.x, dy: whole_way.y })
  }
}

fn dig(from: Size, event: PointerEvent) {
  (@grip, @draft) = (:dig(from), pointing.draft(from, point_of(event), sight_of(event)))
}

pub fn lift(event: PointerEvent) {
  is_tap = @pointers.lift(event)
  match @grip {
    :island(island, pressed_at) => if is_near(event, pressed_at) { state.touch(island) }
    :dig(from) => if pointing.end_of_dig(from, point_of(event), sight_of(event)) is some(to) {
      state.open(Link { from, to })
    }
    :channel(link, _, _) => state.choose(link)
    :sea => if is_tap and is_on_the_sea(event) { state.choose(none) }
  }

  let_go()
}

// A pointer's press has been dealt with by the time that it makes a click. A key's has no count.
pub fn click_name(event: PointerEvent, island: Size) {
  if event.click_count == 0 { state.touch(island) }
}

pub fn cancel(event: PointerEvent) {
  @pointers.cancel(event)
  let_go()
}

// A canvas that's taken away never hears its pointers lift, so a new one starts with none down.
pub fn reset() {
  @pointers = gestures.Pointers()
  let_go()
  leave()
}

fn let_go() { (@grip, @draft) = (:sea, none) }

pub fn leave() { @hovered = none }

pub fn turn_wheel(event: PointerEvent) { viewport.steer(gestures.wheel(event, always_zooms: true)) }

// The sea's buttons have no use for the arrows, so those move it while a button has the focus too.
pub fn press_key(event: KeyEvent) {
  on_sea = KeyEvent { ..event, target_is_self: true }
  viewport.steer(gestures.key(on_sea, F64(viewport.size.x), F64(viewport.size.y)) else return)

  // While the whole sea is in view, the arrows are left to scroll the page.
  if viewport.is_zoomed_in { event.prevent_default() }
}
