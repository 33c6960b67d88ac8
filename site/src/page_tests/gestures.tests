// What a pinch, a drag or a tap does on the sea, and all that it leaves alone. Positions are in
// pixels from the window's top left corner.
import random
import shading { Vec2, vec2 }
import test_tabs { BoundingBox, BrowserTab, css, wait }
import ./kit/looking { open_world, story_on }
import ../sea/chart { Atoll, Isle }
import ../sea/route { Route }

with test_tabs

// The sea's frame, which holds the canvas and the names.
fn waters() -> Text { css(".waters") }

fn in_the_frame(tab: BrowserTab, at: Vec2) -> (F64, F64) {
  frame = tab.bounding_box(waters())
  (F64(at.x) - frame.x, F64(at.y) - frame.y)
}

fn finger_down(tab: BrowserTab, at: Vec2, finger: Int = 1) {
  (x, y) = in_the_frame(tab, at)
  tab.finger_down(waters(), x, y, finger: finger)
}

fn finger_move(tab: BrowserTab, to: Vec2, finger: Int = 1) {
  (x, y) = in_the_frame(tab, to)
  tab.finger_move(waters(), x, y, finger: finger)
}

fn point_at(tab: BrowserTab, at: Vec2) {
  (x, y) = in_the_frame(tab, at)
  tab.point_at(waters(), x, y)
}

fn drag_through(tab: BrowserTab, points: [Vec2]) {
  point_at(tab, points[0])
  tab.pointer_down()
  for point in points[1..] { point_at(tab, point) }
  tab.pointer_up()
}

data Stroke { from: Vec2, to: Vec2 }

fn pinch(tab: BrowserTab, first: Stroke, second: Stroke, lifts_first: Int = 1) {
  finger_down(tab, first.from)
  finger_down(tab, second.from, finger: 2)
  finger_move(tab, first.to)
  finger_move(tab, second.to, finger: 2)
  tab.finger_up(finger: lifts_first)
  tab.finger_up(finger: 3 - lifts_first)
}

fn name_at(tab: BrowserTab, island: Str) -> Vec2 {
  box = tab.bounding_box("Count from {island}")
  vec2(F32(box.x + box.width / 2), F32(box.y + box.height / 2))
}

// Where the chart is at any zoom, which is worked out from where the names are.
data Layout { corner: Vec2, scale: F32 }

fn layout_of(tab: BrowserTab) -> Layout {
  (alder, lantern) = (Isle.alder.label_position(), Isle.lantern.label_position())
  at = name_at(tab, "Alder")
  scale = (name_at(tab, "Lantern") - at).length() / (lantern - alder).length()
  Layout { corner: at - alder * scale, scale }
}

fn Layout.pixel_of(self, point: Vec2) -> Vec2 { @corner + point * @scale }

type Thing = name | island | channel | water

const open_water = [vec2(520, 330), vec2(1380, 380), vec2(40, 980), vec2(660, 990)]

fn spots_on(tab: BrowserTab, thing: Thing) -> List<Vec2> {
  layout = layout_of(tab)
  match thing {
    :name => Isle.all.map(isle => name_at(tab, isle.title))
    :island => chart.atolls.map(atoll => layout.pixel_of(atoll.center))
    :channel => chart.first_links.map(link => layout.pixel_of(Route.of(link).at(0.5)))
    :water => open_water.map(point => layout.pixel_of(point))
  }
}

fn finish_a_census(tab: BrowserTab) -> BrowserTab {
  tab.press_in("Count from Fulmar", "enter")
  wait(20s)
  expect story_on(tab).starts_with("The census from Fulmar found ")
  tab
}

fn phone_with_a_print() -> BrowserTab {
  finish_a_census(open_world(width: 390, height: 844, has_touch_screen: true))
}

fn laptop_with_a_print() -> BrowserTab { finish_a_census(open_world(width: 1366, height: 768)) }

// All that's written of the latest count.
fn print_on(tab: BrowserTab) -> List<Text> {
  tab.texts(css(".story, .isle, .plate, .timeline, .ledger"))
}

fn channels_on(tab: BrowserTab) -> List<Text> { tab.texts(css(".controls option"))[1..] }

fn speeds_on(tab: BrowserTab) -> List<Text> {
  channels_on(tab).flat_map(channel => {
    tab.type("Channel", channel)
    tab.texts(css("output"))
  })
}

test "a pinch on Juniper's name and on Fulmar zooms, whichever finger lands or lifts first" {
  set_time_limit(8m)
  tab = phone_with_a_print()
  tab.click("Timeline")
  (print, whole) = (print_on(tab), layout_of(tab).scale)
  on_name = Stroke { from: vec2(71, 286), to: vec2(30, 286) }
  on_island = Stroke { from: vec2(205, 281), to: vec2(220, 281) }
  for (first, second) in [(on_name, on_island), (on_island, on_name)] {
    for finger in [1, 2] {
      pinch(tab, first, second, lifts_first: finger)
      expect print_on(tab) == print and 1.35 < layout_of(tab).scale / whole < 1.45
      tab.click("Show all")
    }
  }
}

test "a pinch with a finger on Fulmar's name digs nothing and changes no speed" {
  set_time_limit(8m)
  tab = phone_with_a_print()
  (print, whole) = (print_on(tab), layout_of(tab).scale)
  pinches: List<(Vec2, Stroke, F32)> = [
    (vec2(285, 350), Stroke { from: vec2(106, 286), to: vec2(51, 210) }, 2.1),
    (vec2(265, 340), Stroke { from: vec2(159, 239), to: vec2(129, 199) }, 2),
    (vec2(255, 300), Stroke { from: vec2(71, 286), to: vec2(51, 286) }, 1.24),
  ]
  for (to, other, scale) in pinches {
    pinch(tab, Stroke { from: vec2(235, 300), to }, other)
    expect print_on(tab) == print and channels_on(tab).size == 21
    expect (layout_of(tab).scale / whole - scale).abs() < 0.05
    tab.click("Show all")
  }

  expect speeds_on(tab) == List.filled(21, "1.00×")
}

// It stops at the edge of a phone's screen.
fn away_from(other: Vec2, from: Vec2, share: F32) -> Stroke {
  Stroke { from, to: (from + (from - other) * share).max(vec2(1, 1)).min(vec2(389, 843)) }
}

test "two fingers on any two things only zoom the sea, by as much as they spread" {
  set_time_limit(8m)
  tab = phone_with_a_print()
  tab.type("Channel", "Iona → Alder")
  (print, channels, whole) = (print_on(tab), channels_on(tab), layout_of(tab).scale)
  spots = Thing.all.map(thing => spots_on(tab, thing))
  var rng = random.new(1)
  for firsts in spots {
    for seconds in spots {
      for finger in [1, 2] {
        first = rng.choice(firsts) else panic("there's some of each thing")
        second = rng.choice(seconds.filter(spot => (spot - first).length() > 60))
          else panic("they're spread out")

        // Either finger may stay where it landed, and so may both.
        one = away_from(second, first, F32(rng.below(3)) / 4)
        other = away_from(first, second, F32(rng.below(3)) / 4)
        spread = (one.to - other.to).length() / (first - second).length()
        pinch(tab, one, other, lifts_first: finger)
        expect print_on(tab) == print and channels_on(tab) == channels
        expect tab.value("Channel") == "Iona → Alder"
        expect (layout_of(tab).scale / whole - spread).abs() < 0.02
        tab.press_in(css(".stage"), "0")
      }
    }
  }

  expect speeds_on(tab) == List.filled(21, "1.00×")
}

test "a finger, the mouse or a key on Bracken's name begins a census just once" {
  set_time_limit(8m)
  tab = open_world(width: 390, height: 844, has_touch_screen: true)
  name = "Count from Bracken"
  for way in ["finger", "mouse", "enter", "space"] {
    match way {
      "finger" => tab.tap(name)
      "mouse" => tab.click(name)
      else => tab.press_in(name, way)
    }

    expect story_on(tab).starts_with("The wave from Bracken has reached 1 of 12 islands")
    tab.click("Call it off")
  }
}

test "when Fulmar fills the sea, a drag from it looks around, and a slip is still a touch" {
  set_time_limit(8m)
  tab = laptop_with_a_print()
  for _ in 0..3 { tab.click("Zoom in") }
  (print, name) = (print_on(tab), name_at(tab, "Fulmar"))
  drag_through(tab, [vec2(400, 300), vec2(410, 300), vec2(415, 300), vec2(700, 300)])
  expect print_on(tab) == print
  expect (name_at(tab, "Fulmar") - name - vec2(300, 0)).length() < 0.5
  drag_through(tab, [vec2(500, 350), vec2(510, 350)])
  expect story_on(tab).starts_with("The wave from Fulmar")
}

test "a drag that stays on Fulmar does nothing, and one to Juniper digs" {
  set_time_limit(8m)
  tab = laptop_with_a_print()
  (print, channels, name) = (print_on(tab), channels_on(tab), name_at(tab, "Fulmar"))
  drag_through(tab, [vec2(504, 362), vec2(534, 362), vec2(504, 362)])
  expect print_on(tab) == print and channels_on(tab) == channels and name_at(tab, "Fulmar") == name
  drag_through(tab, [vec2(504, 362), layout_of(tab).pixel_of(vec2(390, 510))])
  expect channels_on(tab) == (channels + ["Fulmar → Juniper"]).sorted()
}

test "a drag from Lantern's name digs, as its refusal says" {
  set_time_limit(8m)
  tab = open_world()
  drag_through(tab, [name_at(tab, "Lantern"), layout_of(tab).pixel_of(vec2(1130, 500))])
  expect tab.value("Channel") == "Lantern → Eider" and not tab.is_visible("Call it off")
}

// Zooms in on an island from the whole sea.
fn zoom_in_on(tab: BrowserTab, atoll: Atoll, scale: F32) -> Layout {
  tab.press_in(css(".stage"), "0")
  whole = layout_of(tab)
  at = whole.pixel_of(atoll.center)
  inward = (whole.pixel_of(chart.size / 2) - at).normalize_or_zero() * 20
  pinch(tab, Stroke { from: at, to: at }, Stroke { from: at + inward, to: at + inward * scale })
  layout_of(tab)
}

test "a press on an island or a name is a touch just when it never goes over 16 pixels" {
  set_time_limit(8m)
  tab = open_world(width: 390, height: 844, has_touch_screen: true)
  juniper = chart.atolls[Int(Isle.juniper)]
  steps = [(0, 0), (9, 0), (16, 0), (0, -16), (-11, 11), (12, 12), (-17, 0), (0, 17), (30, 5)]
  var rng = random.new(2), touches = 0

  // On the whole sea, a slip can take a press right off the island or the name.
  for (scale, is_on_name) in [(1, false), (1, true), (7, false)] {
    layout = zoom_in_on(tab, juniper, F32(scale))
    for _ in 0..12 {
      on_island = layout.pixel_of(juniper.center + vec2(F32(rng.between(-20, 60)), 0))
      from = (if is_on_name { name_at(tab, "Juniper") } else { on_island }).map(F32.round)
      path = rng.sample(steps, 1 + rng.below(2))
      points = path.map(((x, y)) => from + vec2(F32(x), F32(y)))
      if rng.chance(0.5) {
        drag_through(tab, [from] + points)
      } else {
        finger_down(tab, from)
        for point in points { finger_move(tab, point) }
        tab.finger_up()
      }

      is_touch = path.all(((x, y)) => x * x + y * y <= 16 * 16)
      expect story_on(tab).starts_with("The wave from Juniper") == is_touch
      if is_touch {
        tab.click("Call it off")
        touches += 1
      }
    }
  }

  expect 10 < touches < 26
}

// How many pixels a point is outside the sea's frame.
fn distance_outside(frame: BoundingBox, at: Vec2) -> F32 {
  (x, y) = (F64(at.x) - frame.x, F64(at.y) - frame.y)
  vec2(F32(max(0, max(-x, x - frame.width))), F32(max(0, max(-y, y - frame.height)))).length()
}

fn Layout.shows(self, frame: BoundingBox, atoll: Atoll) -> Bool {
  distance_outside(frame, @pixel_of(atoll.center)) < (atoll.radius + chart.land_width) * @scale
}

test "a drag from an island moves the sea just when no other island is in view" {
  set_time_limit(8m)
  tab = open_world()
  (frame, channels, print) = (tab.bounding_box(waters()), channels_on(tab), print_on(tab))
  var rng = random.new(3), moves = 0
  for atoll in chart.atolls {
    layout = zoom_in_on(tab, atoll, 2 + 3 * F32(rng.float()))
    is_alone = chart.atolls.all(other => other == atoll or not layout.shows(frame, other))

    // This is away from the chart's nearest edges, which would stop the sea.
    shift = (atoll.center - chart.size / 2).normalize_or_zero() * 40
    from = layout.pixel_of(atoll.center)
    drag_through(tab, [from, from + shift / 4, from + shift])
    moved = layout_of(tab).corner - layout.corner
    expect (moved - if is_alone { shift } else { Vec2.zero() }).length() < 1.5
    expect channels_on(tab) == channels and print_on(tab) == print
    if is_alone { moves += 1 }
  }

  expect 3 <= moves <= 9
}

test "a dig that's let go outside the sea is given up, and one that comes back isn't" {
  set_time_limit(8m)
  tab = open_world(width: 1366, height: 768)
  tab.click("Zoom in")
  channels = channels_on(tab)
  drag_through(tab, [vec2(510, 358), vec2(1217, 669)])
  expect channels_on(tab) == channels and channels.size == 21
  drag_through(tab, [vec2(510, 358), vec2(1217, 669), vec2(109, 374)])
  expect channels_on(tab) == (channels + ["Fulmar → Juniper"]).sorted()
}

test "a drag digs just when it's let go on the sea, over an island that's in view" {
  set_time_limit(8m)
  tab = open_world()
  (frame, window) = (tab.bounding_box(waters()), tab.bounding_box(css("main")))
  var rng = random.new(4), dug = 0, given_up = 0
  for from in [Isle.fulmar, Isle.cairn, Isle.heron, Isle.juniper, Isle.eider] {
    source = chart.atolls[Int(from)]
    layout = zoom_in_on(tab, source, 1.3 + F32(rng.float()))
    for to in Isle.all.filter(other => other != from) {
      // An island that's partly in view is tried on its near side and its far side.
      atoll = chart.atolls[Int(to)]
      reach = (atoll.center - source.center).normalize_or_zero() * (atoll.radius + 26)
      for point in [atoll.center + reach, atoll.center - reach] {
        at = layout.pixel_of(point)
        if distance_outside(window, at) > 0 { continue }
        tab.type("Channel", "Choose a channel")
        drag_through(tab, [layout.pixel_of(source.center), at])
        is_in_view = distance_outside(frame, at) == 0 and layout.shows(frame, atoll)
        expect tab.value("Channel") == if is_in_view { "{from.title} → {to.title}" } else { "" }
        if is_in_view { dug += 1 } else { given_up += 1 }
      }
    }
  }

  expect dug > 10 and given_up > 10
}

test "a drag digs nothing to an island whose land is just out of view" {
  set_time_limit(8m)
  tab = open_world()
  tab.click("Zoom in")

  // The water that's just off Juniper's coast takes touches for it. This leaves only that in view.
  (whole, off_the_coast) = (layout_of(tab), vec2(390 + 44 + 26, 510))
  from = whole.pixel_of(vec2(520, 330))
  drag_through(tab, [from, from - vec2(whole.pixel_of(off_the_coast).x - 2, 0)])
  layout = layout_of(tab)
  expect 1 < layout.pixel_of(off_the_coast).x < 3
  drag_through(tab, [vec2(730, 490), off_the_coast].map(point => layout.pixel_of(point)))
  expect channels_on(tab).size == 21
}
