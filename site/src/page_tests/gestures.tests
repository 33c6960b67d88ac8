// What a pinch, a drag or a tap does on the sea, and all that it leaves alone.
import random
import shading { Vec2, vec2 }
import test_tabs { BoundingBox, BrowserTab, becomes_true, css, wait }
import ../sea/chart { Atoll, Isle }
import ../sea/route { Route }
import ./kit/landmarks { alder, eider, fulmar, iona, iona_to_alder, juniper, mid_chart, open_water }
import ./kit/picture { Picture, is_gold, is_green, name_at, picture, zoomed_picture }
import ./kit/pointer { Stroke, click_at, drag_through, finger_down, finger_move, pinch, waters }
import ./kit/tabs { channels_on, draw, open_on_a_laptop, open_world, story_on }

with test_tabs

type Thing = name | island | channel | water

const stretches_of_water = [open_water, vec2(1380, 380), vec2(40, 980), vec2(660, 990)]

fn spots_on(tab: BrowserTab, thing: Thing) -> List<Vec2> {
  sea = zoomed_picture(tab)
  match thing {
    :name => Isle.all.map(isle => name_at(tab, isle.title))
    :island => chart.atolls.map(atoll => sea.pixel_of(atoll.center))
    :channel => chart.first_links.map(link => sea.pixel_of(Route.of(link).at(0.5)))
    :water => sea.pixels_of(stretches_of_water)
  }
}

fn finish_a_census(tab: BrowserTab) -> BrowserTab {
  tab.press_in("Count from Fulmar", "enter")
  wait(20s)
  expect story_on(tab).starts_with("The census from Fulmar found ")
  tab
}

fn phone_with_a_print() -> BrowserTab {
  finish_a_census(open_world(width: 390, height: 844, has_touch_screen: true))
}

fn laptop_with_a_print() -> BrowserTab { finish_a_census(open_on_a_laptop()) }

// All that's written of the latest count.
fn print_on(tab: BrowserTab) -> List<Text> {
  tab.texts(css(".story, .isle, .plate, .timeline, .ledger"))
}

fn speeds_on(tab: BrowserTab) -> List<Text> {
  channels_on(tab).flat_map(channel => {
    tab.type("Channel", channel)
    tab.texts(css("output"))
  })
}

// These are pixels on a phone, while it shows the whole sea.
const on_fulmar = vec2(205, 281)
const on_fulmars_name = vec2(235, 300)
const on_fulmar_to_bracken = vec2(159, 239)
const on_juniper = vec2(106, 286)
const on_junipers_name = vec2(71, 286)

test "a pinch on Juniper's name and on Fulmar zooms, whichever finger lands or lifts first" {
  set_time_limit(8m)
  tab = phone_with_a_print()
  tab.click("Timeline")
  (print, whole) = (print_on(tab), zoomed_picture(tab).scale)
  on_name = Stroke { from: on_junipers_name, to: vec2(30, 286) }
  on_island = Stroke { from: on_fulmar, to: vec2(220, 281) }
  for (first, second) in [(on_name, on_island), (on_island, on_name)] {
    for finger in [1, 2] {
      pinch(tab, first, second, lifts_first: finger)
      expect print_on(tab) == print and 1.35 < zoomed_picture(tab).scale / whole < 1.45
      tab.click("Show all")
    }
  }
}

test "a pinch with a finger on Fulmar's name digs nothing and changes no speed" {
  set_time_limit(8m)
  tab = phone_with_a_print()
  (print, whole) = (print_on(tab), zoomed_picture(tab).scale)
  pinches: List<(Vec2, Stroke, F32)> = [
    (vec2(285, 350), Stroke { from: on_juniper, to: vec2(51, 210) }, 2.1),
    (vec2(265, 340), Stroke { from: on_fulmar_to_bracken, to: vec2(129, 199) }, 2),
    (vec2(255, 300), Stroke { from: on_junipers_name, to: vec2(51, 286) }, 1.24),
  ]
  for (to, other, scale) in pinches {
    pinch(tab, Stroke { from: on_fulmars_name, to }, other)
    expect print_on(tab) == print and channels_on(tab).size == 21
    expect (zoomed_picture(tab).scale / whole - scale).abs() < 0.05
    tab.click("Show all")
  }

  expect speeds_on(tab) == List.filled(21, "1.00×")
}

test "a pinch that begins on an island zooms, and doesn't begin a census" {
  set_time_limit(8m)
  tab = open_world()
  sea = picture(tab)
  at = sea.pixel_of(fulmar)
  upward = Stroke { from: at - vec2(0, 60), to: at - vec2(0, 120) }
  pinch(tab, Stroke { from: at, to: at }, upward, lifts_first: 2)
  expect tab.count(css(".isle small")) == 0

  // Fulmar's name was 155 from its middle.
  expect 300 < (sea.point_under_name("Fulmar") - fulmar).length() < 320
}

// It stops at the edge of a phone's screen.
fn away_from(other: Vec2, from: Vec2, share: F32) -> Stroke {
  Stroke { from, to: (from + (from - other) * share).max(vec2(1, 1)).min(vec2(389, 843)) }
}

test "two fingers on any two things only zoom the sea, by as much as they spread" {
  set_time_limit(8m)
  tab = phone_with_a_print()
  tab.type("Channel", "Iona → Alder")
  (print, channels, whole) = (print_on(tab), channels_on(tab), zoomed_picture(tab).scale)
  spots = Thing.all.map(thing => spots_on(tab, thing))
  var rng = random.new(1)
  for firsts in spots {
    for seconds in spots {
      for finger in [1, 2] {
        first = rng.choice(firsts) else panic("there's some of each thing")
        second = rng.choice(seconds.filter(spot => (spot - first).length() > 60))
          else panic("they're spread out")

        // Either finger may stay where it landed, and so may both.
        one = away_from(second, first, F32(rng.below(3)) / 4)
        other = away_from(first, second, F32(rng.below(3)) / 4)
        spread = (one.to - other.to).length() / (first - second).length()
        pinch(tab, one, other, lifts_first: finger)
        expect print_on(tab) == print and channels_on(tab) == channels
        expect tab.value("Channel") == "Iona → Alder"
        expect (zoomed_picture(tab).scale / whole - spread).abs() < 0.02
        tab.press_in(css(".stage"), "0")
      }
    }
  }

  expect speeds_on(tab) == List.filled(21, "1.00×")
}

test "zooming and panning move the picture, the names and the touch together" {
  set_time_limit(8m)
  tab = open_world()
  sea = picture(tab)
  tab.click("Zoom in")

  // Everything is now twice as far from the middle, so this drag begins on open water.
  (water, shift) = (open_water * 2 - mid_chart, vec2(300, 100))
  drag_through(tab, sea.pixels_of([water, water + shift]))
  (moved_juniper, moved_fulmar) = (juniper * 2 - mid_chart + shift, fulmar * 2 - mid_chart + shift)
  expect (sea.point_under_name("Juniper") - (moved_juniper - vec2(256, 0))).length() < 4
  click_at(tab, sea.pixel_of(moved_juniper))
  expect story_on(tab).starts_with("The wave from Juniper")
  wait(1s)
  draw(tab)
  expect sea.shows(moved_juniper, is_green) and sea.shows(moved_fulmar, is_gold)
}

test "a finger outside the sea is no part of a pinch, so one on an island is still a touch" {
  set_time_limit(8m)
  tab = open_world(width: 390, height: 844, has_touch_screen: true)
  finger_down(tab, on_fulmar)
  tab.finger_down(css("h1"), 10.0, 10.0, finger: 2)
  for finger in each([1, 2], [2, 1]) { tab.finger_up(finger: finger) }
  expect story_on(tab).starts_with("The wave from Fulmar")
}

test "a drag on open water keeps the chosen channel, and a click there lets it go" {
  set_time_limit(8m)
  tab = laptop_with_a_print()
  tab.type("Channel", "Iona → Alder")
  (story, on_open_water) = (story_on(tab), vec2(380, 268))
  drag_through(tab, [on_open_water, vec2(420, 268)])
  expect tab.value("Channel") == "Iona → Alder"
  click_at(tab, on_open_water)
  expect tab.value("Channel") == "" and story_on(tab) == story
}

test "a finger, the mouse or a key on Bracken's name begins a census just once" {
  set_time_limit(8m)
  tab = open_world(width: 390, height: 844, has_touch_screen: true)
  name = "Count from Bracken"
  for way in ["finger", "mouse", "enter", "space"] {
    match way {
      "finger" => tab.tap(name)
      "mouse" => tab.click(name)
      else => tab.press_in(name, way)
    }

    expect story_on(tab).starts_with("The wave from Bracken has reached 1 of 12 islands")
    tab.click("Call it off")
  }
}

test "a press that wanders begins no census, even on one island, but one that slips a little does" {
  set_time_limit(8m)
  tab = open_world()
  sea = picture(tab)
  stops = [iona, alder, open_water, iona_to_alder.at(0.5)]
  for first in stops {
    for second in stops {
      if first == second { continue }
      for last in stops {
        drag_through(tab, sea.pixels_of([first, second, last]))
        expect tab.count(css(".isle small")) == 0
      }
    }
  }

  drag_through(tab, sea.pixels_of([iona, iona + vec2(50, 0), iona - vec2(0, 40)]))
  expect tab.count(css(".isle small")) == 0
  drag_through(tab, sea.pixels_of([iona, iona + vec2(25, 0), iona - vec2(0, 20)]))
  expect story_on(tab).starts_with("The wave from Iona")
}

test "when Fulmar fills the sea, a drag from it looks around, and a slip is still a touch" {
  set_time_limit(8m)
  tab = laptop_with_a_print()
  for _ in 0..3 { tab.click("Zoom in") }
  (print, name) = (print_on(tab), name_at(tab, "Fulmar"))
  drag_through(tab, [vec2(400, 300), vec2(410, 300), vec2(415, 300), vec2(700, 300)])
  expect print_on(tab) == print
  expect (name_at(tab, "Fulmar") - name - vec2(300, 0)).length() < 0.5
  drag_through(tab, [vec2(500, 350), vec2(510, 350)])
  expect story_on(tab).starts_with("The wave from Fulmar")
}

test "a drag that stays on Fulmar does nothing, and one to Juniper digs" {
  set_time_limit(8m)
  tab = laptop_with_a_print()
  (print, channels, name) = (print_on(tab), channels_on(tab), name_at(tab, "Fulmar"))
  mid_fulmar = vec2(504, 362)
  drag_through(tab, [mid_fulmar, mid_fulmar + vec2(30, 0), mid_fulmar])
  expect print_on(tab) == print and channels_on(tab) == channels and name_at(tab, "Fulmar") == name
  drag_through(tab, [mid_fulmar, zoomed_picture(tab).pixel_of(juniper)])
  expect channels_on(tab) == (channels + ["Fulmar → Juniper"]).sorted()
}

test "a drag from Lantern's name digs, as its refusal says" {
  set_time_limit(8m)
  tab = open_world()
  drag_through(tab, [name_at(tab, "Lantern"), zoomed_picture(tab).pixel_of(eider)])
  expect tab.value("Channel") == "Lantern → Eider" and not tab.is_visible("Call it off")
}

// Zooms in on a point from the whole sea.
fn zoom_in_on(tab: BrowserTab, point: Vec2, scale: F32) -> Picture {
  tab.press_in(css(".stage"), "0")
  whole = zoomed_picture(tab)
  at = whole.pixel_of(point)
  inward = (whole.pixel_of(chart.size / 2) - at).normalize_or_zero() * 20
  pinch(tab, Stroke { from: at, to: at }, Stroke { from: at + inward, to: at + inward * scale })
  zoomed_picture(tab)
}

test "a press on an island or a name is a touch just when it never goes over 16 pixels" {
  set_time_limit(8m)
  tab = open_world(width: 390, height: 844, has_touch_screen: true)
  steps = [(0, 0), (9, 0), (16, 0), (0, -16), (-11, 11), (12, 12), (-17, 0), (0, 17), (30, 5)]
  var rng = random.new(2), touches = 0

  // On the whole sea, a slip can take a press right off the island or the name.
  for (scale, is_on_name) in [(1, false), (1, true), (7, false)] {
    sea = zoom_in_on(tab, juniper, F32(scale))
    for _ in 0..12 {
      on_island = sea.pixel_of(juniper + vec2(F32(rng.between(-20, 60)), 0))
      from = (if is_on_name { name_at(tab, "Juniper") } else { on_island }).map(F32.round)
      path = rng.sample(steps, 1 + rng.below(2))
      points = path.map(((x, y)) => from + vec2(F32(x), F32(y)))
      if rng.chance(0.5) {
        drag_through(tab, [from] + points)
      } else {
        finger_down(tab, from)
        for point in points { finger_move(tab, point) }
        tab.finger_up()
      }

      is_touch = path.all(((x, y)) => x * x + y * y <= 16 * 16)
      expect story_on(tab).starts_with("The wave from Juniper") == is_touch
      if is_touch {
        tab.click("Call it off")
        touches += 1
      }
    }
  }

  expect 10 < touches < 26
}

// How many pixels a point is outside the sea's frame.
fn distance_outside(frame: BoundingBox, at: Vec2) -> F32 {
  (x, y) = (F64(at.x) - frame.x, F64(at.y) - frame.y)
  vec2(F32(max(0, max(-x, x - frame.width))), F32(max(0, max(-y, y - frame.height)))).length()
}

fn is_in_view(atoll: Atoll, sea: Picture, frame: BoundingBox) -> Bool {
  distance_outside(frame, sea.pixel_of(atoll.center))
    < (atoll.radius + chart.land_width) * sea.scale
}

test "a drag from an island moves the sea just when no other island is in view" {
  set_time_limit(8m)
  tab = open_world()
  (frame, channels, print) = (tab.bounding_box(waters()), channels_on(tab), print_on(tab))
  var rng = random.new(3), moves = 0
  for atoll in chart.atolls {
    sea = zoom_in_on(tab, atoll.center, 2 + 3 * F32(rng.float()))
    is_alone = chart.atolls.all(other => other == atoll or not is_in_view(other, sea, frame))

    // This is away from the chart's nearest edges, which would stop the sea.
    shift = (atoll.center - chart.size / 2).normalize_or_zero() * 40
    from = sea.pixel_of(atoll.center)
    drag_through(tab, [from, from + shift / 4, from + shift])
    moved = zoomed_picture(tab).corner - sea.corner
    expect (moved - if is_alone { shift } else { Vec2.zero() }).length() < 1.5
    expect channels_on(tab) == channels and print_on(tab) == print
    if is_alone { moves += 1 }
  }

  expect 3 <= moves <= 9
}

test "a dig that's given up, by dragging back to its island, leaves the last print alone" {
  set_time_limit(8m)
  tab = open_world()
  sea = picture(tab)
  click_at(tab, sea.pixel_of(fulmar))
  expect becomes_true(30s, () => story_on(tab).starts_with("The census from Fulmar"))
  before = story_on(tab)
  drag_through(tab, sea.pixels_of([iona, open_water, iona]))
  expect story_on(tab) == before and tab.texts(css(".census strong")) == ["100,000"]
}

test "a dig that's let go outside the sea is given up, and one that comes back isn't" {
  set_time_limit(8m)
  tab = open_on_a_laptop()
  tab.click("Zoom in")
  channels = channels_on(tab)
  (mid_fulmar, mid_juniper, over_the_prints) = (vec2(510, 358), vec2(109, 374), vec2(1217, 669))
  drag_through(tab, [mid_fulmar, over_the_prints])
  expect channels_on(tab) == channels and channels.size == 21
  drag_through(tab, [mid_fulmar, over_the_prints, mid_juniper])
  expect channels_on(tab) == (channels + ["Fulmar → Juniper"]).sorted()
}

test "a drag digs just when it's let go on the sea, over an island that's in view" {
  set_time_limit(8m)
  tab = open_world()
  (frame, window) = (tab.bounding_box(waters()), tab.bounding_box(css("main")))
  var rng = random.new(4), dug = 0, given_up = 0
  for from in [Isle.fulmar, Isle.cairn, Isle.heron, Isle.juniper, Isle.eider] {
    source = chart.atolls[Int(from)]
    sea = zoom_in_on(tab, source.center, 1.3 + F32(rng.float()))
    for to in Isle.all.filter(other => other != from) {
      // An island that's partly in view is tried on its near side and its far side.
      atoll = chart.atolls[Int(to)]
      reach = (atoll.center - source.center).normalize_or_zero() * (atoll.radius + 26)
      for point in [atoll.center + reach, atoll.center - reach] {
        at = sea.pixel_of(point)
        if distance_outside(window, at) > 0 { continue }
        tab.type("Channel", "Choose a channel")
        drag_through(tab, [sea.pixel_of(source.center), at])
        digs = distance_outside(frame, at) == 0 and is_in_view(atoll, sea, frame)
        expect tab.value("Channel") == if digs { "{from.title} → {to.title}" } else { "" }
        if digs { dug += 1 } else { given_up += 1 }
      }
    }
  }

  expect dug > 10 and given_up > 10
}

test "a drag digs nothing to an island whose land is just out of view" {
  set_time_limit(8m)
  tab = open_world()
  tab.click("Zoom in")

  // The water that's just off Juniper's coast takes touches for it. This leaves only that in view.
  (whole, off_the_coast) = (zoomed_picture(tab), juniper + vec2(44 + 26, 0))
  from = whole.pixel_of(open_water)
  drag_through(tab, [from, from - vec2(whole.pixel_of(off_the_coast).x - 2, 0)])
  sea = zoomed_picture(tab)
  expect 1 < sea.pixel_of(off_the_coast).x < 3
  drag_through(tab, sea.pixels_of([fulmar, off_the_coast]))
  expect channels_on(tab).size == 21
}
