// Everything has room, in windows of every shape. That the sea holds still is in frame.tests.
import test_tabs { BoundingBox, BrowserTab, becomes_true, css, wait }
import ../sea/chart
import ../sea/survey { Method }
import ./kit/landmarks { lantern }
import ./kit/picture { picture }
import ./kit/pointer { click_at }
import ./kit/tabs {
  is_inside, number_in, open_on_a_laptop, open_timeline_after, open_world, story_on,
}

with test_tabs

// ## The sea and the header

test "in any window, every island's name and count is in view, with nothing over it" {
  set_time_limit(8m)
  tab = open_world()
  for isle in chart.Isle.all[..10] { tab.click("Count from {isle.title}") }
  expect becomes_true(20s, () => tab.count(css(".isle small")) == 12)
  var spoiled = List<Text>()
  for width in [320, 390, 600, 899, 900, 1100, 1280, 1920] {
    for height in [390, 520, 720, 1080] {
      tab.resize(width, height)
      wait(100ms)
      sea = tab.bounding_box(css("canvas.sea"))
      things = tab.bounding_boxes(css("main :is(button, li, p, select, label)"))
      for island, name in tab.bounding_boxes(css(".isle")) {
        if not is_inside(name, sea) or things.count(thing => thing.overlaps(name)) != 1 {
          spoiled.push("{chart.name_of(island)} at {width} by {height}")
        }
      }
    }
  }

  expect spoiled == []
}

test "on a laptop, the key isn't written over what Heron recorded" {
  set_time_limit(8m)
  tab = open_world(width: 1280, height: 720)
  tab.click("Count from Heron")
  expect not tab.bounding_box(css(".isle small")).overlaps(tab.bounding_box(css(".stage .key")))
}

test "in any window the button is whole, and covers nothing" {
  set_time_limit(16m)
  tab = open_world(has_touch_screen: each(false, true))
  if each(false, true) { tab.click("Timeline") }
  neighbors = css("canvas.sea, h1, .story, .buttons .ghost")
  var faults = List<Text>()
  for width in [320, 399, 400, 500, 899, 900, 1200, 1240, 1280, 1920] {
    tab.resize(width, 720)
    before = tab.bounding_boxes(neighbors)
    tab.click("Count from Bracken")
    button = tab.bounding_box("Call it off")
    is_whole = is_inside(button, tab.bounding_box(css(".world > header")))
      and not tab.overflows_horizontally(css("html, .buttons > button"))
    if not is_whole or before.any(box => box.overlaps(button)) { faults.push("cramped at {width}") }
    tab.click("Call it off")
  }

  expect faults == []
}

// ## A channel's controls

// A select doesn't report that its text is cut off. This is the width that Chromium gives the
// picker when it's left to fit Kittiwake → Bracken, the longest of all its texts. A touch screen
// has larger type.
fn picker_needs(has_touch_screen: Bool) -> F64 {
  if has_touch_screen { 194 } else { 170 }
}

// What's too small, cut off or covered among the channel's controls.
fn cramped_in(tab: BrowserTab, has_touch_screen: Bool = false) -> List<Text> {
  var cramped = List<Text>()
  if tab.bounding_box("Channel").width < picker_needs(has_touch_screen) {
    cramped.push("the picker")
  }

  if tab.is_visible("Speed") and tab.bounding_box("Speed").width < 120 {
    cramped.push("the slider")
  }

  row = tab.bounding_box(css(".channel"))
  parts = tab.bounding_boxes(css(".channel > *"))
  is_clear =
    parts.all(part => is_inside(part, row) and parts.count(other => other.overlaps(part)) == 1)
  if not is_clear or tab.overflows_horizontally(css("html, .channel > *")) {
    cramped.push("the row")
  }

  cramped
}

test "on a phone, a channel's controls are whole" {
  set_time_limit(8m)
  tab = open_world(width: each(320, 360, 390), height: 800)
  expect cramped_in(tab) == []
  tab.type("Channel", "Kittiwake → Lantern")
  expect tab.is_visible("Speed") and tab.is_visible("1.00×") and tab.is_visible("Close it")
  expect cramped_in(tab) == []
}

test "in any window, a channel's controls have room whatever they show" {
  set_time_limit(8m)
  has_touch_screen = each(false, true)
  tab = open_world(has_touch_screen: has_touch_screen)
  tab.click("Dig a channel")
  tab.type("From", "Kittiwake")
  tab.type("To", "Bracken")
  tab.click("Dig it")

  // A census gives a closing channel its longer hint.
  tab.click("Count from Fulmar")
  var faults = List<Text>()
  for width in [320, 360, 390, 430, 499, 500, 600, 899, 900, 1100, 1280, 1920] {
    // A short window has a phone's layout, however wide it is.
    for height in [390, 1080] {
      tab.resize(width, height)
      tab.type("Channel", "Choose a channel")
      var cramped = cramped_in(tab, has_touch_screen: has_touch_screen)
      tab.type("Channel", "Kittiwake → Bracken")
      for button in ["Close it", "Keep it"] {
        cramped.append(cramped_in(tab, has_touch_screen: has_touch_screen))
        tab.click(button)
      }

      for fault in Set.of(cramped) { faults.push("{fault} at {width} by {height}") }
    }
  }

  expect faults == []
}

// ## The timeline

// Whatever is out of place while the timeline is open.
fn faults_in(tab: BrowserTab) -> List<Text> {
  var faults = List<Text>()
  if tab.overflows_horizontally(css("html, .channel, .plate, .timeline, .ledger")) {
    faults.push("the width")
  }

  (sea, diagram) = (tab.bounding_box(css("canvas.sea")), tab.bounding_box(css(".diagram")))
  things = tab.bounding_boxes(css("main :is(button, li, p, select, label, .plot):not(.ledger *)"))
    + [tab.bounding_box(css(".ledger"))]
  for (selector, frame) in [(".isle", sea), (".names li", diagram)] {
    for name in tab.bounding_boxes(css(selector)) {
      is_clear = is_inside(name, frame) and things.count(thing => thing.overlaps(name)) == 1
      if not is_clear { faults.push("a name in {selector}") }
    }
  }

  if tab.bounding_boxes(css(".plate button")).any(box => min(box.width, box.height) < 44) {
    faults.push("a print")
  }

  faults
}

test "the open timeline covers nothing and never scrolls sideways, in any window" {
  set_time_limit(16m)
  tab = open_world(has_touch_screen: each(false, true))
  tab.click("Count from Fulmar")
  open_timeline_after(tab, 20s)
  var faults = List<Text>()
  for _ in Method.all {
    for width in [320, 500, 899, 900, 1200, 1366, 1920] {
      for height in [390, 520, 1080] {
        tab.resize(width, height)
        wait(100ms)
        for fault in faults_in(tab) { faults.push("{fault} at {width} by {height}") }
      }
    }

    tab.click("Enlarge the naive count's print")
  }

  expect faults == []
}

test "a laptop has the whole sea and diagram in view, and a phone has all of the ledger" {
  set_time_limit(8m)
  tab = open_on_a_laptop()
  tab.click("Count from Fulmar")
  open_timeline_after(tab, 20s)
  wait(100ms)
  window = BoundingBox { x: 0, y: 0, width: 1366, height: 768 }
  expect tab.bounding_boxes(css("canvas.sea, .timeline")).all(box => is_inside(box, window))
  expect faults_in(tab) == []

  // The sea is still usable.
  click_at(tab, picture(tab).pixel_of(lantern))
  expect story_on(tab).starts_with("A census can't begin from Lantern.")
  tab.resize(320, 640)
  wait(100ms)
  ledger = tab.bounding_box(css(".ledger"))
  cells = tab.bounding_boxes(css(".ledger td"))
  expect cells.size == 12 * 4 + 21 * 6 and cells.all(cell => is_inside(cell, ledger))
  expect ledger.width <= 320
    and not tab.overflows_horizontally(css(".ledger td:not(:first-child, :last-child)"))
}

test "a small print is redrawn to fit as the timeline opens and closes" {
  set_time_limit(8m)
  tab = open_world()
  for _ in 0..2 {
    tab.click("Timeline")
    print = css(".census canvas")
    pixels = number_in(tab.attribute(print, "height") else "")
    expect (F64(pixels) - tab.bounding_box(print).height).abs() <= 1
  }
}
