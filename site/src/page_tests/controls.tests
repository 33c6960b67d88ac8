// The room that a channel's controls have, in windows of every width.
import test_tabs { BrowserTab, css }
import ./kit/tabs { is_inside, open_world }

with test_tabs

// A select doesn't report that its text is cut off. This is the width that Chromium gives the
// picker when it's left to fit Kittiwake → Bracken, the longest of all its texts. A touch screen
// has larger type.
fn picker_needs(has_touch_screen: Bool) -> F64 {
  if has_touch_screen { 194 } else { 170 }
}

// What's too small, cut off or covered among the channel's controls.
fn cramped_in(tab: BrowserTab, has_touch_screen: Bool = false) -> List<Text> {
  var cramped = List<Text>()
  if tab.bounding_box("Channel").width < picker_needs(has_touch_screen) {
    cramped.push("the picker")
  }

  if tab.is_visible("Speed") and tab.bounding_box("Speed").width < 120 {
    cramped.push("the slider")
  }

  row = tab.bounding_box(css(".channel"))
  parts = tab.bounding_boxes(css(".channel > *"))
  is_clear =
    parts.all(part => is_inside(part, row) and parts.count(other => other.overlaps(part)) == 1)
  if not is_clear or tab.overflows_horizontally(css("html, .channel > *")) {
    cramped.push("the row")
  }

  cramped
}

test "on a phone, a channel's controls are whole" {
  set_time_limit(8m)
  tab = open_world(width: each(320, 360, 390), height: 800)
  expect cramped_in(tab) == []
  tab.type("Channel", "Kittiwake → Lantern")
  expect tab.is_visible("Speed") and tab.is_visible("1.00×") and tab.is_visible("Close it")
  expect cramped_in(tab) == []
}

test "in any window, a channel's controls have room whatever they show" {
  set_time_limit(8m)
  has_touch_screen = each(false, true)
  tab = open_world(has_touch_screen: has_touch_screen)
  tab.click("Dig a channel")
  tab.type("From", "Kittiwake")
  tab.type("To", "Bracken")
  tab.click("Dig it")

  // A census gives a closing channel its longer hint.
  tab.click("Count from Fulmar")
  var faults = List<Text>()
  for width in [320, 360, 390, 430, 499, 500, 600, 899, 900, 1100, 1280, 1920] {
    // A short window has a phone's layout, however wide it is.
    for height in [390, 1080] {
      tab.resize(width, height)
      tab.type("Channel", "Choose a channel")
      var cramped = cramped_in(tab, has_touch_screen: has_touch_screen)
      tab.type("Channel", "Kittiwake → Bracken")
      for button in ["Close it", "Keep it"] {
        cramped.append(cramped_in(tab, has_touch_screen: has_touch_screen))
        tab.click(button)
      }

      for fault in Set.of(cramped) { faults.push("{fault} at {width} by {height}") }
    }
  }

  expect faults == []
}
