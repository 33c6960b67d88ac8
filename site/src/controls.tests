// The room that a channel's controls have, in windows of every width.
import test_tabs { BrowserTab, css, wait }
import ./looking { is_inside, open_world }

with test_tabs

// A select doesn't report that its text is cut off. This is the width that Chromium gives the
// picker when it's left to fit Kittiwake → Bracken, the longest of all its texts.
const picker_needs = 170.0

// What's too small, cut off or covered among the channel's controls.
fn cramped_in(tab: BrowserTab) -> List<Text> {
  var cramped = List<Text>()
  if tab.bounding_box("Channel").width < picker_needs { cramped.push("the picker") }
  if tab.is_visible("Speed") and tab.bounding_box("Speed").width < 120 {
    cramped.push("the slider")
  }

  row = tab.bounding_box(css(".channel"))
  parts = tab.bounding_boxes(css(".channel > *"))
  is_clear =
    parts.all(part => is_inside(part, row) and parts.count(other => other.overlaps(part)) == 1)
  if not is_clear or tab.overflows_horizontally(css("html, .channel > *")) {
    cramped.push("the row")
  }

  cramped
}

test "on a phone, a channel's controls are whole, and choosing one leaves the sea where it was" {
  set_time_limit(8m)
  tab = open_world(width: each(320, 360, 390), height: 800)
  sea = tab.bounding_box(css("canvas.sea"))
  expect cramped_in(tab) == []
  tab.type("Channel", "Kittiwake → Lantern")
  expect tab.is_visible("Speed") and tab.is_visible("1.00×") and tab.is_visible("Close it")
  expect cramped_in(tab) == [] and tab.bounding_box(css("canvas.sea")) == sea
}
