// The "Call it off" button, and what the page shows once it's pressed.
import test_tabs { BoundingBox, BrowserTab, css, wait }
import ./looking { is_inside, open_world, story_on }

with test_tabs

const called_off = "The census from Fulmar was called off. Touch an island to count again."

fn call_off_after(tab: BrowserTab, time: Duration) {
  wait(time)
  tab.click("Call it off")
}

test "the button shows just while a census is under way" {
  set_time_limit(8m)
  tab = open_world()
  expect not tab.is_visible("Call it off")
  tab.click("Count from Lantern")
  expect not tab.is_visible("Call it off")
  tab.click("Count from Fulmar")
  expect tab.is_visible("Call it off")
  wait(20s)
  expect not tab.is_visible("Call it off") and tab.texts(css(".census strong")) == ["100,000"]
  expect tab.is_enabled("Enlarge the census's print")
}

test "the page reads as a fresh one does but for its story, until the next census" {
  set_time_limit(8m)
  tab = open_world()
  expected = tab.screen().replace(story_on(tab), called_off)
  tab.click("Count from Fulmar")
  call_off_after(tab, 5s)
  for _ in 0..3 {
    expect tab.screen() == expected and story_on(tab) == called_off
    expect tab.texts(css(".plate strong")) == ["0", "0"] and tab.count(css(".isle small")) == 0
    wait(10s)
  }

  tab.click("Count from Iona")
  tab.click("Call it off")
  expect story_on(tab) == called_off.replace("Fulmar", "Iona")
  tab.click("Count from Iona")
  expect story_on(tab) == "The wave from Iona has reached 1 of 12 islands, with 1 marker under way."
}

test "the story names the first of two sources, and gives way to a refusal for seven seconds" {
  set_time_limit(8m)
  tab = open_world()
  tab.click("Count from Fulmar")
  wait(1s)
  tab.click("Count from Alder")
  call_off_after(tab, 1s)
  expect story_on(tab) == called_off
  tab.click("Count from Lantern")
  wait(6.8s)
  expect story_on(tab).starts_with("A census can't begin from Lantern.")
  wait(400ms)
  expect story_on(tab) == called_off
}

test "calling a census off ends a refusal or a reply" {
  set_time_limit(8m)
  tab = open_world()
  tab.click("Count from Fulmar")
  tab.click(each("Count from Lantern", "Count from Fulmar"))
  expect tab.count(css(".refused")) == 1
  tab.click("Call it off")
  expect story_on(tab) == called_off and tab.count(css(".refused")) == 0
}

// The channels, the speed, the switches and the zoom.
fn settings_on(tab: BrowserTab) -> (List<Text>, List<Bool>, BoundingBox) {
  switches = ["Storm", "Slow motion", "Follow one"].map(label => tab.is_checked(label))
  (tab.texts(css(".controls :is(option, output)")), switches, tab.bounding_box("Count from Cairn"))
}

test "a lesson's settings outlast a census that's called off" {
  set_time_limit(8m)
  tab = open_world()
  tab.type("Channel", "Fulmar → Eider")
  tab.type("Speed", "-6")
  tab.click("Count from Fulmar")
  call_off_after(tab, 25s)
  expect tab.texts(css("output")) == ["0.13×"]
  for control in ["Storm", "Slow motion", "Follow one", "Zoom in"] { tab.click(control) }
  before = settings_on(tab)
  tab.click("Count from Fulmar")
  call_off_after(tab, 1s)
  expect settings_on(tab) == before and before.1 == [true, true, true]
}

test "an empty channel that was staying for the census goes at once, and is let go" {
  set_time_limit(8m)
  tab = open_world()
  tab.click("Count from Fulmar")
  tab.type("Channel", "Cairn → Fulmar")
  tab.click("Close it")
  wait(5s)
  expect tab.is_visible("It closes after this census.")
  tab.click("Call it off")
  expect not tab.texts(css(".controls option")).has("Cairn → Fulmar") and tab.value("Channel") == ""
  expect tab.is_visible("or drag along one to change its speed.")
}

fn press_until_focused(tab: BrowserTab, keys: Str, target: Str) {
  for _ in 0..20 {
    if not tab.is_focused(target) { tab.press(keys) }
  }

  expect tab.is_focused(target)
}

test "a keyboard alone can call a census off, with the button in view and the sea still" {
  set_time_limit(8m)
  (width, height) = each((1366, 768), (320, 700))
  tab = open_world(width: width, height: height)
  if each(false, true) { tab.press_in("Timeline", "enter") }
  sea = tab.bounding_box(css("canvas.sea"))
  for key in ["enter", "space"] {
    press_until_focused(tab, "tab", "Count from Fulmar")
    tab.press("enter")
    wait(500ms)
    window = BoundingBox { x: 0, y: 0, width: F64(width), height: F64(height) }
    expect is_inside(tab.bounding_box("Call it off"), window)
    press_until_focused(tab, "shift+tab", "Call it off")
    expect tab.bounding_box(css("canvas.sea")) == sea
    tab.press(key)
    expect story_on(tab) == called_off and tab.bounding_box(css("canvas.sea")) == sea
    tab.press("tab")
    expect tab.is_focused("Timeline")
  }
}

test "in any window the button is whole, covers nothing, and moves nothing as it comes and goes" {
  set_time_limit(16m)
  tab = open_world(has_touch_screen: each(false, true))
  if each(false, true) { tab.click("Timeline") }
  neighbors = css("canvas.sea, h1, .story, .buttons .ghost")
  var faults = List<Text>()
  for width in [320, 399, 400, 500, 899, 900, 1200, 1240, 1280, 1920] {
    tab.resize(width, 720)
    before = tab.bounding_boxes(neighbors)
    tab.click("Count from Bracken")
    button = tab.bounding_box("Call it off")
    is_whole = is_inside(button, tab.bounding_box(css(".world > header")))
      and not tab.overflows_horizontally(css("html, .buttons > button"))
    if not is_whole or before.any(box => box.overlaps(button)) { faults.push("cramped at {width}") }
    during = tab.bounding_boxes(neighbors)
    tab.click("Call it off")
    if during != before or tab.bounding_boxes(neighbors) != before {
      faults.push("moved at {width}")
    }
  }

  expect faults == []
}
