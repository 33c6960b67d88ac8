// The "Call it off" button, and what the page shows once it's pressed.
import shading { Vec2, vec2 }
import test_tabs { BoundingBox, BrowserTab, css, wait }
import ../sea/chart { Isle }
import ../sea/route { Route }
import ./kit/landmarks { fulmar }
import ./kit/picture { is_frost, is_gold, is_gray, is_green, is_white, picture }
import ./kit/tabs {
  channels_on, draw, draw_plates, is_inside, open_world, press_until_focused, story_on,
}

with test_tabs

const called_off = "The census from Fulmar was called off. Touch an island to count again."

fn call_off_after(tab: BrowserTab, time: Duration) {
  wait(time)
  tab.click("Call it off")
}

test "the button shows just while a census is under way" {
  set_time_limit(8m)
  tab = open_world()
  expect not tab.is_visible("Call it off")
  tab.click("Count from Lantern")
  expect not tab.is_visible("Call it off")
  tab.click("Count from Fulmar")
  expect tab.is_visible("Call it off")
  wait(20s)
  expect not tab.is_visible("Call it off") and tab.texts(css(".census strong")) == ["100,000"]
  expect tab.is_enabled("Enlarge the census's print")
}

test "the page reads as a fresh one does but for its story, until the next census" {
  set_time_limit(8m)
  tab = open_world()
  expected = tab.screen().replace(story_on(tab), called_off)
  tab.click("Count from Fulmar")
  call_off_after(tab, 5s)
  for _ in 0..3 {
    expect tab.screen() == expected and story_on(tab) == called_off
    expect tab.texts(css(".plate strong")) == ["0", "0"] and tab.count(css(".isle small")) == 0
    wait(10s)
  }

  tab.click("Count from Iona")
  tab.click("Call it off")
  expect story_on(tab) == called_off.replace("Fulmar", "Iona")
  tab.click("Count from Iona")
  expect story_on(tab) == "The wave from Iona has reached 1 of 12 islands, with 1 marker under way."
}

test "the story names the first of two sources, and gives way to a refusal for seven seconds" {
  set_time_limit(8m)
  tab = open_world()
  tab.click("Count from Fulmar")
  wait(1s)
  tab.click("Count from Alder")
  call_off_after(tab, 1s)
  expect story_on(tab) == called_off
  tab.click("Count from Lantern")
  wait(6.8s)
  expect story_on(tab).starts_with("A census can't begin from Lantern.")
  wait(400ms)
  expect story_on(tab) == called_off
}

test "calling a census off ends a refusal of either kind" {
  set_time_limit(8m)
  tab = open_world()
  tab.click("Count from Fulmar")
  tab.click(each("Count from Lantern", "Count from Fulmar"))
  expect tab.count(css(".refused")) == 1
  tab.click("Call it off")
  expect story_on(tab) == called_off and tab.count(css(".refused")) == 0
}

test "calling a census off empties the timeline, puts the print away and stops the clerk" {
  set_time_limit(8m)
  tab = open_world()
  tab.click("Timeline")
  tab.click("Count from Fulmar")
  tab.click("Enlarge the naive count's print")
  wait(5s)
  tab.click("Call it off")
  for _ in 0..2 {
    expect tab.attribute("Enlarge the naive count's print", "aria-pressed") == "false"
    expect tab.texts(css(".timeline, .ledger")) == ["Touch an island to draw its timeline."]
    expect tab.texts(css(".naive strong")) == ["0"]
    wait(10s)
  }
}

// The channels, the speed, the switches and the zoom.
fn settings_on(tab: BrowserTab) -> (List<Text>, List<Bool>, BoundingBox) {
  switches = ["Storm", "Slow motion", "Follow one"].map(label => tab.is_checked(label))
  (tab.texts(css(".controls :is(option, output)")), switches, tab.bounding_box("Count from Cairn"))
}

test "a lesson's settings outlast a census that's called off" {
  set_time_limit(8m)
  tab = open_world()
  tab.type("Channel", "Fulmar → Eider")
  tab.type("Speed", "-6")
  tab.click("Count from Fulmar")
  call_off_after(tab, 25s)
  expect tab.texts(css("output")) == ["0.13×"]
  for control in ["Storm", "Slow motion", "Follow one", "Zoom in"] { tab.click(control) }
  before = settings_on(tab)
  tab.click("Count from Fulmar")
  call_off_after(tab, 1s)
  expect settings_on(tab) == before and before.1 == [true, true, true]
}

test "an empty channel that was staying for the census goes at once, and is let go" {
  set_time_limit(8m)
  tab = open_world()
  tab.click("Count from Fulmar")
  tab.type("Channel", "Cairn → Fulmar")
  tab.click("Close it")
  wait(5s)
  expect tab.is_visible("It closes after this census.")
  tab.click("Call it off")
  expect not channels_on(tab).has("Cairn → Fulmar") and tab.value("Channel") == ""
  expect tab.is_visible("or drag along one to change its speed.")
}

test "a keyboard alone can call a census off, with the button in view" {
  set_time_limit(8m)
  (width, height) = each((1366, 768), (320, 700))
  tab = open_world(width: width, height: height)
  if each(false, true) { tab.press_in("Timeline", "enter") }
  for key in ["enter", "space"] {
    press_until_focused(tab, "tab", "Count from Fulmar")
    tab.press("enter")
    wait(500ms)
    window = BoundingBox { x: 0, y: 0, width: F64(width), height: F64(height) }
    expect is_inside(tab.bounding_box("Call it off"), window)
    press_until_focused(tab, "shift+tab", "Call it off")
    tab.press(key)
    expect story_on(tab) == called_off
    tab.press("tab")
    expect tab.is_focused("Timeline")
  }
}

// Where a marker is after this long in a channel. At the usual speed it covers 110 in a second.
fn marker_in(from: Isle, to: Isle, seconds: F32) -> Vec2 {
  route = Route.of(chart.link(from, to))
  route.at(seconds * 110 / route.length())
}

// Each of these markers left when its island recorded, at that time.
const second_wave: List<(Isle, Isle, F32)> = [
  (:bracken, :cairn, 3.9), (:eider, :cairn, 3.9), (:eider, :gannet, 3.9), (:eider, :kittiwake, 3.9),
  (:heron, :iona, 4.3), (:heron, :juniper, 4.3),
]

test "the prints go and the tokens turn gold, while the markers ride on in gray" {
  set_time_limit(8m)
  tab = open_world()
  tab.click("Count from Fulmar")
  wait(4.9s)
  draw_plates(tab)
  sea = picture(tab)
  plates = [".census canvas", ".naive canvas"].map(canvas => picture(tab, selector: canvas))
  (flower, fern) = (fulmar - vec2(0, 92), Route.of(chart.link(:cairn, :fulmar)).beside(0.6, -25))
  behind_a_marker = Route.of(chart.link(:fulmar, :heron)).at(0.7)
  expect sea.shows(flower, is_frost) and sea.shows(fern, is_frost)
  expect sea.shows(fulmar, is_green) and sea.shows(behind_a_marker, is_green)
  expect plates.all(plate => plate.shows(flower, is_frost))
  tab.set_gpu_drawing(true)
  tab.click("Call it off")
  draw(tab)
  expect not sea.shows(flower, is_frost) and not sea.shows(fern, is_frost)
  expect sea.shows(fulmar, is_gold) and sea.shows(behind_a_marker, is_gold)
  expect not plates.any(plate => plate.shows(flower, is_frost))
  for (from, to, left_at) in second_wave {
    expect sea.shows(marker_in(from, to, 5.1 - left_at), is_gray)
  }

  // The next census's marker is white, behind a gray one in the same channel.
  tab.click("Count from Heron")
  wait(1.4s)
  draw(tab)
  expect sea.shows(marker_in(:heron, :iona, 2.3), is_gray)
  expect sea.shows(marker_in(:heron, :iona, 1.5), is_white)
}

test "the ring that invites the first touch doesn't come back" {
  set_time_limit(8m)
  tab = open_world()
  is_called_off = each(false, true)
  if is_called_off {
    tab.click("Count from Fulmar")
    tab.click("Call it off")
  }

  draw(tab)
  expect picture(tab).shows(fulmar - vec2(0, 129), is_green) == not is_called_off
}
