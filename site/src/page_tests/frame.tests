// The sea's frame holds still, whatever a count does or says.
import test_tabs { BoundingBox, BrowserTab, css, wait }
import ./kit/tabs { is_inside, open_world, story_on }

with test_tabs

// It's measured from the page's corner, since a press may scroll the page.
fn frame_on(tab: BrowserTab) -> BoundingBox {
  (page, sea) = (tab.bounding_box(css("main")), tab.bounding_box(css("canvas.sea")))
  BoundingBox { ..sea, x: sea.x - page.x, y: sea.y - page.y }
}

// The software GPU paints a growing diagram slowly, so this leaves it below a short window's edge.
fn wait_unseen(tab: BrowserTab, time: Duration) {
  tab.resize(320, 300)
  tab.hover(css("h1"))
  wait(time)
}

test "in a tall, narrow window with the timeline open, a census doesn't move the sea" {
  set_time_limit(16m)
  (width, height) = each((507, 1366), (360, 980), (375, 1024), (640, 1400), (850, 1600))
  tab = open_world(width: width, height: height)
  tab.click("Timeline")
  frame = frame_on(tab)
  tab.click("Count from Fulmar")
  wait(1s)
  expect frame_on(tab) == frame
  wait_unseen(tab, 19s)
  tab.resize(width, height)
  expect story_on(tab).starts_with("The census from Fulmar found") and frame_on(tab) == frame
  tab.click("Enlarge the naive count's print")
  expect frame_on(tab) == frame
  tab.click("Count from Fulmar")
  tab.click("Call it off")
  expect frame_on(tab) == frame
}

// Slow motion keeps the census going meanwhile. Switching "Follow one" off and on picks another.
fn follow_a_double(tab: BrowserTab) {
  tab.click("Slow motion")
  for _ in 0..100 {
    fate = tab.texts(css(".naive .fate"))[0]
    if fate.contains("2 times") and fate.contains("→") { return }
    for _ in 0..2 { tab.click("Follow one") }
  }

  panic("about one token in six is counted twice")
}

test "a followed token's long line can be read, and doesn't move the sea" {
  set_time_limit(16m)
  (width, height) = each((360, 980), (375, 1024))
  tab = open_world(width: width, height: height, has_touch_screen: true)
  tab.click("Follow one")
  frame = frame_on(tab)
  tab.click("Count from Fulmar")
  wait(9s)
  follow_a_double(tab)
  expect frame_on(tab) == frame
  line = tab.bounding_box(css(".naive .fate"))
  expect line.height > 45 and is_inside(line, tab.bounding_box(css(".plate.naive")))
  expect not line.overlaps(tab.bounding_box(css(".naive button")))
  expect not tab.overflows_horizontally(css("html, .fate"))
  tab.click("Call it off")
  expect frame_on(tab) == frame
}

// Each width is at or beside one where the layout changes. The tall windows have height to spare.
const windows = [
  (320, 700), (320, 1500), (360, 980), (380, 1100), (400, 1200), (500, 1300), (700, 400),
  (899, 2000), (900, 520), (1240, 800), (1640, 1000),
]

fn frames_on(tab: BrowserTab) -> List<BoundingBox> {
  windows.map(((width, height)) => {
    tab.resize(width, height)
    frame_on(tab)
  })
}

test "in any window, nothing that a count does or says moves the sea's frame" {
  set_time_limit(16m)
  tab = open_world(has_touch_screen: each(false, true))
  if each(false, true) { tab.click("Timeline") }
  frames = frames_on(tab)
  tab.type("Channel", "Kittiwake → Lantern")
  scenes: List<(List<Str>, Duration)> = [
    (["Count from Kittiwake"], 0s),
    (["Follow one", "Count from Bracken", "Close it"], 9s),
    (["Count from Bracken", "Zoom in"], 0s),
    ([], 12s),
    (["Enlarge the naive count's print"], 0s),
    (["Count from Fulmar", "Call it off"], 0s),
  ]
  for (buttons, time) in scenes {
    for button in buttons { tab.click(button) }
    wait_unseen(tab, time)
    expect frames_on(tab) == frames
  }
}
