// The sea's frame holds still, whatever is pressed, and whatever a count does or says.
import test_tabs { BoundingBox, BrowserTab, css, wait }
import ./kit/tabs { dig, is_inside, open_world, press_until_focused, story_on }

with test_tabs

// These have each width at which style.css changes the layout, and others between them, since the
// story and the key take more lines wherever their words happen to wrap.
const widths = [
  320, 360, 379, 380, 390, 399, 400, 430, 499, 500, 600, 899, 900, 1100, 1200, 1240, 1280, 1366,
  1639, 1640, 1920,
]

// It's measured from the page's corner, since a press may scroll the page.
fn frame_on(tab: BrowserTab) -> BoundingBox {
  (page, sea) = (tab.bounding_box(css("main")), tab.bounding_box(css("canvas.sea")))
  BoundingBox { ..sea, x: sea.x - page.x, y: sea.y - page.y }
}

// Where the sea and the header's parts are in the window, so this notices any scrolling too.
fn fixtures_on(tab: BrowserTab) -> List<BoundingBox> {
  tab.bounding_boxes(css("canvas.sea, h1, .story, .buttons .ghost"))
}

// ## Presses

test "choosing a channel and being refused move nothing, and the page still fits its window" {
  set_time_limit(8m)
  tab = open_world()
  for width in widths {
    tab.resize(width, 800)
    tab.type("Channel", "Choose a channel")
    tab.hover(css("h1"))
    before = fixtures_on(tab)
    tab.type("Channel", "Kittiwake → Lantern")
    expect (width, fixtures_on(tab)) == (width, before)
    tab.tap("Count from Kittiwake")
    expect story_on(tab).starts_with("A census can't begin from Kittiwake.")
    expect (width, fixtures_on(tab)) == (width, before)
    expect not tab.overflows_horizontally(css("html"))

    // Seven seconds end the refusal, and a hidden tab has no frames to run meanwhile.
    tab.hide()
    wait(7s)
    tab.show()
    wait(100ms)
    expect story_on(tab).starts_with("100,000 tokens are on the move.")
  }
}

test "closing a channel and keeping it don't move the sea" {
  set_time_limit(16m)
  tab = open_world(has_touch_screen: each(false, true))

  // This channel has the longest title, and a census gives it the longer hint while it's closing.
  dig(tab, "Kittiwake", "Bracken")
  tab.click("Count from Fulmar")
  for width in widths {
    // The sea takes up the slack in a tall window, and a short one has a phone's layout.
    for height in [390, 1080] {
      tab.resize(width, height)
      tab.type("Channel", "Choose a channel")
      frame = frame_on(tab)
      tab.type("Channel", "Kittiwake → Bracken")
      for button in ["Close it", "Keep it"] {
        expect (width, height, frame_on(tab)) == (width, height, frame)
        tab.click(button)
      }
    }
  }
}

test "enlarging a print and putting it away don't move the sea, though the key changes" {
  set_time_limit(16m)
  tab = open_world()
  tab.click("Count from Fulmar")
  (naive, census) = ("Enlarge the naive count's print", "Enlarge the census's print")
  touch = "Count from Fulmar"
  for width in widths {
    tab.resize(width, 720)
    frame = frame_on(tab)

    // Each of the three comes straight after each of the three.
    for button in [naive, naive, census, census, naive, touch, touch, census, touch, naive] {
      tab.click(button)
      expect (width, frame_on(tab)) == (width, frame)
    }
  }
}

test "the button that calls a census off moves nothing as it comes and goes" {
  set_time_limit(16m)
  tab = open_world(has_touch_screen: each(false, true))
  if each(false, true) { tab.click("Timeline") }
  for width in widths {
    tab.resize(width, 720)
    before = fixtures_on(tab)
    for button in ["Count from Bracken", "Call it off"] {
      tab.click(button)
      expect (width, fixtures_on(tab)) == (width, before)
    }
  }
}

test "calling off moves nothing when it ends a refusal, which is the story's longest line" {
  set_time_limit(16m)
  tab = open_world()
  if each(false, true) { tab.click("Timeline") }
  for width in widths {
    tab.resize(width, 768)
    tab.click("Count from Fulmar")
    tab.click("Count from Kittiwake")
    before = fixtures_on(tab)
    tab.click("Call it off")
    expect (width, fixtures_on(tab)) == (width, before)
  }
}

test "calling off by keyboard moves nothing, and doesn't scroll the page" {
  set_time_limit(8m)
  (width, height) = each((1366, 768), (320, 700))
  tab = open_world(width: width, height: height)
  if each(false, true) { tab.press_in("Timeline", "enter") }
  before = fixtures_on(tab)
  for key in ["enter", "space"] {
    press_until_focused(tab, "tab", "Count from Fulmar")
    tab.press("enter")
    wait(500ms)
    press_until_focused(tab, "shift+tab", "Call it off")
    expect fixtures_on(tab) == before
    tab.press(key)
    expect not tab.is_visible("Call it off") and fixtures_on(tab) == before
  }
}

// ## Whole counts

// The software GPU paints a growing diagram slowly, so this leaves it below a short window's edge.
fn wait_unseen(tab: BrowserTab, time: Duration) {
  tab.resize(320, 300)
  tab.hover(css("h1"))
  wait(time)
}

test "in a tall, narrow window with the timeline open, a census doesn't move the sea" {
  set_time_limit(16m)
  (width, height) = each((507, 1366), (360, 980), (375, 1024), (640, 1400), (850, 1600))
  tab = open_world(width: width, height: height)
  tab.click("Timeline")
  frame = frame_on(tab)
  tab.click("Count from Fulmar")
  wait(1s)
  expect frame_on(tab) == frame
  wait_unseen(tab, 19s)
  tab.resize(width, height)
  expect story_on(tab).starts_with("The census from Fulmar found") and frame_on(tab) == frame
  tab.click("Enlarge the naive count's print")
  expect frame_on(tab) == frame
  tab.click("Count from Fulmar")
  tab.click("Call it off")
  expect frame_on(tab) == frame
}

// Slow motion keeps the census going meanwhile. Switching "Follow one" off and on picks another.
fn follow_a_double(tab: BrowserTab) {
  tab.click("Slow motion")
  for _ in 0..100 {
    fate = tab.texts(css(".naive .fate"))[0]
    if fate.contains("2 times") and fate.contains("→") { return }
    for _ in 0..2 { tab.click("Follow one") }
  }

  panic("about one token in six is counted twice")
}

test "a followed token's long line can be read, and doesn't move the sea" {
  set_time_limit(16m)
  (width, height) = each((360, 980), (375, 1024))
  tab = open_world(width: width, height: height, has_touch_screen: true)
  tab.click("Follow one")
  frame = frame_on(tab)
  tab.click("Count from Fulmar")
  wait(9s)
  follow_a_double(tab)
  expect frame_on(tab) == frame
  line = tab.bounding_box(css(".naive .fate"))
  expect line.height > 45 and is_inside(line, tab.bounding_box(css(".plate.naive")))
  expect not line.overlaps(tab.bounding_box(css(".naive button")))
  expect not tab.overflows_horizontally(css("html, .fate"))
  tab.click("Call it off")
  expect frame_on(tab) == frame
}

// A whole count is too slow to follow at every width, so this is a spread of shapes. The tall and
// narrow ones have height to spare, which the sea and the words below it could compete for.
const windows = [
  (320, 700), (320, 1500), (360, 980), (380, 1100), (400, 1200), (500, 1300), (700, 400),
  (899, 2000), (900, 520), (1240, 800), (1640, 1000),
]

fn frames_on(tab: BrowserTab) -> List<BoundingBox> {
  windows.map(((width, height)) => {
    tab.resize(width, height)
    frame_on(tab)
  })
}

test "in any window, nothing that a count does or says moves the sea's frame" {
  set_time_limit(16m)
  tab = open_world(has_touch_screen: each(false, true))
  if each(false, true) { tab.click("Timeline") }
  frames = frames_on(tab)
  tab.type("Channel", "Kittiwake → Lantern")
  scenes: List<(List<Str>, Duration)> = [
    (["Count from Kittiwake"], 0s),
    (["Follow one", "Count from Bracken", "Close it"], 9s),
    (["Count from Bracken", "Zoom in"], 0s),
    ([], 12s),
    (["Enlarge the naive count's print"], 0s),
    (["Count from Fulmar", "Call it off"], 0s),
  ]
  for (buttons, time) in scenes {
    for button in buttons { tab.click(button) }
    wait_unseen(tab, time)
    expect frames_on(tab) == frames
  }
}
