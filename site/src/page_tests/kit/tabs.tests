// Opens the page, and reads what's on it.
import shading { Vec2, vec2 }
import test_tabs { BoundingBox, BrowserTab, css, open_blank_tab, wait }

// The software GPU is slow, so the tab only draws when a test asks it to, with `draw`.
pub fn open_world(
  width: Int = 1100,
  height: Int = 660,
  has_touch_screen: Bool = false,
) -> BrowserTab {
  tab = open_blank_tab()
  tab.add_gpu()
  if has_touch_screen { tab.add_touch_screen() }
  tab.resize(width, height)
  tab.set_frame_rate(10)
  tab.visit("/")
  tab.set_gpu_drawing(false)
  wait(200ms)
  tab
}

pub fn open_on_a_laptop() -> BrowserTab { open_world(width: 1366, height: 768) }

pub fn draw(tab: BrowserTab) {
  tab.set_gpu_drawing(true)
  wait(100ms)
  tab.set_gpu_drawing(false)
}

// The plates are only drawn when something changes, so this widens the window a little.
pub fn draw_plates(tab: BrowserTab) {
  window = tab.bounding_box(css("main"))
  tab.set_gpu_drawing(true)
  tab.resize(window.width.to_int_clamped() + 2, window.height.to_int_clamped())
  draw(tab)
}

// Digs a channel by keyboard.
pub fn dig(tab: BrowserTab, from: Str, to: Str) {
  tab.press_in("Dig a channel", "enter")
  tab.type("From", from)
  tab.type("To", to)
  tab.press_in("Dig it", "enter")
}

pub fn press_until_focused(tab: BrowserTab, keys: Str, target: Str) {
  for _ in 0..20 {
    if not tab.is_focused(target) { tab.press(keys) }
  }

  expect tab.is_focused(target)
}

// The software GPU paints a growing diagram slowly, so most tests open it afterward.
pub fn open_timeline_after(tab: BrowserTab, time: Duration) {
  wait(time)
  tab.click("Timeline")
}

pub fn story_on(tab: BrowserTab) -> Text { tab.texts(css(".story")).join("") }

pub fn channels_on(tab: BrowserTab) -> List<Text> { tab.texts(css(".controls option"))[1..] }

pub fn numbers_in(text: Str) -> List<Int> {
  text.replace(",", "").words().list().filter_map(word => word.to_int())
}

pub fn number_in(text: Str) -> Int { numbers_in(text).first() else panic("{text} is no number") }

pub fn corner_of(box: BoundingBox) -> Vec2 { vec2(F32(box.x), F32(box.y)) }

pub fn middle_of(box: BoundingBox) -> Vec2 {
  vec2(F32(box.x + box.width / 2), F32(box.y + box.height / 2))
}

pub fn is_inside(box: BoundingBox, frame: BoundingBox) -> Bool {
  frame.x <= box.x <= frame.x + frame.width - box.width
    and frame.y <= box.y <= frame.y + frame.height - box.height
}
