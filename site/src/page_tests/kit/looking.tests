// Helpers for tests that open the page and look at its pictures. They work out for themselves where
// the chart is on a canvas, so that they don't share the page's mistakes.
import shading { Vec2, vec2 }
import test_tabs { BoundingBox, BrowserTab, TestColor, css, open_blank_tab, wait }

// The software GPU is slow, so the tab only draws when a test asks it to, with `draw`.
pub fn open_world(
  width: Int = 1100,
  height: Int = 660,
  has_touch_screen: Bool = false,
) -> BrowserTab {
  tab = open_blank_tab()
  tab.add_gpu()
  if has_touch_screen { tab.add_touch_screen() }
  tab.resize(width, height)
  tab.set_frame_rate(10)
  tab.visit("/")
  tab.set_gpu_drawing(false)
  wait(200ms)
  tab
}

pub fn draw(tab: BrowserTab) {
  tab.set_gpu_drawing(true)
  wait(100ms)
  tab.set_gpu_drawing(false)
}

// The plates are only drawn when something changes, so this widens the window a little.
pub fn draw_plates(tab: BrowserTab) {
  window = tab.bounding_box(css("main"))
  tab.set_gpu_drawing(true)
  tab.resize(window.width.to_int_clamped() + 2, window.height.to_int_clamped())
  draw(tab)
}

// Digs a channel by keyboard.
pub fn dig(tab: BrowserTab, from: Str, to: Str) {
  tab.press_in("Dig a channel", "enter")
  tab.type("From", from)
  tab.type("To", to)
  tab.press_in("Dig it", "enter")
}

pub fn story_on(tab: BrowserTab) -> Text { tab.texts(css(".story")).join("") }

pub fn numbers_in(text: Str) -> List<Int> {
  text.replace(",", "").words().list().filter_map(word => word.to_int())
}

// A canvas that shows the whole chart.
pub data Picture { tab: BrowserTab, canvas: Text, corner: Vec2, scale: F32 }

pub fn picture(tab: BrowserTab, selector: Str = "canvas.sea") -> Picture {
  box = tab.bounding_box(css(selector))
  size = vec2(F32(box.width), F32(box.height))
  scale = min(size.x / 1440, size.y / 1020)
  Picture { tab, canvas: css(selector), corner: (size - vec2(1440, 1020) * scale) / 2, scale }
}

pub fn Picture.color_at(self, point: Vec2) -> TestColor {
  pixel = @corner + point * @scale
  @tab.color_at(@canvas, F64(pixel.x), F64(pixel.y))
}

pub fn Picture.point_at(self, point: Vec2) {
  pixel = @corner + point * @scale
  @tab.point_at(@canvas, F64(pixel.x), F64(pixel.y))
}

pub fn Picture.finger_down(self, point: Vec2) {
  pixel = @corner + point * @scale
  @tab.finger_down(@canvas, F64(pixel.x), F64(pixel.y))
}

pub fn Picture.tap(self, point: Vec2) {
  @point_at(point)
  @tab.pointer_down()
  @tab.pointer_up()
}

pub fn Picture.drag(self, from: Vec2, to: Vec2) { @drag_through([from, to]) }

pub fn Picture.drag_through(self, points: [Vec2]) {
  @point_at(points[0])
  @tab.pointer_down()
  for point in points[1..] { @point_at(point) }
  @tab.pointer_up()
}

// The point of the chart that an element is over.
pub fn Picture.middle_of(self, target: Str) -> Vec2 {
  (box, frame) = (@tab.bounding_box(target), @tab.bounding_box(@canvas))
  middle = vec2(F32(box.x + box.width / 2 - frame.x), F32(box.y + box.height / 2 - frame.y))
  (middle - @corner) / @scale
}

// Whether any of the nine pixels around a point of the chart has this kind of color.
pub fn Picture.shows(self, point: Vec2, is_wanted: fn(TestColor) -> Bool) -> Bool {
  for across in [0, -1, 1] {
    for down in [0, -1, 1] {
      if is_wanted(@color_at(point + vec2(F32(across), F32(down)) / @scale)) { return true }
    }
  }

  false
}

pub fn is_gold(color: TestColor) -> Bool { color.r > 120 and color.r > color.g > color.b + 15 }

pub fn is_green(color: TestColor) -> Bool { color.g > 140 and color.g >= color.b > color.r + 15 }

pub fn is_frost(color: TestColor) -> Bool { color.b > 90 and color.b > color.g + 25 > color.r + 35 }

pub fn is_white(color: TestColor) -> Bool { min(color.r, min(color.g, color.b)) > 235 }

pub fn is_gray(color: TestColor) -> Bool { 135 < color.r <= color.g <= color.b < 175 }

pub fn is_pale(color: TestColor) -> Bool { color.r > 110 and color.b >= color.r }

pub fn is_cream(color: TestColor) -> Bool { color.r >= color.g > color.b > 110 }

pub fn is_red(color: TestColor) -> Bool {
  color.r > 150 and color.r > 2 * color.g and color.g < color.b + 25
}

pub fn is_land(color: TestColor) -> Bool { 20 <= color.r < 50 and 38 <= color.g < color.b < 75 }

pub fn is_water(color: TestColor) -> Bool { color.r < 20 and color.r < color.g < color.b < 70 }

pub fn is_inside(box: BoundingBox, frame: BoundingBox) -> Bool {
  frame.x <= box.x <= frame.x + frame.width - box.width
    and frame.y <= box.y <= frame.y + frame.height - box.height
}
