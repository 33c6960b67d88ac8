// Works the mouse and the fingers on the sea. Every position is a pixel, measured from the window's
// top left corner. A Picture gives the pixel for a point of the chart.
import shading { Vec2 }
import test_tabs { BrowserTab, css }

// The sea's frame, which holds the canvas and the names.
pub fn waters() -> Text { css(".waters") }

fn in_the_frame(tab: BrowserTab, at: Vec2) -> (F64, F64) {
  frame = tab.bounding_box(waters())
  (F64(at.x) - frame.x, F64(at.y) - frame.y)
}

pub fn point_at(tab: BrowserTab, at: Vec2) {
  (x, y) = in_the_frame(tab, at)
  tab.point_at(waters(), x, y)
}

pub fn click_at(tab: BrowserTab, at: Vec2) { drag_through(tab, [at]) }

pub fn drag_through(tab: BrowserTab, pixels: [Vec2]) {
  point_at(tab, pixels[0])
  tab.pointer_down()
  for at in pixels[1..] { point_at(tab, at) }
  tab.pointer_up()
}

pub fn finger_down(tab: BrowserTab, at: Vec2, finger: Int = 1) {
  (x, y) = in_the_frame(tab, at)
  tab.finger_down(waters(), x, y, finger: finger)
}

pub fn finger_move(tab: BrowserTab, to: Vec2, finger: Int = 1) {
  (x, y) = in_the_frame(tab, to)
  tab.finger_move(waters(), x, y, finger: finger)
}

// Where one finger of a pinch lands, and where it lifts.
pub data Stroke { from: Vec2, to: Vec2 }

pub fn pinch(tab: BrowserTab, first: Stroke, second: Stroke, lifts_first: Int = 1) {
  finger_down(tab, first.from)
  finger_down(tab, second.from, finger: 2)
  finger_move(tab, first.to)
  finger_move(tab, second.to, finger: 2)
  tab.finger_up(finger: lifts_first)
  tab.finger_up(finger: 3 - lifts_first)
}
