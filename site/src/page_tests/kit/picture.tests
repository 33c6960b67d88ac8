// Finds the chart in the window, and reads its colors. A point is in the chart's units, and a pixel
// is measured from the window's top left corner. None of this uses the page's own lens, so that it
// doesn't share the page's mistakes.
import shading { Vec2, vec2 }
import test_tabs { BrowserTab, TestColor, css }
import ../../sea/chart { Isle }
import ./tabs { corner_of, middle_of }

const chart_size = vec2(1440, 1020)

// The chart as a canvas shows it. `corner` is the pixel where its top left corner is.
pub data Picture { tab: BrowserTab, canvas: Text, corner: Vec2, scale: F32 }

// For a canvas that shows the whole chart.
pub fn picture(tab: BrowserTab, selector: Str = "canvas.sea") -> Picture {
  box = tab.bounding_box(css(selector))
  scale = min(F32(box.width) / chart_size.x, F32(box.height) / chart_size.y)
  Picture { tab, canvas: css(selector), corner: middle_of(box) - chart_size * scale / 2, scale }
}

// For the sea at any zoom. It goes by where two of the names are.
pub fn zoomed_picture(tab: BrowserTab) -> Picture {
  (alder, lantern) = (Isle.alder.label_position(), Isle.lantern.label_position())
  at = name_at(tab, "Alder")
  scale = (name_at(tab, "Lantern") - at).length() / (lantern - alder).length()
  Picture { tab, canvas: css("canvas.sea"), corner: at - alder * scale, scale }
}

// The pixel in the middle of an island's name.
pub fn name_at(tab: BrowserTab, island: Str) -> Vec2 {
  middle_of(tab.bounding_box("Count from {island}"))
}

pub fn Picture.pixel_of(self, point: Vec2) -> Vec2 { @corner + point * @scale }

pub fn Picture.pixels_of(self, points: [Vec2]) -> List<Vec2> {
  points.map(point => @pixel_of(point))
}

pub fn Picture.point_under_name(self, island: Str) -> Vec2 {
  (name_at(@tab, island) - @corner) / @scale
}

// Whether any of the nine pixels around a point has this kind of color.
pub fn Picture.shows(self, point: Vec2, is_wanted: fn(TestColor) -> Bool) -> Bool {
  at = (@pixel_of(point) - corner_of(@tab.bounding_box(@canvas))).to_f64()
  for across in [0.0, -1.0, 1.0] {
    for down in [0.0, -1.0, 1.0] {
      if is_wanted(@tab.color_at(@canvas, at.x + across, at.y + down)) { return true }
    }
  }

  false
}

pub fn is_gold(color: TestColor) -> Bool { color.r > 120 and color.r > color.g > color.b + 15 }

pub fn is_green(color: TestColor) -> Bool { color.g > 140 and color.g >= color.b > color.r + 15 }

pub fn is_frost(color: TestColor) -> Bool { color.b > 90 and color.b > color.g + 25 > color.r + 35 }

pub fn is_white(color: TestColor) -> Bool { min(color.r, min(color.g, color.b)) > 235 }

pub fn is_gray(color: TestColor) -> Bool { 135 < color.r <= color.g <= color.b < 175 }

pub fn is_pale(color: TestColor) -> Bool { color.r > 110 and color.b >= color.r }

pub fn is_cream(color: TestColor) -> Bool { color.r >= color.g > color.b > 110 }

pub fn is_red(color: TestColor) -> Bool {
  color.r > 150 and color.r > 2 * color.g and color.g < color.b + 25
}

pub fn is_land(color: TestColor) -> Bool { 20 <= color.r < 50 and 38 <= color.g < color.b < 75 }

pub fn is_water(color: TestColor) -> Bool { color.r < 20 and color.r < color.g < color.b < 70 }
