// How much of the chart the sea's canvas shows, and how large.
import shading { Vec2, vec2 }
import extra/gestures
import extra/zoomable/zoom { Extent, Zoom }
import ../picture/lens { Lens }
import ../sea/chart
import ./pointing { Sight }

const closest_zoom = 8.0

// The canvas's size in CSS pixels, which the pointer and the labels are measured in.
pub var size = vec2(1, 1)
pub var zoom = Zoom()
pub live lens = Lens.fitting(@size, zoom: @zoom)
pub live is_zoomed_in = @zoom.scale > 1
pub live can_zoom_in = @zoom.scale < closest_zoom

pub fn resize(size: Vec2) { @size = size }

// In a small window, some of the canvas may be scrolled out of view. `window_corner` is where the
// window's top left corner is, in the canvas's pixels.
pub fn sight(window_corner: Vec2) -> Sight {
  (width, height) = Window.size()
  Sight {
    top_left: @lens.point_under(window_corner.max(Vec2.zero())),
    bottom_right: @lens.point_under((window_corner + vec2(F32(width), F32(height))).min(@size)),
  }
}

// A factor of 0 goes all the way out.
pub fn zoom_by(factor: F64) {
  middle = (@size / 2).to_f64()
  if factor == 0 {
    @zoom = Zoom()
  } else {
    steer(gestures.Motion { x: middle.x, y: middle.y, scale: factor })
  }
}

pub fn steer(motion: gestures.Motion) {
  (frame, whole) = (@size.to_f64(), (chart.size / Lens.fitting(@size).pixel).to_f64())
  @zoom.follow(motion, Extent(frame.x, whole.x), Extent(frame.y, whole.y), closest_zoom)
}
