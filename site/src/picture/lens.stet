// Which part of the chart a canvas shows.
import shading { Camera2d, Vec2, vec2 }
import extra/zoomable/zoom { Zoom }
import ../sea/chart

// `pixel` is the width of one pixel, in the chart's units.
pub data Lens { camera: Camera2d, pixel: F32 }

// For a picture that has this many pixels. Without a zoom, it shows the whole chart.
pub fn Lens.fitting(pixels: Vec2, zoom: Zoom = Zoom()) -> Lens {
  pixel = max(chart.size.x / max(pixels.x, 1), chart.size.y / max(pixels.y, 1)) / F32(zoom.scale)
  (middle, size) = (chart.size * vec2(F32(zoom.x), F32(zoom.y)), pixels * pixel)
  Lens { camera: Camera2d { top_left: middle - size / 2, size }, pixel }
}

pub fn Lens.point_under(self, pixel: Vec2) -> Vec2 { @camera.top_left + pixel * @pixel }

pub fn Lens.pixel_of(self, point: Vec2) -> Vec2 { (point - @camera.top_left) / @pixel }
