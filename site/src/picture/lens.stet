// Which part of the chart a canvas shows.
import shading { Camera2d, Vec2 }
import ../sea/chart

// `pixel` is the width of one pixel, in the chart's units.
pub data Lens { camera: Camera2d, pixel: F32 }

// Shows the whole chart in the middle of a picture that has this many pixels.
pub fn Lens.fitting(pixels: Vec2) -> Lens {
  pixel = max(chart.size.x / max(pixels.x, 1), chart.size.y / max(pixels.y, 1))
  size = pixels * pixel
  Lens { camera: Camera2d { top_left: (chart.size - size) / 2, size }, pixel }
}

pub fn Lens.point_under(self, pixel: Vec2) -> Vec2 { @camera.top_left + pixel * @pixel }

pub fn Lens.pixel_of(self, point: Vec2) -> Vec2 { (point - @camera.top_left) / @pixel }
