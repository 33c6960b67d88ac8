// The sea and the atolls, drawn as a chart with lines of equal depth.
import gpu
import graphics { RenderPass }
import shading { Rgb, Vec2, abs, exp, fract, ln, noise, smoothstep }
import ../sea/chart { land_width }
import ./colors
import ./lens { Lens }

const contour_spacing: F32 = 24

// Over about this distance, the depths around two islands run together.
const blending: F32 = 36

pub fn draw(edit pass: RenderPass, lens: Lens, time: F32) {
  atolls = gpu.Buffer.of(chart.atolls)
  pass.fill(pixel => {
    at = pixel.position_2d()
    var nearest: F32 = 1e6, closeness: F32 = 1e-30
    for atoll in atolls.items() {
      gap = (at - atoll.center).length() - atoll.radius
      nearest = min(nearest, gap)
      closeness += exp(-gap / blending)
    }

    sea = sea_color(at, -ln(closeness) * blending, lens.pixel, time)
    if nearest > 2 * land_width { sea } else { with_atoll(sea, at, nearest, lens.pixel) }
  })
}

fn sea_color(at: Vec2, offshore: F32, pixel: F32, time: F32) -> Rgb {
  depth = max(offshore + (noise(at / 110) - 0.5) * 44 + (noise(at / 37) - 0.5) * 12, 0)
  to_contour = abs(fract(depth / contour_spacing + time * 0.04) - 0.5) * contour_spacing
  water = colors.deep_water.mix(colors.shallows, exp(-depth / 60))
  water.mix(colors.chart_line, line(to_contour, pixel) * 0.16 * exp(-depth / 90))
}

// `from_lagoon` is negative inside it.
fn with_atoll(sea: Rgb, at: Vec2, from_lagoon: F32, pixel: F32) -> Rgb {
  ragged = (noise(at / 34) - 0.5) * 20 + (noise(at / 11) - 0.5) * 7 + (noise(at / 4) - 0.5) * 2
  from_coast = from_lagoon - land_width - ragged
  sea
    .mix(colors.land, smoothstep(pixel, -pixel, from_coast))
    .mix(colors.deep_water * 0.6, smoothstep(pixel, -pixel, from_lagoon))
    .mix(colors.shore, line(abs(from_coast), pixel) * 0.45 + line(abs(from_lagoon), pixel) * 0.15)
}

fn line(distance: F32, pixel: F32) -> F32 { smoothstep(1.2 * pixel, 0, distance) }
