// Rings that draw the eye to an island or a token.
import gpu
import graphics { RenderPass }
import shading { Quad, Rgba, Vec2, abs, fract, saturate, smoothstep, sqrt }
import ../sea/chart
import ../sea/survey { Survey }
import ../world { Notice }
import ./colors
import ./lens { Lens }

const ripple_seconds: F32 = 1.6

// A ring's light fades out over this distance, toward its middle.
const halo: F32 = 22

pub data Ring { center: Vec2, radius: F32, color: Rgba }

pub fn around(island: Size, gap: F32, color: Rgba) -> Ring {
  atoll = chart.atolls[island]
  Ring { center: atoll.center, radius: atoll.radius + gap, color }
}

pub fn ripples(survey: Survey) -> List<Ring> {
  var rings = List<Ring>()
  for island in 0..chart.atolls.size {
    age = (survey.seconds_since_recording(island) else continue) / ripple_seconds
    if age < 1 {
      rings.push(around(island, 85 * sqrt(age), colors.marker.with_alpha((1 - age).powi(3))))
    }
  }

  rings
}

// Until the first census, a ring pulses around the middle island.
pub fn invitation(time: F32) -> Ring {
  pulse = fract(time / 2.4)
  around(
    Int(chart.Isle.fulmar),
    30 + 36 * pulse,
    colors.counted.with_alpha(6 * pulse * (1 - pulse).powi(2)),
  )
}

pub fn around_token(center: Vec2) -> List<Ring> {
  color = colors.marker.opaque()
  [Ring { center, radius: 1.5, color }, Ring { center, radius: 13, color }]
}

pub fn warnings(notice: Notice) -> List<Ring> {
  :cannot_reach_all(reached) = notice.refusal else return []
  var rings = List<Ring>()
  for island, is_reached in reached {
    if not is_reached {
      rings.push(around(island, 36, colors.missed.with_alpha(saturate(notice.seconds_left))))
    }
  }

  rings
}

pub fn draw(edit pass: RenderPass, lens: Lens, rings: [Ring]) {
  pass.draw_quads(
    gpu.Buffer.of(rings),
    :alpha,
    ring => Quad.square(ring.center, ring.radius + 2 + lens.pixel),
    (pixel, ring) => {
      outside = (pixel.position_2d() - ring.center).length() - ring.radius
      line = smoothstep(lens.pixel, 0, abs(outside) - 0.6)
      glow = if outside < 0 { 0.12 * smoothstep(-halo, 0, outside).powi(3) } else { 0 }
      ring.color.rgb().with_alpha(ring.color.a * max(line, glow))
    },
  )
}
