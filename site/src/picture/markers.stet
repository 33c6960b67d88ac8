// Each marker is a bright chevron across its channel, with counted tokens behind it. One whose
// census was called off is gray.
import gpu
import graphics { RenderPass }
import shading { Quad, Rgb, Vec2, abs, clamp, exp, smoothstep, vec2 }
import ../rules/network { Network }
import ../sea/route { Route }
import ./colors
import ./lens { Lens }

const glow_radius: F32 = 44

// From a chevron's point to the tip of one wing.
const wing = vec2(-11, 19)

data Chevron { at: Vec2, heading: Vec2, color: Rgb }

pub fn draw(edit pass: RenderPass, lens: Lens, network: Network) {
  pass.draw_quads(
    gpu.Buffer.of(chevrons(network)),
    :alpha,
    chevron => {
      across = chevron.heading * glow_radius
      Quad { center: chevron.at, across, down: across.perpendicular() }
    },
    (pixel, chevron) => chevron.color.with_alpha(
      opacity((pixel.uv * 2 - 1) * glow_radius, lens.pixel)
    ),
  )
}

fn chevrons(network: Network) -> List<Chevron> {
  var all = List<Chevron>()
  for channel in network.channels {
    for parcel in channel.parcels {
      if parcel.cargo is :tokens(_) { continue }
      color = if parcel.cargo is :marker { colors.marker } else { colors.gray_marker }
      (route, progress) = (Route.of(channel.link), channel.progress_of(parcel))
      all.push(Chevron { at: route.at(progress), heading: route.heading(progress), color })
    }
  }

  all
}

// `at` is measured from the chevron's point, with x running forward.
fn opacity(at: Vec2, pixel: F32) -> F32 {
  folded = vec2(at.x - 3, abs(at.y))
  along = clamp(folded.dot(wing) / wing.length_squared(), 0, 1)
  distance = (folded - wing * along).length() - 3.6 * (1 - 0.7 * along)
  glow = 0.3 * exp(-distance / 5) * smoothstep(glow_radius, 24, at.length())
  max(smoothstep(pixel, -pixel, distance), glow)
}
