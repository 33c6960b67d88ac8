// A dashed line down each channel, so that an empty one shows, and banks along a chosen one.
import gpu
import graphics { RenderPass }
import shading { Rgba, abs, fract, smoothstep, vec2 }
import ../rules/channel { Channel }
import ../sea/route { Route }
import ./colors
import ./lens { Lens }

const segments: u32 = 40
const bank_offset: F32 = 23
const dashes = 25

// `drift` is how far the dashes have moved, from 0 to 1, and `emphasis` is how bright the banks
// are.
pub data Course { route: Route, drift: F32 = 0, emphasis: F32 }

pub fn Course.of(stream: Channel, emphasis: F32) -> Course {
  drift = F32(stream.odometer % channel.length) / channel.length
  Course { route: Route.of(stream.link), drift, emphasis }
}

pub fn draw(edit pass: RenderPass, lens: Lens, courses: [Course]) {
  all = gpu.Buffer.of(courses)
  pass.draw(
    :triangle_strip,
    2 * (segments + 1),
    courses.size,
    :alpha,
    (corner, index) => {
      progress = F32(u32.wrap(corner) / 2) / F32(segments)
      offset = (F32(u32.wrap(corner) % 2) * 2 - 1) * (bank_offset + 2 * lens.pixel)
      (
        lens.camera.project(all.items()[index].route.beside(progress, offset)),
        vec2(progress, offset),
      )
    },
    (_, at, index) => all.items()[index].color_at(at.x, abs(at.y), lens.pixel),
  )
}

fn Course.color_at(self, progress: F32, offset: F32, pixel: F32) -> Rgba {
  dash = smoothstep(0.3, 0.2, abs(fract((progress - @drift) * dashes) - 0.5))
  middle = smoothstep(1.2 * pixel, 0, offset) * dash * (0.25 + 0.75 * @emphasis)
  bank = smoothstep(1.5 * pixel, 0, abs(offset - bank_offset)) * @emphasis
  ends = smoothstep(0.08, 0.25, progress) * smoothstep(1, 0.8, progress)
  colors.shore.mix(colors.marker, 0.4 * @emphasis).with_alpha((middle + bank) * ends)
}
