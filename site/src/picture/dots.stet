// Draws many small round dots.
import graphics { Blend, RenderPass }
import shading { Rgb, Rgba, Vec2, smoothstep, vec2 }
import ./lens { Lens }

pub data Dot { at: Vec2, radius: F32, color: Rgb }

// `offset` is from the dot's middle, in radii.
data Corner { offset: Vec2, color: Rgba }

// A dot that's smaller than a pixel would flicker, so it's drawn wider and fainter instead.
pub fn draw(
  edit pass: RenderPass,
  lens: Lens,
  count: Size,
  blend: Blend,
  dot_at: pure fn(u32) -> Dot,
) {
  pass.draw(
    :triangles,
    3 * count,
    1,
    blend,
    (number, _) => {
      dot = dot_at(u32.wrap(number) / 3)
      offset = corner_offset(u32.wrap(number) % 3)
      radius = max(dot.radius, lens.pixel)
      color = dot.color.with_alpha((dot.radius / radius).powi(2))
      (lens.camera.project(dot.at + offset * radius), Corner { offset, color })
    },
    (_, corner, _) => corner.color.rgb()
      .with_alpha(corner.color.a * smoothstep(1, 0.5, corner.offset.length())),
  )
}

// The corners of the smallest triangle that holds a circle of radius 1.
fn corner_offset(corner: u32) -> Vec2 {
  match corner {
    0 => vec2(0, -2)
    1 => vec2(-1.74, 1)
    else => vec2(1.74, 1)
  }
}
