// Puts the main picture together.
import browser
import graphics { Frame, Texture }
import shading { Rgba, Vec2, black, exp, transparent, vec2 }
import ../world { World }
import ./lens { Lens }
import ./swarm
import ./water

pub fn draw(canvas: HTMLCanvasElement, world: World) {
  graphics.resize_to_display(canvas)
  var frame = Frame.new(canvas)
  lens = Lens.fitting(vec2(F32(frame.width), F32(frame.height)))
  lights = frame.render_to_texture(
    frame.width,
    frame.height,
    transparent,
    sampler: graphics.Sampler { repeats: false, most_mipmaps: 5 },
    (edit pass) => {
      pass.camera = lens.camera
      swarm.draw(edit pass, lens, world.traffic)
    },
  )

  frame.render_to_screen(black, (edit pass) => {
    pass.camera = lens.camera
    water.draw(edit pass, lens, F32(world.traffic.time))
    pass.fill_with_alpha(:premultiplied, pixel => exposed(lights, pixel.uv))
  })
}

// The lights with a glow around them, which comes from their smaller mipmaps. Bright ones fade
// toward white, and hide what's beneath them.
fn exposed(lights: Texture, uv: Vec2) -> Rgba {
  sharp = lights.sample(uv).rgb()
  glow =
    lights.sample(uv, mip_level: 2.5).rgb() * 0.08 + lights.sample(uv, mip_level: 4).rgb() * 0.05
  (sharp + glow)
    .map(light => 1 - exp(-light))
    .with_alpha(1 - exp(-2 * (sharp.r + sharp.g + sharp.b)))
}
