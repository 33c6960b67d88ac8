// Puts the main picture together.
import browser
import graphics { Frame, Texture }
import shading { Rgba, Vec2, black, exp, smoothstep, transparent, vec2 }
import ../world { World }
import ./lens { Lens }
import ./markers
import ./print
import ./rings { Ring }
import ./swarm
import ./water

pub fn draw(canvas: HTMLCanvasElement, world: World) {
  graphics.resize_to_display(canvas)
  var frame = Frame.new(canvas)
  lens = Lens.fitting(vec2(F32(frame.width), F32(frame.height)))
  lights = frame.render_to_texture(
    frame.width,
    frame.height,
    transparent,
    sampler: graphics.Sampler { repeats: false, most_mipmaps: 5 },
    (edit pass) => {
      pass.camera = lens.camera
      swarm.draw(edit pass, lens, world.traffic, afterglow(world))
    },
  )

  frame.render_to_screen(black, (edit pass) => {
    pass.camera = lens.camera
    water.draw(edit pass, lens, F32(world.traffic.time))
    if world.survey is some(survey) { print.draw(edit pass, lens, print.of(survey, :census)) }
    pass.fill_with_alpha(:premultiplied, pixel => exposed(lights, pixel.uv))
    rings.draw(edit pass, lens, rings_in(world))
    markers.draw(edit pass, lens, world.traffic.network)
  })
}

fn afterglow(world: World) -> F32 {
  smoothstep(3, 1, world.survey?.seconds_since_finish() else return 0)
}

fn rings_in(world: World) -> List<Ring> {
  var all = List<Ring>()
  if world.survey is some(survey) { all.append(rings.ripples(survey)) }
  if world.rebuff is some(rebuff) { all.append(rings.warnings(rebuff)) }
  all
}

// The lights with a glow around them, which comes from their smaller mipmaps. Bright ones fade
// toward white, and hide what's beneath them.
fn exposed(lights: Texture, uv: Vec2) -> Rgba {
  sharp = lights.sample(uv).rgb()
  glow =
    lights.sample(uv, mip_level: 2.5).rgb() * 0.08 + lights.sample(uv, mip_level: 4).rgb() * 0.05
  (sharp + glow)
    .map(light => 1 - exp(-light))
    .with_alpha(1 - exp(-2 * (sharp.r + sharp.g + sharp.b)))
}
