// Puts the main picture together.
import browser
import graphics { Frame, Sampler, Texture }
import shading { Rgba, Vec2, black, exp, smoothstep, transparent, vec2 }
import extra/zoomable/zoom { Zoom }
import ../rules/channel { Link }
import ../rules/network { Place }
import ../rules/tokens { Token }
import ../sea/route { Route }
import ../sea/survey { Method }
import ../world { World }
import ./banks { Course }
import ./colors
import ./lens { Lens }
import ./markers
import ./print
import ./rings { Ring }
import ./swarm
import ./water

// What the person is looking at. `draft` is a channel that they are about to dig.
pub data Viewpoint {
  zoom: Zoom,
  enlarged: Method?,
  followed: Token?,
  chosen: Link?,
  hovered: Place?,
  draft: Route?,
}

pub fn draw(canvas: HTMLCanvasElement, world: World, viewpoint: Viewpoint) {
  graphics.resize_to_display(canvas)
  var frame = Frame.new(canvas)
  lens = Lens.fitting(vec2(F32(frame.width), F32(frame.height)), zoom: viewpoint.zoom)
  lights = draw_lights(edit frame, lens, world)
  is_dimmed = viewpoint.enlarged is not none
  frame.render_to_screen(black, (edit pass) => {
    pass.camera = lens.camera
    water.draw(edit pass, lens, F32(world.traffic.time))
    if world.survey is some(survey) {
      print.draw(edit pass, lens, print.patches_of(survey, viewpoint.enlarged else :census))
    }

    banks.draw(edit pass, lens, courses_in(world, viewpoint))
    pass.fill_with_alpha(:premultiplied, pixel => {
      light = exposed(lights, pixel.uv)
      if is_dimmed { colors.shore.opaque() * light.a * 0.15 } else { light }
    })

    rings.draw(edit pass, lens, rings_in(world, viewpoint))
    markers.draw(edit pass, lens, world.traffic.network)
  })
}

fn draw_lights(edit frame: Frame, lens: Lens, world: World) -> Texture {
  sampler = Sampler { repeats: false, most_mipmaps: 5 }
  frame.render_to_texture(frame.width, frame.height, transparent, sampler: sampler, (edit pass) => {
    pass.camera = lens.camera
    swarm.draw(edit pass, lens, world.traffic, afterglow(world))
  })
}

fn afterglow(world: World) -> F32 {
  smoothstep(3, 1, world.survey?.seconds_since_finish() else return 0)
}

fn courses_in(world: World, viewpoint: Viewpoint) -> List<Course> {
  streams = world.traffic.network.channels
  var all = streams.map(stream => Course.of(stream, viewpoint.emphasis_on(stream.link)))
  if viewpoint.draft is some(draft) { all.push(Course { route: draft, emphasis: 1 }) }
  all
}

fn Viewpoint.emphasis_on(self, link: Link) -> F32 {
  if @chosen == link { 1 } else if @hovered == Place.channel(link) { 0.3 } else { 0 }
}

fn rings_in(world: World, viewpoint: Viewpoint) -> List<Ring> {
  var all = List<Ring>()
  if viewpoint.hovered is some(:island(island)) {
    all.push(rings.around(island, 36, colors.shore.with_alpha(0.6)))
  }

  if world.survey is some(survey) { all.append(rings.ripples(survey)) }
  if world.survey is none and world.called_off is none {
    all.push(rings.invitation(F32(world.traffic.time)))
  }

  if world.notice is some(notice) { all.append(rings.warnings(notice)) }
  if viewpoint.followed is some(token) {
    all.append(rings.around_token(swarm.position_of(world.traffic, token)))
  }

  all
}

// The lights with a glow around them, which comes from their smaller mipmaps. Bright ones fade
// toward white, and hide what's beneath them.
fn exposed(lights: Texture, uv: Vec2) -> Rgba {
  sharp = lights.sample(uv).rgb()
  glow =
    lights.sample(uv, mip_level: 2.5).rgb() * 0.08 + lights.sample(uv, mip_level: 4).rgb() * 0.05
  (sharp + glow)
    .map(light => 1 - exp(-light))
    .with_alpha(1 - exp(-2 * (sharp.r + sharp.g + sharp.b)))
}
