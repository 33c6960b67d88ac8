// A small picture of a print by itself, with no traffic over it.
import browser
import graphics { Frame }
import shading { vec2 }
import ../rules/channel { Link }
import ../sea/chart
import ../sea/route { Route }
import ./banks { Course }
import ./colors
import ./lens { Lens }
import ./print { Ink, Patch }
import ./rings

pub fn draw(canvas: HTMLCanvasElement, links: [Link], patches: [Patch]) {
  graphics.resize_to_display(canvas)
  frame = Frame.new(canvas)
  lens = Lens.fitting(vec2(F32(frame.width), F32(frame.height)))
  lagoons =
    List.filled_by(chart.atolls.size, island => rings.around(island, 0, colors.chart_line.opaque()))
  frame.render_to_screen(colors.deep_water, (edit pass) => {
    pass.camera = lens.camera
    banks.draw(edit pass, lens, links.map(link => Course { route: Route.of(link), emphasis: 0 }))
    rings.draw(edit pass, lens, lagoons)
    print.draw(edit pass, lens, patches.map(brightened))
  })
}

// With no traffic to make way for, a print needn't be so dark.
fn brightened(patch: Patch) -> Patch {
  Patch { ..patch, ink: Ink { color: patch.ink.color * 1.4, core: max(patch.ink.core, 0.3) } }
}
