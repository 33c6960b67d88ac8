// What's under the pointer, and what a drag means.
import shading { Vec2 }
import ../rules/channel { Link }
import ../rules/network { Place }
import ../sea/chart { Atoll, Isle }
import ../sea/route { Route }
import ../sea/traffic { Notch, fastest, slowest }

// These are in the chart's units.
const channel_reach: F32 = 28
const drag_per_notch: F32 = 26

// The part of the chart that's in view.
pub data Sight { top_left: Vec2, bottom_right: Vec2 }

fn Sight.distance_to(self, point: Vec2) -> F32 {
  (point - point.max(@top_left).min(@bottom_right)).length()
}

pub fn Sight.has(self, point: Vec2) -> Bool { @distance_to(point) == 0 }

// Whether any of an island's lagoon or land is in view.
fn Sight.shows(self, island: Size) -> Bool {
  atoll = chart.atolls[island]
  @distance_to(atoll.center) < atoll.radius + chart.land_width
}

pub fn Sight.shows_any_but(self, island: Size) -> Bool {
  Isle.all.any(other => Int(other) != island and @shows(Int(other)))
}

pub fn place_at(point: Vec2, links: [Link]) -> Place? {
  if chart.island_at(point) is some(island) { return :island(island) }
  near = links.filter(link => Route.of(link).distance_to(point) < channel_reach)
  :channel(try near.min_by(link => Route.of(link).distance_to(point).to_int_clamped()))
}

// The island that a dig goes to, if it's let go at this point.
pub fn end_of_dig(from: Size, point: Vec2, sight: Sight) -> Size? {
  to = try chart.island_at(point)
  if to != from and sight.has(point) and sight.shows(to) { to } else { none }
}

// The route from an island to the pointer, which snaps to an island that it would be dug to.
pub fn draft(from: Size, point: Vec2, sight: Sight) -> Route? {
  if end_of_dig(from, point, sight) is some(to) { return Route.of(Link { from, to }) }
  if chart.island_at(point) == from { return none }
  Route.between(chart.atolls[from], Atoll { center: point, radius: 0 })
}

// Dragging with the flow speeds a channel up, and dragging against it slows it down.
pub fn dragged_speed(link: Link, notch: Notch, from: Vec2, to: Vec2) -> Notch {
  route = Route.of(link)
  downstream = (to - from).dot(route.heading(route.nearest(from)))
  (F32(notch) + downstream / drag_per_notch).round().to_int_clamped(slowest, fastest)
}
