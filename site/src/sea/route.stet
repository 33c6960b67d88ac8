// The path that a channel takes across the chart. It springs from the middle of one lagoon, and
// joins the rim of another in the direction that its tokens circle, which is clockwise.
import shading { Vec2, direction }
import ../rules/channel { Link }
import ./chart { Atoll }

// How far out in a lagoon a channel ends, as a share of its radius.
pub const landing: F32 = 0.76

// Angles between a route and the straight line, from the most graceful to the least.
const bends: [F32; _] = [0.4, 0.15, 0.7, -0.55, 1.0, -0.85]

// The longest routes have no wide way round. These bends thread them between the islands.
const threading_bends: [F32; _] = [-0.4, -0.2, 0.025, 0.275, 0.55]

const samples = 32

// How much water a route tries to leave between itself and an island that it passes.
const berth: F32 = 36

// The four control points of a cubic Bézier curve.
pub data Route { start: Vec2, early: Vec2, late: Vec2, end: Vec2 }

pub fn Route.between(from: Atoll, to: Atoll, bend: F32 = bends[0]) -> Route {
  third = (to.center - from.center) / 3
  heading = third.rotate(direction(bend))
  end = to.center - heading.normalize_or_zero().perpendicular() * (to.radius * landing)
  Route {
    start: from.center,
    early: from.center + third.rotate(direction(-bend)),
    late: end - heading,
    end,
  }
}

// The route from each island to each other is plotted when the page is built.
const routes: List<List<Route>> = List.filled_by(
  chart.atolls.size,
  from => List.filled_by(chart.atolls.size, to => plot(Link { from, to })),
)

pub fn Route.of(link: Link) -> Route { routes[link.from][link.to] }

// The most graceful route that keeps clear of the other islands, or else the one with most room.
fn plot(link: Link) -> Route {
  (from, to) = (chart.atolls[link.from], chart.atolls[link.to])
  graceful = bends.map(bend => Route.between(from, to, bend: bend))
  if graceful.first_where(route => route.is_clear(link)) is some(route) { return route }
  threading = threading_bends.map(bend => Route.between(from, to, bend: bend))
  threading.max_by(route => route.clearance(link).to_int_clamped()) else panic("there are some")
}

// `progress` is 0 at the start and 1 at the end.
pub fn Route.at(self, progress: F32) -> Vec2 {
  (t, rest) = (progress, 1 - progress)
  @start * (rest * rest * rest) + (@early * rest + @late * t) * (3 * rest * t) + @end * (t * t * t)
}

pub fn Route.heading(self, progress: F32) -> Vec2 {
  (t, rest) = (progress, 1 - progress)
  slope =
    (@early - @start) * (rest * rest) + (@late - @early) * (2 * rest * t) + (@end - @late) * (t * t)
  slope.normalize_or_zero()
}

// A point that's `offset` to the left of the route, which is toward the rim where it lands.
pub fn Route.beside(self, progress: F32, offset: F32) -> Vec2 {
  @at(progress) - @heading(progress).perpendicular() * offset
}

fn Route.sample(self, number: Int) -> Vec2 { @at(F32(number) / samples) }

pub fn Route.length(self) -> F32 {
  var total: F32 = 0
  for number in 0..samples { total += (@sample(number + 1) - @sample(number)).length() }
  total
}

// The progress at which the route comes nearest to a point.
pub fn Route.nearest(self, point: Vec2) -> F32 {
  var best = 0
  for number in 1..=samples {
    if (@sample(number) - point).length() < (@sample(best) - point).length() { best = number }
  }

  F32(best) / samples
}

pub fn Route.distance_to(self, point: Vec2) -> F32 { (@at(@nearest(point)) - point).length() }

// How near the route comes to the lagoon of an island that it passes.
fn Route.clearance(self, link: Link) -> F32 {
  var least = chart.size.x
  for island, atoll in chart.atolls {
    is_an_end = island == link.from or island == link.to
    if not is_an_end {
      least = min(least, @distance_to(atoll.center) - atoll.radius)
    }
  }

  least
}

fn Route.is_clear(self, link: Link) -> Bool {
  middle = @at(0.5)
  @clearance(link) >= berth and 0 < middle.x < chart.size.x and 0 < middle.y < chart.size.y
}
