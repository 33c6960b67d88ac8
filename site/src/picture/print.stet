// The print of a count, which has one frozen dot for each token in it. An island's tokens make a
// flower around its lagoon, and a channel's make a fern along it.
import graphics { RenderPass }
import math { pi, tau }
import shading { Rgb, Vec2, direction, floor, fract, mix, random, smoothstep, sqrt, white }
import ../rules/channel { Link }
import ../rules/naive { NaiveCount }
import ../rules/network { Entry, Place }
import ../sea/chart { Atoll }
import ../sea/route { Route }
import ../sea/survey { Method, Survey }
import ./colors
import ./dots { Dot }
import ./lens { Lens }

const area_per_token: F32 = 2.7
const dot_radius: F32 = 0.85
const petal_width: F32 = 17
const leaflet_width: F32 = 15
const widest_leaflet: F32 = 70
const blooming_seconds: F32 = 0.9

// A print is frosted at its edge, and has only `core` of that light in its middle, where the live
// tokens pass over it. Mistakes are bright all through.
pub data Ink { color: Rgb, core: F32 }

const found = Ink { color: colors.frost, core: 0.2 }
const doubled = Ink { color: colors.doubled, core: 0.8 }
const missed = Ink { color: colors.missed, core: 0.8 }

// `count` dots of one ink. They lie outside the `inner` ones at the same place, which has `total`
// in all. A flower opens out of its lagoon as `bloom` goes from 0 to 1.
pub data Patch { place: Place, ink: Ink, count: Size, inner: Size = 0, total: Size, bloom: F32 = 1 }

pub fn patches_of(survey: Survey, method: Method) -> List<Patch> {
  match method {
    :census => of_census(survey)
    :naive => of_naive_count(survey.clerk.count)
  }
}

// The doubles are a fringe around what was rightly counted, and the misses are outside those.
fn of_naive_count(count: NaiveCount) -> List<Patch> {
  var patches = List<Patch>(), totals = Map<Place, Size>()
  add_layer(edit patches, edit totals, count.firsts, found)
  add_layer(edit patches, edit totals, count.doubles, doubled)
  add_layer(edit patches, edit totals, count.misses, missed)
  patches.map(patch => Patch { ..patch, total: totals[patch.place] })
}

fn add_layer(edit patches: List<Patch>, edit totals: Map<Place, Size>, entries: [Entry], ink: Ink) {
  for entry in entries {
    (place, count) = (entry.place, entry.tokens.size)
    inner = totals.get(place) else 0
    totals[place] = inner + count
    patches.push(Patch { place, ink, count, inner, total: inner + count })
  }
}

fn of_census(survey: Survey) -> List<Patch> {
  survey.census.entries.map(entry => {
    (place, count) = (entry.place, entry.tokens.size)
    Patch { place, ink: found, count, total: count, bloom: bloom_at(survey, place) }
  })
}

fn bloom_at(survey: Survey, place: Place) -> F32 {
  :island(island) = place else return 1
  smoothstep(0, blooming_seconds, survey.seconds_since_recording(island) else 0)
}

pub fn draw(edit pass: RenderPass, lens: Lens, patches: [Patch]) {
  for patch in patches {
    if patch.count == 0 { continue }
    match patch.place {
      :island(island) => draw_flower(edit pass, lens, patch, chart.atolls[island])
      :channel(link) => draw_fern(edit pass, lens, patch, link)
    }
  }
}

fn draw_flower(edit pass: RenderPass, lens: Lens, patch: Patch, atoll: Atoll) {
  (inner, total, bloom, ink) = (F32(patch.inner), F32(patch.total), patch.bloom, patch.ink)
  dots.draw(edit pass, lens, patch.count, :alpha, number => {
    outward = (inner + F32(number)) / total
    petals = floor(atoll.radius * tau / petal_width)
    angle = gathered(spread(number) * petals, outward) / petals * tau
    radius =
      sqrt((atoll.radius + 2).powi(2) + outward * total * area_per_token / pi) + grain(number)
    at = atoll.center + direction(angle) * mix(atoll.radius * sqrt(outward), radius, bloom)
    frozen(number, at, ink, outward)
  })
}

fn draw_fern(edit pass: RenderPass, lens: Lens, patch: Patch, link: Link) {
  (inner, total, ink) = (F32(patch.inner), F32(patch.total), patch.ink)
  fern = Fern.on(link, total * area_per_token)
  dots.draw(edit pass, lens, patch.count, :alpha, number => {
    // Dots are placed more often where the fern is wide, so that it's evenly covered.
    along = (1 - 2 * spread(number / 2)).acos() / pi
    outward = (inner + F32(number)) / total
    offset = outward * fern.half_width * (along * pi).sin() + grain(number)
    from_tip = gathered(along * fern.length / leaflet_width, outward) * leaflet_width
      + (0.4 + 0.3 * outward) * offset
    side: F32 = if number % 2 == 0 { 1 } else { -1 }
    at = fern.route.beside(fern.tip - from_tip / fern.route_length, side * offset)
    frozen(number, at, ink, outward)
  })
}

// A print is dark in its middle, where the live tokens pass over it, and frosted at its edge.
fn frozen(number: u32, at: Vec2, ink: Ink, outward: F32) -> Dot {
  light = mix(ink.core, 1, outward * outward) * (0.6 + 0.8 * random(number +% 77_777))
  Dot { at, radius: dot_radius, color: ink.color.mix(white, 0.2 * outward.powi(8)) * light }
}

// `tip` is the progress along the route at which the fern begins.
data Fern { route: Route, route_length: F32, tip: F32, length: F32, half_width: F32 }

// A fern grows back from the shore where its tokens landed. Once it spans the water, it widens.
fn Fern.on(link: Link, area: F32) -> Fern {
  route = Route.of(link)
  route_length = route.length()
  (at_source, at_mouth) = (chart.atolls[link.from].radius, chart.atolls[link.to].radius)
  length = min(sqrt(7 * area), route_length - at_source - at_mouth - chart.land_width)
  half_width = min(area * pi / 4 / length, widest_leaflet)
  Fern { route, route_length, tip: 1 - at_mouth / route_length, length, half_width }
}

// Steps by the golden ratio, which covers 0 to 1 evenly however many steps are taken.
fn spread(number: u32) -> F32 { F32((number *% 0x9e37_79b9) >> 8) / 16_777_216 }

// Draws numbers in toward the middle of each unit, which leaves gaps between petals and
// between leaflets. The gaps widen outward, so that those come to a point.
fn gathered(position: F32, outward: F32) -> F32 {
  width = 0.95 * (1 - outward.powi(3))
  floor(position) + 0.5 + (fract(position) - 0.5) * width
}

// A little unevenness keeps the dots from making patterns with the pixels.
fn grain(number: u32) -> F32 { random(number) * 0.9 }
