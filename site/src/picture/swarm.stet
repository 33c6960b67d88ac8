// The live tokens. Each is drawn once, straight from where the network has it.
import gpu
import graphics { RenderPass }
import shading { Rgb, Vec2, direction, mix, random, sin, smoothstep, sqrt, white }
import ../rules/channel { Channel, Parcel }
import ../rules/tokens { Token }
import ../sea/chart { Atoll }
import ../sea/route { Route }
import ../sea/traffic { Traffic }
import ./colors
import ./dots { Dot }
import ./lens { Lens }

// How far tokens stray to either side of a route.
const stream_radius: F32 = 17

// A stream is this much of its full width where it enters a lagoon.
const narrowing: F32 = 0.65

// A parcel's tokens trail at most this far behind it. It's what the fastest channel covers in the
// longest step, so a steady stream has no gaps.
const longest_trail: F32 = 44

// Tokens that are behind the wave of markers have been counted, and change color. As `afterglow`
// goes from 1 to 0 after a census, they all change back.
pub fn draw(edit pass: RenderPass, lens: Lens, traffic: Traffic, afterglow: F32) {
  uncounted = colors.uncounted.mix(colors.counted, afterglow)
  draw_lagoons(edit pass, lens, traffic, uncounted)
  for stream in traffic.network.channels { draw_stream(edit pass, lens, stream, uncounted) }
}

fn draw_lagoons(edit pass: RenderPass, lens: Lens, traffic: Traffic, uncounted: Rgb) {
  (bearings, spin) = (gpu.Buffer.of(traffic.bearings), traffic.spin())
  for index, island in traffic.network.islands {
    (atoll, held, count) = (chart.atolls[index], gpu.Buffer.of(island.held), F32(island.held.size))
    color = if island.has_recorded() { colors.counted } else { uncounted }
    dots.draw(edit pass, lens, island.held.size, :add, turn => {
      token = held.items()[turn]
      bearing = bearings.items()[token] + spin
      speck(token, in_lagoon(atoll, token, F32(turn) / count, bearing), color)
    })
  }
}

fn draw_stream(edit pass: RenderPass, lens: Lens, stream: Channel, uncounted: Rgb) {
  (route, ahead) = (Route.of(stream.link), u32(count_ahead_of_wave(stream)))
  (afloat, progress) = line_up(stream)
  dots.draw(edit pass, lens, afloat.size, :add, turn => {
    token = afloat.items()[turn]
    color = if turn < ahead { uncounted } else { colors.counted }
    speck(token, in_stream(route, token, progress.items()[turn]), color)
  })
}

// Where one token is drawn.
pub fn position_of(traffic: Traffic, token: Token) -> Vec2 {
  for index, island in traffic.network.islands {
    wait = F32(island.held.find(token) else continue) / F32(island.held.size)
    return in_lagoon(chart.atolls[index], token, wait, traffic.bearings[token] + traffic.spin())
  }

  for stream in traffic.network.channels {
    for index, parcel in stream.parcels {
      if parcel.cargo is :tokens(tokens) and tokens.find(token) is some(turn) {
        route = Route.of(stream.link)
        (front, gap) = spacing(stream, route.length(), index, tokens.size)
        return in_stream(route, token, front - gap * F32(turn))
      }
    }
  }

  panic("every token is somewhere")
}

fn count_ahead_of_wave(stream: Channel) -> Int {
  if stream.marker == :arrived { return 0 }
  marker = stream.parcels.find_where(parcel => parcel.cargo is :marker) else stream.parcels.size
  stream.parcels[..marker].sum(parcel => parcel.cargo.size())
}

// A channel's tokens, and how far along each is. This is most of a frame's work, so the lists are
// made at their full size.
fn line_up(stream: Channel) -> (gpu.Buffer<Token>, gpu.Buffer<F32>) {
  (count, length) = (stream.load, Route.of(stream.link).length())
  var afloat = List.filled(count, Token(0)), progress = List.filled(count, F32(0)), done = 0
  for index, parcel in stream.parcels {
    :tokens(tokens) = parcel.cargo else continue
    (front, gap) = spacing(stream, length, index, tokens.size)
    for turn, token in tokens {
      afloat[done + turn] = token
      progress[done + turn] = front - gap * F32(turn)
    }

    done += tokens.size
  }

  (gpu.Buffer.of(afloat), gpu.Buffer.of(progress))
}

// How far along a parcel's first token is, and the gap to each of the next. They're strung out
// toward the parcel behind, so that a stream has no stripes, and close up as they land together.
fn spacing(stream: Channel, length: F32, index: Size, count: Size) -> (F32, F32) {
  front = stream.progress_of(stream.parcels[index])
  back = if stream.parcels.get(index + 1) is some(next) { stream.progress_of(next) } else { 0 }
  trail = min(front - back, min(longest_trail / length, 1 - front))
  (front, trail / F32(max(count, 1)))
}

// A token spirals inward as its turn to leave comes nearer. `wait` is 1 for the last in line.
fn in_lagoon(atoll: Atoll, token: Token, wait: F32, bearing: F32) -> Vec2 {
  outward = sqrt(wait)
  twist = (1 - outward) * 4.6 + (1.1 - outward) * 1.3 * quirk(token, 2)
  radius = (atoll.radius * route.landing + lane(token, 1) * stream_radius * narrowing) * outward
  atoll.center + direction(bearing + twist) * radius
}

fn in_stream(route: Route, token: Token, progress: F32) -> Vec2 {
  width = smoothstep(-0.08, 0.42, progress) * mix(1, narrowing, smoothstep(0.7, 1, progress))
  route.beside(progress, lane(token, progress) * width * stream_radius)
}

// Where a token is across a stream, from about -1 to 1. It keeps to one of three braided strands.
fn lane(token: Token, progress: F32) -> F32 {
  strand = sin(F32(token % 3) * 2.1 + progress * 9)
  0.62 * strand + 0.5 * (quirk(token, 0) + quirk(token, 1) - 1)
}

// A few tokens are larger and paler than the rest, which lets the eye follow them.
fn speck(token: Token, at: Vec2, color: Rgb) -> Dot {
  sparkle = quirk(token, 3).powi(40)
  Dot {
    at,
    radius: 0.62 + 0.9 * sparkle,
    color: color.mix(white, 0.25 * sparkle) * (1.05 + 1.2 * sparkle),
  }
}

// One of four numbers from 0 to 1 that a token always has.
fn quirk(token: Token, which: u32) -> F32 { random(token *% 4 +% which) }
