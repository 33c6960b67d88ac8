// Where the timeline's lines, arrows and bands go. Positions are in hundredths of the diagram's
// width and height.
import shading { Vec2, mix, vec2 }
import ../rules/channel { Link }
import ../rules/island { Cause }
import ../sea/chart { Isle }
import ../sea/clerk { seconds_per_visit }
import ../sea/passage { Passage }
import ../sea/survey { Method, Survey }

// Time begins a little way in, so that even the first island's line has a part before the cut.
const first_x: F32 = 5
const last_x: F32 = 97

// A census that's under way has at least this many seconds of room, so that it's seen to grow.
const least_span: F32 = 8

// A band is halfway to its full strength with this many tokens.
const middling_band: F32 = 9000

// The cut crosses an island's line at `cut`. Until it has a dot, that's the present.
pub data Line { name: Text, cut: Vec2, has_dot: Bool }

pub data Arrow { link: Link, tail: Vec2, tip: Vec2, has_arrived: Bool, is_first: Bool }

// What became of a band's tokens.
pub type Fate = recorded | gained | lost

// `strength` runs from 0 to 1.
pub data Band { link: Link, fate: Fate, corners: List<Vec2>, strength: F32 }

pub data Tick { seconds: Int, x: F32 }

// The lines end at `now`.
pub data Diagram {
  now: F32,
  ticks: List<Tick>,
  lines: List<Line>,
  arrows: List<Arrow>,
  bands: List<Band>,
}

// The diagram has room for `span` seconds, of which `now` have passed.
data Scale { now: F32, span: F32 }

pub fn Diagram.of(survey: Survey, method: Method) -> Diagram {
  match method {
    :census => of_census(survey)
    :naive => of_naive_count(survey)
  }
}

fn of_census(survey: Survey) -> Diagram {
  census = survey.census
  scale = Scale {
    now: census.finished_at else survey.age,
    span: census.finished_at else max(survey.age, least_span),
  }

  var diagram = scale.lines_cut_at(census.recorded_at)
  for passage in census.passages {
    link = passage.account.link
    marker = scale.arrow(passage, census.causes[link.to] == Cause.marker(link.from))
    if marker is some(arrow) { diagram.arrows.push(arrow) }
    first = passage.first_token else continue

    // The recorded tokens lie between the first of them and the marker, as far as that has come.
    (last_left, last_arrived) = (passage.left_at else scale.now, passage.arrived_at else scale.now)
    corners: List<Vec2> = [
      scale.at(min(first.left_at, last_left), link.from),
      scale.at(last_left, link.from),
      marker?.tip else scale.at(last_left, link.from),
      scale.at(last_arrived, link.to),
      scale.at(first.arrived_at, link.to),
    ]
    tokens = survey.count_at(:census, :channel(link)) else panic("each channel is in the census")
    diagram.bands.push(Band { link, fate: :recorded, corners, strength: strength_of(tokens) })
  }

  diagram
}

// The clerk counts a channel with the island at its start. So a token goes from one island's count
// to the other's at the moment that it comes out, and the bands are upright. Each stands midway
// between its two visits and widens toward its end, since cream and red muddy where they overlap.
fn of_naive_count(survey: Survey) -> Diagram {
  last_visit = survey.clerk.visited_at.filter_map(time => time).max() else 0
  now = if survey.is_finished(:naive) { last_visit } else { survey.age }
  scale = Scale { now, span: max(now, F32(Isle.all.size - 1) * seconds_per_visit) }
  var diagram = scale.lines_cut_at(survey.clerk.visited_at)
  for link in survey.clerk.count.links {
    crossing = survey.clerk.count.crossing(link) else continue
    if crossing.tokens == 0 { continue }
    (start, end) = (diagram.lines[link.from].cut, diagram.lines[link.to].cut)
    (middle, strength) = ((start.x + end.x) / 2, strength_of(crossing.tokens))
    half_width = mix(0.15, 0.45, strength) * (scale.x(seconds_per_visit) - first_x)
    corners: List<Vec2> = [
      vec2(middle - half_width / 3, start.y),
      vec2(middle + half_width / 3, start.y),
      vec2(middle + half_width, end.y),
      vec2(middle - half_width, end.y),
    ]
    fate = if crossing.is_gained { Fate.gained } else { Fate.lost }
    diagram.bands.push(Band { link, fate, corners, strength })
  }

  diagram
}

fn strength_of(tokens: Int) -> F32 { F32(tokens) / (F32(tokens) + middling_band) }

fn Scale.x(self, time: F32) -> F32 { mix(first_x, last_x, time / @span) }

fn Scale.at(self, time: F32, island: Size) -> Vec2 {
  vec2(@x(time), (F32(island) + 0.5) / F32(Isle.all.size) * 100)
}

fn Scale.lines_cut_at(self, times: [F32?]) -> Diagram {
  lines = Isle.all.map(isle => {
    time = times[Int(isle)]
    Line { name: isle.title, cut: @at(time else @now, Int(isle)), has_dot: time is not none }
  })

  Diagram { now: @x(@now), ticks: @ticks(), lines, arrows: [], bands: [] }
}

fn Scale.arrow(self, passage: Passage, is_first: Bool) -> Arrow? {
  link = passage.account.link
  tail = @at(try passage.left_at, link.from)
  end = @at(passage.arrived_at else @now, link.to)
  tip = vec2(end.x, mix(tail.y, end.y, passage.progress))
  Arrow { link, tail, tip, has_arrived: passage.arrived_at is not none, is_first }
}

// They're 1, 2, 5, 10, 20 or more seconds apart, so that there are at most eight.
fn Scale.ticks(self) -> List<Tick> {
  last = @span.floor().to_int_clamped()
  var gap = 1, turn = 0
  while last / gap >= 8 {
    gap = if turn % 3 == 1 { gap / 2 * 5 } else { gap * 2 }
    turn += 1
  }

  List.filled_by(last / gap + 1, count => Tick { seconds: count * gap, x: @x(F32(count * gap)) })
}
