// Draws the timeline's diagram. Its lines and dots are placed by percentages, and its shapes in a
// picture that's stretched to match, so it fits any box.
import shading { Vec2, vec2 }
import ../rules/channel { Link }
import ../sea/chart { title_of }
import ../timeline/diagram { Arrow, Diagram, Line }

pub view Drawing(diagram: Diagram, chosen: Link?) {
  <div class="diagram" class.has-choice={chosen is not none}>
    <ol class="names">
      for line in diagram.lines key line.name {
        <li class.waiting={not line.has_dot}>{line.name}</li>
      }
    </ol>
    <svg class="plot" role="img" aria-label="A space-time diagram of the figures in the ledger">
      <Definitions/>
      for tick in diagram.ticks key tick.seconds {
        <line class="tick" x1="{tick.x}%" x2="{tick.x}%" y1="0" y2="100%"/>
      }
      <svg class="bands" viewBox="0 0 100 100" preserveAspectRatio="none">
        for band in diagram.bands key band.link {
          <polygon
            class="band {band.fate.name}"
            class.chosen={band.link == chosen}
            data-channel={title_of(band.link)}
            points={path_through(band.corners)}
            style.--strength="{band.strength}"
          />
        }
      </svg>
      for line in diagram.lines key line.name { <Lifeline line={line} now={diagram.now}/> }
      <Cut lines={diagram.lines}/>
      for arrow in diagram.arrows key arrow.link {
        <Flight arrow={arrow} is_chosen={arrow.link == chosen}/>
      }
      for line in diagram.lines key line.name {
        if line.has_dot {
          <circle class="dot" cx="{line.cut.x}%" cy="{line.cut.y}%" r="3.5"/>
        }
      }
    </svg>
    <small class="unit">"seconds"</small>
    <div class="axis">
      for tick in diagram.ticks key tick.seconds {
        <small style.left="{tick.x}%">"{tick.seconds}"</small>
      }
    </div>
  </div>
}

fn path_through(corners: [Vec2]) -> Text { corners.map(at => "{at.x},{at.y}").join(" ") }

view Stroke(from: Vec2, to: Vec2, ...line) {
  <line x1="{from.x}%" y1="{from.y}%" x2="{to.x}%" y2="{to.y}%" .../>
}

view Lifeline(line: Line, now: F32) {
  <Stroke class="track" from={vec2(0, line.cut.y)} to={vec2(100, line.cut.y)}/>
  <Stroke class="before" from={vec2(0, line.cut.y)} to={line.cut}/>
  if line.has_dot {
    <Stroke class="after" from={line.cut} to={vec2(now, line.cut.y)}/>
  }
}

view Flight(arrow: Arrow, is_chosen: Bool) {
  <Stroke
    class="arrow"
    class.chosen={is_chosen}
    class.bold={arrow.is_first}
    class.unfinished={not arrow.has_arrived}
    data-channel={title_of(arrow.link)}
    from={arrow.tail}
    to={arrow.tip}
  />
}

// The cut curves from line to line, so that it never hides an arrow between two dots. It's faint
// where it has yet to reach one.
view Cut(lines: List<Line>) {
  <svg class="cut" viewBox="0 0 100 100" preserveAspectRatio="none">
    for below in 1..lines.size {
      (upper, lower) = (lines[below - 1], lines[below])
      (from, to, middle) = (upper.cut, lower.cut, (upper.cut.y + lower.cut.y) / 2)
      <path
        class.pending={not (upper.has_dot and lower.has_dot)}
        d="M{from.x},{from.y} C{from.x},{middle} {to.x},{middle} {to.x},{to.y}"
      />
    }
  </svg>
}

// The style sheet uses these. A bold head stops short of the dot that it made. The wash deepens
// toward a band's marker, so that bands which overlap can be told apart.
view Definitions() {
  <defs>
    <Head id="head" size={8} gap={0}/>
    <Head id="bold-head" size={11} gap={3}/>
    <linearGradient id="wash">
      <stop offset="0" stop-opacity="0.1"/>
      <stop offset="1"/>
    </linearGradient>
  </defs>
}

view Head(id: Literal, size: Int, gap: Int) {
  <marker
    id={id}
    viewBox="0 0 10 10"
    refX={10 + gap}
    refY="5"
    markerWidth={size}
    markerHeight={size}
    markerUnits="userSpaceOnUse"
    orient="auto"
  >
    <path d="M0 1 10 5 0 9 2.5 5Z"/>
  </marker>
}
