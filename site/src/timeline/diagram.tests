import ../sea/chart
import ../sea/traffic
import ../world { World }
import ../world_helpers { latest, run }

fn diagram_of(world: World) -> Diagram { Diagram.of(latest(world), :census) }

fn is_within(at: Vec2) -> Bool { 0 < at.x < 100 and 0 < at.y < 100 }

test "in every frame, arrows run rightward from the cut and fit, and bands cross it" {
  var world = World()
  world.set_storm(each(false, true))
  world.set_speed(chart.link(:fulmar, :eider), each(traffic.slowest, 0))
  world.touch(Int(Isle.fulmar))
  for step in 0..600 {
    if step == 10 { world.open(chart.link(:alder, :fulmar)) }
    diagram = diagram_of(world)
    for arrow in diagram.arrows {
      (start, end) = (diagram.lines[arrow.link.from], diagram.lines[arrow.link.to])
      expect is_within(arrow.tip) and arrow.tail == start.cut and arrow.tip.x >= arrow.tail.x
      expect arrow.has_arrived == ((arrow.tip.y - end.cut.y).abs() < 0.0001)
      expect if arrow.has_arrived { arrow.tip.x >= end.cut.x } else { arrow.tip.x == diagram.now }
      if arrow.is_first { expect arrow.tip.x == end.cut.x }
    }

    for band in diagram.bands {
      (start, end) = (diagram.lines[band.link.from].cut, diagram.lines[band.link.to].cut)
      expect band.corners[..2].all(at => at.y == start.y and at.x <= start.x)
      expect band.corners[3..].all(at => at.y == end.y and at.x >= end.x and is_within(at))
    }

    world.step(0.1)
  }
}

test "a band is stronger for more tokens, and a finished diagram stays as it is" {
  var world = World()
  world.touch(Int(Isle.fulmar))
  while world.survey?.census.finished_at is none { world.step(0.1) }
  diagram = diagram_of(world)
  accounts = latest(world).census.passages
    .map(passage => passage.account)
    .filter(account => account.recorded != 0)
  expect diagram.bands
      .sorted_by(band => (band.strength * 1e6).to_int_clamped())
      .map(band => band.link)
    == accounts.sorted_by(account => account.recorded else 0).map(account => account.link)
  run(edit world, 10)
  expect diagram_of(world) == diagram
}

fn ticks_for(span: F32) -> List<Int> { Scale { now: 0, span }.ticks().map(tick => tick.seconds) }

test "the axis has round numbers, however long a census takes" {
  expect ticks_for(4.2) == [0, 1, 2, 3, 4] and ticks_for(8.25) == [0, 2, 4, 6, 8]
  expect ticks_for(31.2) == [0, 5, 10, 15, 20, 25, 30] and ticks_for(240) == [0, 50, 100, 150, 200]
}

test "each of the clerk's bands lies between its two visits, and so crosses the cut" {
  var world = World()
  world.touch(each(0..10))
  run(edit world, 9)
  diagram = Diagram.of(latest(world), :naive)
  expect diagram.bands.size == 21 and diagram.arrows.is_empty()
  for band in diagram.bands {
    (start, end) = (diagram.lines[band.link.from].cut, diagram.lines[band.link.to].cut)
    expect band.corners.map(at => at.y) == [start.y, start.y, end.y, end.y]
    for at in band.corners {
      expect if band.fate == :gained { start.x < at.x < end.x } else { end.x < at.x < start.x }
    }
  }
}
