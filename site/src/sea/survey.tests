import ../rules/account { Account }
import ../rules/channel { Link }
import ../rules/island { Cause }
import ../world { World }
import ../world_helpers { latest, run }
import ./chart { Isle }
import ./passage { Passage }
import ./traffic { Notch }

fn Survey.passage(self, from: Isle, to: Isle) -> Passage {
  link = chart.link(from, to)
  @census.passages.first_where(each => each.account.link == link) else panic("it's there")
}

fn is_about(time: F32?, wanted: F32) -> Bool {
  time is some(known) and (known - wanted).abs() < 0.2
}

test "a passage follows its marker and its first recorded token, at any frame rate" {
  var world = World()
  rate = each(10, 60, 240)
  world.touch(Int(Isle.fulmar))
  run(edit world, 5, frames_a_second: rate)
  early = latest(world).passage(:cairn, :fulmar)
  expect early.left_at is none and early.arrived_at is none and early.progress == 0
  expect is_about(early.first_token?.left_at, -3.6) and is_about(early.first_token?.arrived_at, 0)
  run(edit world, 4.3, frames_a_second: rate)
  midway = latest(world).passage(:cairn, :fulmar)
  expect is_about(midway.left_at, 7.5)
    and midway.arrived_at is none
    and 0.45 < midway.progress < 0.55
  run(edit world, 10, frames_a_second: rate)
  done = latest(world).passage(:cairn, :fulmar)
  expect done.left_at == midway.left_at and is_about(done.arrived_at, 11.1) and done.progress == 1
  expect done.first_token == early.first_token
  expect latest(world).passage(:fulmar, :bracken).first_token is none
}

test "a channel that's dug during a census is in its survey at once, and a later one never is" {
  var world = World()
  world.touch(Int(Isle.fulmar))
  run(edit world, 1)
  world.open(chart.link(:fulmar, :dunlin))
  expect latest(world).passage(:fulmar, :dunlin).left_at == latest(world).age
  world.close(chart.link(:cairn, :fulmar))
  while latest(world).census.finished_at is none { world.step(0.1) }
  done = latest(world)
  run(edit world, 2)
  world.open(chart.link(:lantern, :eider))
  world.open(chart.link(:cairn, :fulmar))
  run(edit world, 2)
  expect done.census.passages.size == 22 and latest(world).census.passages == done.census.passages
}

type IslandIndex = Int where 0 <= it < 12
type Work = dig(IslandIndex, IslandIndex) | close(u8) | speed(u8, Notch) | touch(IslandIndex)

fn Work.do(self, edit world: World) {
  links = world.traffic.network.links()
  match self {
    :dig(from, to) => if from != to { world.open(Link { from, to }) }
    :close(choice) => world.close(links[choice % links.size])
    :speed(choice, notch) => world.set_speed(links[choice % links.size], notch)
    :touch(island) => world.touch(island)
  }
}

test "a finished census's accounts balance, and an island's first marker closes an empty one" (
  works: [Work; 10],
  is_stormy: Bool,
) {
  set_time_limit(4m)
  var world = World()
  world.set_storm(is_stormy)
  world.touch(Int(Isle.fulmar))
  for work in works {
    work.do(edit world)
    run(edit world, 0.7)
  }

  while latest(world).census.finished_at is none { run(edit world, 1) }
  done = latest(world)
  for passage in done.census.passages {
    Account { link, sent: some(sent), received: some(received), recorded } =
      passage.account else panic("all is known")
    expect 0 <= received <= sent and recorded == sent - received
    expect recorded == done.count_at(:census, :channel(link))
    expect passage.arrived_at is not none and (passage.first_token is none) == (recorded == 0)
    if chart.first_links.has(link) { expect passage.left_at == done.census.recorded_at[link.from] }
    if done.census.causes[link.to] == Cause.marker(link.from) {
      expect recorded == 0 and passage.arrived_at == done.census.recorded_at[link.to]
    }
  }
}

fn expect_the_clerks_sum(done: Survey) {
  var gained = 0, lost = 0
  for link in done.clerk.count.links {
    crossing = done.clerk.count.crossing(link) else panic("the round is over")
    expect crossing.tokens >= 0
    if crossing.is_gained { gained += crossing.tokens } else { lost += crossing.tokens }
  }

  expect done.clerk.count.gained_and_lost() == (gained, lost)
  expect 100_000 + gained - lost == done.clerk.audit.total
  expect done.clerk.count.stops.sum(stop => stop?.count else 0) == done.clerk.audit.total
}

// Channels are only removed once the census is over, which at these speeds is halfway through the
// clerk's round.
fn hurried_census() -> World {
  var world = World()
  for link in chart.first_links { world.set_speed(link, traffic.fastest) }
  world.touch(Int(Isle.fulmar))
  world
}

test "the clerk's sum has a channel's last tokens, though it's removed in the same step" {
  var world = hurried_census()
  (closed, fleeting, late) =
    (chart.link(:juniper, :fulmar), chart.link(:dunlin, :iona), chart.link(:lantern, :eider))
  world.close(chart.link(:eider, :cairn))
  while latest(world).census.finished_at is none { world.step(0.1) }
  world.close(closed)
  world.close(chart.link(:cairn, :fulmar))
  world.open(fleeting)
  world.close(fleeting)
  run(edit world, 1.5)
  expect world.traffic.network.channels.size == 18 and not latest(world).is_finished(:naive)
  world.open(chart.link(:cairn, :fulmar))
  run(edit world, 4)
  world.open(late)
  expect latest(world).clerk.count.links == Set.of(chart.first_links + [fleeting])
  expect_the_clerks_sum(latest(world))
}

// The model finds what came out of a channel in a step by looking for the token that's now first.
test "the clerk's crossings match the tokens' moves, as channels are dug, closed and sped up" (
  works: [Work; 21],
  is_hurried: Bool,
) {
  set_time_limit(4m)
  var world = if is_hurried { hurried_census() } else { World() }
  if not is_hurried { world.touch(Int(Isle.cairn)) }
  var moves = Map<Link, Int>(), step = 0
  while not latest(world).is_finished(:naive) {
    if step % 4 == 0 and works[step / 4] is not :touch(_) { works[step / 4].do(edit world) }
    (before, visited) = (world.traffic.network, latest(world).clerk.visited_at)
    world.step(0.1)
    step += 1
    for was in before.channels {
      now = world.traffic.network.channels.first_where(each => each.link == was.link)
      oldest = now.map(each => each.tokens().first()) else none
      left = was.tokens().find_where(token => token == oldest) else was.tokens().size
      is_between = (visited[was.link.from] is none) != (visited[was.link.to] is none)
      moves.get_or_insert(was.link, 0) += if is_between { left } else { 0 }
    }
  }

  done = latest(world)
  expect done.clerk.count.links == Set.of(moves.keys())
  for link, tokens in moves { expect done.clerk.count.crossing(link)?.tokens == tokens }
  expect_the_clerks_sum(done)
}
