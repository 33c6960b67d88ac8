import ./rules/audit { Audit }
import ./rules/channel { Cargo, Link }
import ./rules/helpers { sorted_tokens }
import ./rules/tokens { Token }
import ./sea/chart { Isle }
import ./sea/traffic { Notch }
import ./world_helpers { latest, run }

fn expect_exact(world: World) {
  expect latest(world).census.finished_at is not none
  expect latest(world).census.audit == Audit { total: 100_000, missed: 0, doubles: 0 }
  expect sorted_tokens(latest(world).census.entries) == tokens.numbered(0, 100_000)
}

test "a census from any of the ten main islands is exact, and the naive count isn't" {
  var world = World()
  world.touch(each(0..10))
  run(edit world, 40)
  expect_exact(world)
  (naive, figures) = (latest(world).clerk.count, latest(world).clerk.audit)
  expect figures.missed > 1000 and figures.missed == sorted_tokens(naive.misses).size
  expect figures.doubles > 1000 and figures.doubles == sorted_tokens(naive.doubles).size
}

test "the census has one sighting of a token that the clerk missed, or saw again" {
  var world = World()
  world.touch(Int(Isle.fulmar))
  run(edit world, 40)
  done = latest(world)
  (missed, doubled) =
    (sorted_tokens(done.clerk.count.misses)[0], sorted_tokens(done.clerk.count.doubles)[0])
  expect done.sightings(:naive, missed).size == 0 and done.sightings(:census, missed).size == 1
  expect done.sightings(:naive, doubled).size > 1 and done.sightings(:census, doubled).size == 1
}

test "a census is exact when speeds change under it" (changes: [(u8, Notch); 12], is_stormy: Bool) {
  set_time_limit(4m)
  var world = World()
  world.set_storm(is_stormy)
  world.touch(Int(Isle.fulmar))
  for (choice, notch) in changes {
    world.set_speed(chart.first_links[choice % chart.first_links.size], notch)
    run(edit world, 1)
  }

  while latest(world).census.finished_at is none { run(edit world, 1) }
  expect latest(world).census.audit == Audit { total: 100_000, missed: 0, doubles: 0 }
}

// Iona's only channel is 524 long, and at its slowest a marker covers 13.75 in a second. Slow
// motion takes 240 steps for each of those seconds, where the other tests take ten.
test "at the page's own pace, a marker crosses the slowest channel on time, and the census ends" {
  set_time_limit(4m)
  var world = World()
  steps_per_second = each(60, 240)
  world.set_speed(chart.link(:iona, :alder), traffic.slowest)
  for step in 0..80 * steps_per_second {
    if step == 40 * steps_per_second { world.touch(Int(Isle.iona)) }
    world.step(1 / F32(steps_per_second))
  }

  expect world.traffic.network.channels.any(each => each.parcels.size > 2000)
  expect 37.8
    < (latest(world).census.recorded_at[Int(Isle.alder)] else panic("it has crossed"))
    < 38.5
  run(edit world, 30)
  expect_exact(world)
}

test "a census ends within four minutes when every channel is at its slowest" {
  var world = World()
  for link in chart.first_links { world.set_speed(link, traffic.slowest) }
  world.touch(Int(Isle.iona))
  run(edit world, 240)
  expect_exact(world)
}

test "a census stops no token, so each goes where it would have gone without one" {
  var counted = World(), left_alone = World()
  counted.touch(Int(Isle.fulmar))
  for _ in 0..20 {
    run(edit counted, 1)
    run(edit left_alone, 1)
    (one, other) = (counted.traffic.network, left_alone.traffic.network)
    expect one.islands.map(each => each.held) == other.islands.map(each => each.held)
    expect one.channels.map(each => each.tokens()) == other.channels.map(each => each.tokens())
  }
}

test "a closed channel that stays for a census changes no token's journey" {
  var counted = World(), left_alone = World()
  closed = each(chart.link(:fulmar, :heron), chart.link(:dunlin, :eider))
  counted.touch(Int(Isle.fulmar))
  counted.close(closed)
  left_alone.close(closed)
  for _ in 0..20 {
    run(edit counted, 1)
    run(edit left_alone, 1)
    (one, other) = (counted.traffic.network, left_alone.traffic.network)
    expect one.islands.map(each => each.held) == other.islands.map(each => each.held)
  }
}

test "a second touch joins the census that's under way" {
  var world = World()
  world.touch(Int(Isle.alder))
  run(edit world, 1)
  expect latest(world).seconds_since_recording(Int(Isle.eider)) is none
  world.touch(Int(Isle.eider))
  expect latest(world).seconds_since_recording(Int(Isle.eider)) == 0
  expect latest(world).origin == Int(Isle.alder)
  run(edit world, 40)
  expect_exact(world)
}

test "a touch on Lantern gets a notice for a while, and leaves the last census as it was" {
  var world = World()
  world.touch(Int(Isle.cairn))
  run(edit world, 40)
  before = latest(world).census.entries
  world.touch(Int(Isle.lantern))
  expect world.notice?.island == Int(Isle.lantern) and world.traffic.network.origin is none
  run(edit world, 8)
  world.age_notice(8s)
  expect world.notice is none and latest(world).census.entries == before
}

test "a census's finish ends a notice that an island has recorded, but not that one is cut off" {
  var world = World()
  world.touch(Int(Isle.fulmar))
  touched = each(Isle.fulmar, Isle.lantern)
  world.touch(Int(touched))
  while latest(world).census.finished_at is none {
    expect world.notice?.island == Int(touched)
    world.step(0.1)
  }

  expect (world.notice is none) == (touched == :fulmar)
}

test "a census can begin from Lantern once a channel leads back, and not once that's closed" {
  var world = World()
  way_back = chart.link(:lantern, :eider)
  world.open(way_back)
  world.touch(Int(Isle.lantern))
  run(edit world, 40)
  expect_exact(world)
  world.close(way_back)
  run(edit world, 2)
  world.touch(Int(Isle.lantern))
  expect world.notice is not none
}

test "a channel that's closed during a census stays until its marker has got through" {
  var world = World()
  only_way_in = chart.link(:eider, :kittiwake)
  world.touch(Int(Isle.alder))
  world.close(only_way_in)
  run(edit world, 5)
  expect world.traffic.current(only_way_in) is not none
  run(edit world, 35)
  expect_exact(world)
  expect world.traffic.current(only_way_in) is none
}

test "a channel that has dried up still carries its marker" {
  var world = World()
  world.close(chart.link(:iona, :alder))
  run(edit world, 120)
  dry = chart.link(:alder, :bracken)
  expect world.traffic.network.channels.any(each => each.link == dry and each.load == 0)
  world.touch(Int(Isle.alder))
  run(edit world, 40)
  expect_exact(world)
}

type Island = Int where 0 <= it < 12

test "a census is exact when channels are dug and closed under it" (works: [(Island, Island); 8]) {
  set_time_limit(4m)
  var world = World()
  world.touch(Int(Isle.fulmar))
  for (from, to) in works {
    if from == to { world.close(chart.first_links[from]) } else { world.open(Link { from, to }) }

    run(edit world, 1)
  }

  while latest(world).census.finished_at is none { run(edit world, 1) }
  expect latest(world).census.audit == Audit { total: 100_000, missed: 0, doubles: 0 }
}

// The channel of each gray marker.
fn gray_markers(world: World) -> List<Link> {
  world.traffic.network.channels.flat_map(each => {
    each.parcels.filter(parcel => parcel.cargo is :gray_marker).map(_ => each.link)
  })
}

// Runs until the last gray marker has landed. Returns its channel, and how long that took.
fn outlast_gray_markers(edit world: World) -> (Link, F64) {
  var last = gray_markers(world), steps = 0
  while not gray_markers(world).is_empty() {
    last = gray_markers(world)
    world.step(0.1)
    steps += 1
    expect world.survey is none and world.traffic.network.origin is none
  }

  (last[0], F64(steps) / 10)
}

test "six gray markers go on from a census that's called off after five seconds" {
  var world = World()
  world.touch(Int(Isle.fulmar))
  run(edit world, 5)
  world.call_off()
  expect gray_markers(world).map(link => Isle.all[link.from])
    == [:bracken, :eider, :eider, :eider, :heron, :heron]
  (last, seconds) = outlast_gray_markers(edit world)
  expect last.to == Int(Isle.gannet) and (seconds - 3.2).abs() < 0.201
  run(edit world, 30)
  expect world.survey is none and world.called_off == Int(Isle.fulmar)
}

test "a census with two sources is called off as one, under the name of the first" {
  var world = World()
  for isle in [Isle.fulmar, Isle.alder] {
    world.touch(Int(isle))
    run(edit world, 1)
  }

  world.call_off()
  expect world.called_off == Int(Isle.fulmar) and gray_markers(world).size == 5
}

test "a gray marker crosses a slow channel at that channel's speed" {
  var world = World()
  slow = chart.link(:fulmar, :eider)
  world.set_speed(slow, traffic.slowest)
  world.touch(Int(Isle.fulmar))
  run(edit world, 25)
  world.call_off()
  expect gray_markers(world) == [slow]
  expect (outlast_gray_markers(edit world).1 - 6.2).abs() < 0.201
}

test "a closed channel goes as the census is called off, unless a gray marker is still in it" {
  var world = World()
  (empty, way_back) = (chart.link(:cairn, :fulmar), chart.link(:lantern, :alder))
  world.open(way_back)
  world.touch(Int(Isle.fulmar))
  world.close(empty)
  world.close(way_back)
  run(edit world, 2)
  world.touch(Int(Isle.lantern))
  world.call_off()
  expect world.traffic.current(empty) is none and gray_markers(world).has(way_back)

  // Until it goes it's a way back, as any closing channel is.
  var counted_again = copy world
  counted_again.touch(Int(Isle.lantern))
  run(edit counted_again, 40)
  expect_exact(counted_again)
  while gray_markers(world).has(way_back) { world.step(0.1) }
  expect world.traffic.current(way_back) is none
}

test "a finished census can't be called off, even while the clerk is going round" {
  var world = World()
  for link in chart.first_links { world.set_speed(link, traffic.fastest) }
  world.touch(Int(Isle.fulmar))
  run(edit world, 6)
  expect not latest(world).is_finished(:naive) and not world.can_call_off()
  world.call_off()
  run(edit world, 3)
  expect_exact(world)
  expect latest(world).is_finished(:naive) and world.called_off is none
}

test "with every channel dug and at its slowest, a census is exact after a hundred are called off" {
  set_time_limit(4m)
  var world = World()
  for from in 0..12 {
    for to in 0..12 {
      if from == to { continue }
      world.open(Link { from, to })
      world.set_speed(Link { from, to }, traffic.slowest)
    }
  }

  for _ in 0..100 {
    for island in 0..12 { world.touch(island) }
    world.step(0.1)
    world.call_off()
  }

  expect gray_markers(world).size == 100 * 132
  world.touch(Int(Isle.lantern))
  run(edit world, 240)
  expect_exact(world)
  expect gray_markers(world) == []
}

type Tenths = Int where 0 <= it <= 40
type Deed = touch(Island) | call_off | close(Island) | speed(Island, Notch) | storm

test "calling off censuses moves no token, and the next is exact" (deeds: [(Deed, Tenths); 8]) {
  set_time_limit(4m)
  var counted = World(), left_alone = World()
  counted.touch(Int(Isle.fulmar))
  for (deed, tenths) in deeds {
    if deed is :touch(island) { counted.touch(island) }
    if deed is :call_off { counted.call_off() }
    deed.do_to_the_sea(edit counted)
    deed.do_to_the_sea(edit left_alone)
    for _ in 0..tenths {
      counted.step(0.1)
      left_alone.step(0.1)
    }

    expect whereabouts(counted) == whereabouts(left_alone)
  }

  counted.call_off()
  expect whereabouts(counted) == whereabouts(left_alone)
  counted.touch(Int(Isle.fulmar))
  while latest(counted).census.finished_at is none { run(edit counted, 1) }
  expect latest(counted).census.audit == Audit { total: 100_000, missed: 0, doubles: 0 }
}

// Fulmar can reach all the others without any of these.
const spare_links: List<Link> = [
  chart.link(:cairn, :fulmar), chart.link(:dunlin, :eider), chart.link(:gannet, :heron),
  chart.link(:alder, :bracken),
]

fn Deed.do_to_the_sea(self, edit world: World) {
  match self {
    :close(choice) => world.close(spare_links[choice % spare_links.size])
    :speed(choice, notch) => world.set_speed(chart.first_links[choice], notch)
    :storm => world.set_storm(not world.traffic.is_stormy)
    :touch(_) | :call_off => {}
  }
}

// The tokens on each island, and those in each parcel with how far they have come.
fn whereabouts(world: World) -> (List<List<Token>>, List<(Link, F32, Cargo)>) {
  afloat = world.traffic.network.channels.flat_map(each => {
    each.parcels
      .filter(parcel => parcel.cargo is :tokens(_))
      .map(parcel => (each.link, each.progress_of(parcel), parcel.cargo))
  })

  (world.traffic.network.islands.map(each => each.held), afloat)
}
