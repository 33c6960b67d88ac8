import ./rules/audit { Audit }
import ./rules/channel { Link }
import ./rules/helpers { sorted_tokens }
import ./rules/tokens
import ./sea/chart { Isle }
import ./sea/traffic { Notch }

fn run(edit world: World, seconds: Int) {
  for _ in 0..seconds * 10 { world.step(0.1) }
}

fn latest(world: World) -> Survey { world.survey else panic("a census has begun") }

fn expect_exact(world: World) {
  expect latest(world).finished_at is not none
  expect latest(world).census_audit == Audit { total: 100_000, missed: 0, doubles: 0 }
  expect sorted_tokens(latest(world).census) == tokens.numbered(0, 100_000)
}

test "a census from any of the ten main islands is exact, and the naive count isn't" {
  var world = World()
  world.touch(each(0..10))
  run(edit world, 40)
  expect_exact(world)
  (naive, figures) = (latest(world).naive, latest(world).naive_audit)
  expect figures.missed > 1000 and figures.missed == sorted_tokens(naive.misses).size
  expect figures.doubles > 1000 and figures.doubles == sorted_tokens(naive.doubles).size
}

test "the census has one sighting of a token that the clerk missed, or saw again" {
  var world = World()
  world.touch(Int(Isle.fulmar))
  run(edit world, 40)
  done = latest(world)
  (missed, doubled) = (sorted_tokens(done.naive.misses)[0], sorted_tokens(done.naive.doubles)[0])
  expect done.sightings(:naive, missed).size == 0 and done.sightings(:census, missed).size == 1
  expect done.sightings(:naive, doubled).size > 1 and done.sightings(:census, doubled).size == 1
}

test "a census is exact when speeds change under it" (changes: [(u8, Notch); 12], is_stormy: Bool) {
  set_time_limit(4m)
  var world = World()
  world.set_storm(is_stormy)
  world.touch(Int(Isle.fulmar))
  for (choice, notch) in changes {
    world.set_speed(chart.first_links[choice % chart.first_links.size], notch)
    run(edit world, 1)
  }

  while latest(world).finished_at is none { run(edit world, 1) }
  expect latest(world).census_audit == Audit { total: 100_000, missed: 0, doubles: 0 }
}

// Iona's only channel is 524 long, and at its slowest a marker covers 13.75 in a second. Slow
// motion takes 240 steps for each of those seconds, where the other tests take ten.
test "at the page's own pace, a marker crosses the slowest channel on time, and the census ends" {
  set_time_limit(4m)
  var world = World()
  steps_per_second = each(60, 240)
  world.set_speed(chart.link(:iona, :alder), traffic.slowest)
  for step in 0..80 * steps_per_second {
    if step == 40 * steps_per_second { world.touch(Int(Isle.iona)) }
    world.step(1 / F32(steps_per_second))
  }

  expect world.traffic.network.channels.any(each => each.parcels.size > 2000)
  expect 37.8 < (latest(world).recorded_at[Int(Isle.alder)] else panic("it has crossed")) < 38.5
  run(edit world, 30)
  expect_exact(world)
}

test "a census ends within four minutes when every channel is at its slowest" {
  var world = World()
  for link in chart.first_links { world.set_speed(link, traffic.slowest) }
  world.touch(Int(Isle.iona))
  run(edit world, 240)
  expect_exact(world)
}

test "a census stops no token, so each goes where it would have gone without one" {
  var counted = World(), left_alone = World()
  counted.touch(Int(Isle.fulmar))
  for _ in 0..20 {
    run(edit counted, 1)
    run(edit left_alone, 1)
    (one, other) = (counted.traffic.network, left_alone.traffic.network)
    expect one.islands.map(each => each.held) == other.islands.map(each => each.held)
    expect one.channels.map(each => each.tokens()) == other.channels.map(each => each.tokens())
  }
}

test "a closed channel that stays for a census changes no token's journey" {
  var counted = World(), left_alone = World()
  closed = each(chart.link(:fulmar, :heron), chart.link(:dunlin, :eider))
  counted.touch(Int(Isle.fulmar))
  counted.close(closed)
  left_alone.close(closed)
  for _ in 0..20 {
    run(edit counted, 1)
    run(edit left_alone, 1)
    (one, other) = (counted.traffic.network, left_alone.traffic.network)
    expect one.islands.map(each => each.held) == other.islands.map(each => each.held)
  }
}

test "a second touch joins the census that's under way" {
  var world = World()
  world.touch(Int(Isle.alder))
  run(edit world, 1)
  expect latest(world).seconds_since_recording(Int(Isle.eider)) is none
  world.touch(Int(Isle.eider))
  expect latest(world).seconds_since_recording(Int(Isle.eider)) == 0
  expect latest(world).origin == Int(Isle.alder)
  run(edit world, 40)
  expect_exact(world)
}

test "a touch on Lantern is rebuffed for a while, and leaves the last census as it was" {
  var world = World()
  world.touch(Int(Isle.cairn))
  run(edit world, 40)
  before = latest(world).census
  world.touch(Int(Isle.lantern))
  expect world.rebuff?.island == Int(Isle.lantern) and world.traffic.network.origin is none
  run(edit world, 8)
  world.age_rebuff(8s)
  expect world.rebuff is none and latest(world).census == before
}

test "a census's finish ends a reply that an island has recorded, but not a refusal" {
  var world = World()
  world.touch(Int(Isle.fulmar))
  touched = each(Isle.fulmar, Isle.lantern)
  world.touch(Int(touched))
  while latest(world).finished_at is none {
    expect world.rebuff?.island == Int(touched)
    world.step(0.1)
  }

  expect (world.rebuff is none) == (touched == :fulmar)
}

test "a census can begin from Lantern once a channel leads back, and not once that's closed" {
  var world = World()
  way_back = chart.link(:lantern, :eider)
  world.open(way_back)
  world.touch(Int(Isle.lantern))
  run(edit world, 40)
  expect_exact(world)
  world.close(way_back)
  run(edit world, 2)
  world.touch(Int(Isle.lantern))
  expect world.rebuff is not none
}

test "a channel that's closed during a census stays until its marker has got through" {
  var world = World()
  only_way_in = chart.link(:eider, :kittiwake)
  world.touch(Int(Isle.alder))
  world.close(only_way_in)
  run(edit world, 5)
  expect world.traffic.current(only_way_in) is not none
  run(edit world, 35)
  expect_exact(world)
  expect world.traffic.current(only_way_in) is none
}

test "a channel that has dried up still carries its marker" {
  var world = World()
  world.close(chart.link(:iona, :alder))
  run(edit world, 120)
  dry = chart.link(:alder, :bracken)
  expect world.traffic.network.channels.any(each => each.link == dry and each.load == 0)
  world.touch(Int(Isle.alder))
  run(edit world, 40)
  expect_exact(world)
}

type Island = Int where 0 <= it < 12

test "a census is exact when channels are dug and closed under it" (works: [(Island, Island); 8]) {
  set_time_limit(4m)
  var world = World()
  world.touch(Int(Isle.fulmar))
  for (from, to) in works {
    if from == to { world.close(chart.first_links[from]) } else { world.open(Link { from, to }) }

    run(edit world, 1)
  }

  while latest(world).finished_at is none { run(edit world, 1) }
  expect latest(world).census_audit == Audit { total: 100_000, missed: 0, doubles: 0 }
}
