fn run(edit traffic: Traffic, seconds: Int) {
  for _ in 0..seconds * 10 { traffic.step(0.1) }
}

fn expect_lively(traffic: Traffic) {
  for island in traffic.network.islands { expect 300 < island.held.size < 20_000 }
  for each in traffic.network.channels {
    if traffic.room_beyond(each.link) is none { expect each.tokens().size > 200 }
  }
}

// The tokens on these islands and in the channels into them, counted one by one.
fn stranded_on(traffic: Traffic, isles: [chart.Isle]) -> Int {
  afloat = traffic.network.channels.sum(each => {
    if isles.has(chart.Isle.all[each.link.to]) { each.tokens().size } else { 0 }
  })

  afloat + isles.sum(isle => traffic.network.islands[Int(isle)].held.size)
}

test "every island and channel is busy from the start, and still is ten minutes on" {
  var traffic = Traffic()
  expect_lively(traffic)
  run(edit traffic, 600)
  expect_lively(traffic)
  held = traffic.network.islands.sum(island => island.held.size)
  expect held + traffic.network.channels.sum(each => each.tokens().size) == 100_000
}

test "only the channel to Kittiwake has no way back" {
  traffic = Traffic()
  for link in chart.first_links {
    expect (traffic.room_beyond(link) is none) == (link != chart.link(:eider, :kittiwake))
  }
}

// How far each channel moves in the next tenth of a second, as a multiple of the usual.
fn paces(edit traffic: Traffic) -> List<F32> {
  before = traffic.network.channels.map(each => each.odometer)
  traffic.step(0.1)
  List.filled_by(before.size, index => {
    moved = F32(traffic.network.channels[index].odometer - before[index]) / 1e6
    moved * Route.of(traffic.link(index)).length() / 11
  })
}

test "a channel's speed can be set from an eighth to four times, and the others keep theirs" {
  var traffic = Traffic()
  traffic.set_speed(traffic.link(1), slowest)
  traffic.set_speed(traffic.link(2), fastest)
  expect paces(edit traffic)[..4].map(pace => pace.to_fixed(3))
    == ["1.000", "0.125", "4.000", "1.000"]
}

test "the other channels keep their speeds when a closed one is removed, or a new one is dug" {
  var traffic = Traffic()
  settings: [(Notch, Str); _] = [(-4, "0.25"), (-2, "0.50"), (2, "2.00"), (4, "4.00")]
  var expected = List<Text>()
  for index, link in chart.first_links {
    (notch, pace) = settings[index % 4]
    traffic.set_speed(link, notch)
    expected.push(pace)
  }

  closed = each(0, 9, 20)
  traffic.close(chart.first_links[closed])
  run(edit traffic, 3)
  expected.remove(closed)
  expect paces(edit traffic).map(pace => pace.to_fixed(2)) == expected

  // It has gone, so it's dug afresh, at the usual speed.
  traffic.open(chart.first_links[closed])
  expected.push("1.00")
  expect paces(edit traffic).map(pace => pace.to_fixed(2)) == expected
}

test "a closing channel hurries, and goes back to its own speed if it's kept" {
  var traffic = Traffic()
  traffic.set_speed(traffic.link(0), -2)
  traffic.close(traffic.link(0))
  expect paces(edit traffic)[0].to_fixed(2) == "4.00"
  traffic.open(traffic.link(0))
  run(edit traffic, 3)
  expect paces(edit traffic)[0].to_fixed(2) == "0.50"
}

test "a storm hurries some channels and holds others back" {
  var traffic = Traffic()
  traffic.set_storm(true)
  stormy = paces(edit traffic)
  expect stormy.any(pace => pace > 2) and stormy.any(pace => pace < 0.5)
}

test "an island with no way out doesn't swallow the world's tokens" {
  var traffic = Traffic()
  traffic.close(chart.link(:dunlin, :eider))
  run(edit traffic, 300)
  expect_lively(traffic)

  // Dunlin began with 6,500.
  expect stranded_on(traffic, [:dunlin]) <= 9500
}

// Nothing collects the census here, so the closed channel stays for as long as the test does.
test "a closed channel that stays for a census is no way back, until it's opened again" {
  var traffic = Traffic()
  traffic.touch(Int(chart.Isle.fulmar))
  traffic.close(chart.link(:dunlin, :eider))
  run(edit traffic, 60)
  expect stranded_on(traffic, [:dunlin]) <= 9500
  traffic.open(chart.link(:dunlin, :eider))
  run(edit traffic, 30)
  expect traffic.room_beyond(chart.link(:cairn, :dunlin)) is none
  expect_lively(traffic)
}

test "an hour of storm doesn't strand the tokens beyond the channel with no way back" {
  set_time_limit(2m)
  var traffic = Traffic()
  traffic.set_storm(true)
  run(edit traffic, 3600)
  traffic.set_storm(false)
  run(edit traffic, 30)
  expect_lively(traffic)
  expect traffic.network.islands[Int(chart.Isle.lantern)].held.size < 8000
  expect stranded_on(traffic, [:kittiwake, :lantern]) <= 7000
}

test "Kittiwake and Lantern gain 3,000 tokens and no more, however slow their channels are" {
  set_time_limit(2m)
  var traffic = Traffic()
  (between, way_in): (Notch, Notch) = each((0, 0), (slowest, 0), (slowest, slowest))
  traffic.set_speed(chart.link(:kittiwake, :lantern), between)
  traffic.set_speed(chart.link(:lantern, :kittiwake), between)
  traffic.set_speed(chart.link(:eider, :kittiwake), way_in)
  run(edit traffic, 1200)
  expect 6990 <= stranded_on(traffic, [:kittiwake, :lantern]) <= 7000
}

test "they gain no more when a channel is dug to each of them from every other island" {
  var traffic = Traffic()
  for from in chart.Isle.all[..10] {
    traffic.open(chart.link(from, :kittiwake))
    traffic.open(chart.link(from, :lantern))
  }

  run(edit traffic, 90)
  expect stranded_on(traffic, [:kittiwake, :lantern]) == 7000
}

// Kittiwake is no corner here, since it has a way on to Lantern, so the proof doesn't cover it.
test "an island on the way to a corner doesn't swallow the world's tokens either" {
  var traffic = Traffic()
  traffic.close(chart.link(:lantern, :kittiwake))
  traffic.set_speed(chart.link(:kittiwake, :lantern), slowest)
  run(edit traffic, 600)
  expect stranded_on(traffic, [:kittiwake, :lantern]) <= 7000
}

test "a channel with no way back carries a trickle at first" {
  var traffic = Traffic()
  before = stranded_on(traffic, [:kittiwake, :lantern])
  run(edit traffic, 10)
  expect 100 < stranded_on(traffic, [:kittiwake, :lantern]) - before < 1000
}

test "the marker from Iona to Dunlin takes 95.1 seconds at its slowest, on any screen" {
  set_time_limit(8m)
  (frames_a_second, slowdown) = (each(60, 144, 240), each(1, 4))
  var traffic = Traffic(), frames = 0
  link = chart.link(:iona, :dunlin)
  traffic.open(link)
  traffic.set_speed(link, slowest)
  traffic.touch(link.from)
  dug = traffic.find(link) else panic("it has been dug")
  while traffic.network.channels[dug].marker != :arrived {
    traffic.step(1 / F32(frames_a_second * slowdown))
    frames += 1
  }

  expect 94.1 < F64(frames) / F64(frames_a_second * slowdown) < 96.1
}

type FrameRate = Int where 10 <= it <= 240

test "any crossing takes its proper time, give or take 1% and a frame" (
  from: chart.Isle,
  to: chart.Isle,
  notch: Notch,
  frames_a_second: FrameRate,
  is_slow_motion: Bool,
) {
  set_time_limit(8m)
  if from == to { return }
  var traffic = Traffic(), frames = 0
  link = chart.link(from, to)

  // This way back lets a census begin anywhere.
  traffic.open(chart.link(:lantern, :eider))
  traffic.open(link)
  traffic.set_speed(link, notch)
  traffic.touch(link.from)
  frame = (if is_slow_motion { 0.25 } else { 1.0 }) / F64(frames_a_second)
  crossed = traffic.find(link) else panic("it has been dug")
  while traffic.network.channels[crossed].marker != :arrived {
    traffic.step(F32(frame))
    frames += 1
  }

  proper = F64(Route.of(link).length()) / (110 * F64(2).sqrt().pow(F64(notch)))
  expect (F64(frames) * frame - proper).abs() <= proper / 100 + frame
}
