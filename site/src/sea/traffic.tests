fn run(edit traffic: Traffic, seconds: Int) {
  for _ in 0..seconds * 10 { traffic.step(0.1) }
}

fn expect_lively(traffic: Traffic) {
  for island in traffic.network.islands { expect 300 < island.held.size < 20_000 }
  for index, each in traffic.network.channels {
    if traffic.currents[index].has_way_back { expect each.tokens().size > 200 }
  }
}

test "every island and channel is busy from the start, and still is ten minutes on" {
  var traffic = Traffic()
  expect_lively(traffic)
  run(edit traffic, 600)
  expect_lively(traffic)
  held = traffic.network.islands.sum(island => island.held.size)
  expect held + traffic.network.channels.sum(each => each.tokens().size) == 100_000
}

test "only the channel to Kittiwake has no way back" {
  traffic = Traffic()
  for index, current in traffic.currents {
    expect current.has_way_back == (traffic.link(index) != chart.link(:eider, :kittiwake))
  }
}
