import ../rules/channel { Link }

fn stream_of(traffic: Traffic, link: Link) -> Channel {
  traffic.network.channels.first_where(each => each.link == link) else panic("it's there")
}

test "a token never jumps as it goes from lagoon to channel to lagoon" {
  var traffic = Traffic()
  token: Token = each(5, 31_000, 77_777)
  var last = position_of(traffic, token), traveled: F32 = 0
  for _ in 0..900 {
    traffic.step(1.0 / 60.0)
    now = position_of(traffic, token)
    expect (now - last).length() < 15
    traveled += (now - last).length()
    last = now
  }

  expect traveled > 1000
}

test "the last token into a closing channel doesn't leap across the sea" {
  var traffic = Traffic()
  link = chart.link(:iona, :alder)
  token = stream_of(traffic, link).tokens().last() else panic("it's busy")
  traffic.close(link)
  var last = position_of(traffic, token)
  for _ in 0..120 {
    traffic.step(1.0 / 60.0)
    now = position_of(traffic, token)
    expect (now - last).length() < 20
    last = now
  }

  expect traffic.network.islands[link.to].held.has(token)
}
