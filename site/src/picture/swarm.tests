import ../rules/channel { Link }
import ../sea/traffic { Notch }

fn stream_of(traffic: Traffic, link: Link) -> Channel {
  traffic.network.channels.first_where(each => each.link == link) else panic("it's there")
}

test "a token never jumps as it goes from lagoon to channel to lagoon" {
  var traffic = Traffic()
  token: Token = each(5, 31_000, 77_777)
  var last = position_of(traffic, token), traveled: F32 = 0
  for _ in 0..900 {
    traffic.step(1.0 / 60.0)
    now = position_of(traffic, token)
    expect (now - last).length() < 15
    traveled += (now - last).length()
    last = now
  }

  expect traveled > 1000
}

test "the last token into a closing channel doesn't leap across the sea" {
  var traffic = Traffic()
  link = chart.link(:iona, :alder)
  token = stream_of(traffic, link).tokens().last() else panic("it's busy")
  traffic.close(link)
  var last = position_of(traffic, token)
  for _ in 0..120 {
    traffic.step(1.0 / 60.0)
    now = position_of(traffic, token)
    expect (now - last).length() < 20
    last = now
  }

  expect traffic.network.islands[link.to].held.has(token)
}

type Change = close | open | speed(Notch) | storm | touch

// The farthest that a channel moves in a step is 44, and a token strays about 20 to one side.
test "a channel's tokens are drawn near where they are, whatever is done to it" (
  choice: u8,
  changes: [Change; 6],
) {
  set_time_limit(4m)
  var traffic = Traffic()
  link = chart.first_links[choice % chart.first_links.size]
  for change in changes {
    match change {
      :close => traffic.close(link)
      :open => traffic.open(link)
      :speed(notch) => traffic.set_speed(link, notch)
      :storm => traffic.set_storm(not traffic.is_stormy)
      :touch => if traffic.network.origin is none {
        _ = traffic.touch(link.from) catch :cannot_reach_all(_) {}
      }
    }

    for _ in 0..4 { traffic.step(0.1) }
    if traffic.current(link) is none { continue }
    stream = stream_of(traffic, link)
    for parcel in stream.parcels {
      :tokens([.., hindmost]) = parcel.cargo else continue
      true_place = Route.of(link).at(stream.progress_of(parcel))
      expect (position_of(traffic, hindmost) - true_place).length() < 75
    }
  }
}
