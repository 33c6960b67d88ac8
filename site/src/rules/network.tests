import ./helpers { flush, ring_with_a_dead_end, sorted_tokens }

fn recorded(network: Network) -> List<Bool> { network.islands.map(each => each.has_recorded()) }

test "an island records when a marker reaches it, and not a step before" {
  var network = ring_with_a_dead_end()
  network.touch(0)
  network.advance(0, channel.length - 1)
  expect network.deliver(0) is none
  expect recorded(network) == [true, false, false, false]
  network.advance(0, 1)
  expect network.deliver(0) is some(:marker)
  expect recorded(network) == [true, true, false, false]
}

test "an island keeps the cause of its record, whichever markers come after the first" {
  var network = ring_with_a_dead_end()
  network.touch(0)
  flush(edit network, 0)
  (first, second, from) = each((1, 3, 1), (3, 1, 0))
  flush(edit network, first)
  flush(edit network, second)
  flush(edit network, 2)
  expect network.islands.map(each => each.cause) == [:touch, :marker(0), :marker(from), none]
}

test "tokens in flight toward an island that has recorded are counted in their channel" {
  var network = ring_with_a_dead_end()
  network.dispatch(2, 2)
  network.touch(0)
  network.dispatch(0, 3)
  for index in 0..5 {
    expect network.collect() is none
    flush(edit network, index)
  }

  entries = network.collect() else panic("every marker has arrived")
  expect entries.filter(entry => not entry.tokens.is_empty()) == [
    Entry { place: :island(0), tokens: [0, 1, 2, 3, 4] },
    Entry { place: :island(1), tokens: [5, 6, 7, 8, 9] },
    Entry { place: :island(2), tokens: [12, 13, 14] },
    Entry { place: :island(3), tokens: [15, 16, 17, 18, 19] },
    Entry { place: :channel(Link { from: 2, to: 0 }), tokens: [10, 11] },
  ]
  expect recorded(network) == [false, false, false, false]
}

test "a census can't begin from a dead end, and an island can't record twice" {
  var network = ring_with_a_dead_end()
  expect network.touch(3) fails Refusal.cannot_reach_all([false, false, false, true])
  network.touch(0)
  expect network.touch(0) fails Refusal.already_recorded
}

fn cargo_in(network: Network, index: Size) -> List<Cargo> {
  network.channels[index].parcels.map(parcel => parcel.cargo)
}

test "a census that's called off is forgotten, and its markers ride on, gray, to no effect" {
  var network = ring_with_a_dead_end()
  network.dispatch(2, 2)
  network.dispatch(0, 1)
  network.touch(0)
  network.dispatch(0, 1)
  flush(edit network, 2)
  network.advance(0, channel.length - 1)
  network.call_off()
  expect network.census().all(entry => entry.tokens.is_empty())
  expect network.deliver(0) is none
  expect cargo_in(network, 0) == [:tokens([0]), :gray_marker, :tokens([1])]
  expect cargo_in(network, 3) == [:gray_marker] and not network.remove_channel(3)
  for turn in 0..20 { flush(edit network, turn % 5) }
  expect recorded(network) == [false, false, false, false] and network.collect() is none
  expect network.remove_channel(3)
}

test "in the next census, a gray marker makes no island record, and ends no channel's record" {
  var network = ring_with_a_dead_end()
  network.touch(0)
  network.call_off()
  network.dispatch(0, 2)
  network.touch(1)
  flush(edit network, 3)
  flush(edit network, 0)
  expect recorded(network) == [false, true, false, false]
  expect network.channels[0].record == [0, 1] and network.channels[0].marker == :unsent
}

// On the page, a channel at its slowest has over 2,000 parcels.
test "a crowded channel holds every parcel until it has come the whole way, and keeps their order" {
  var network = Network()
  network.add_island(3000)
  network.add_island(0)
  network.add_channel(Link { from: 0, to: 1 })
  if each(false, true) { network.touch(0) }
  for _ in 0..3000 {
    network.dispatch(0, 1)
    network.advance(0, 300)
    expect network.deliver(0) is none and network.islands[1].held.is_empty()
  }

  flush(edit network, 0)
  expect network.islands[1].held == tokens.numbered(0, 3000)
}

type ChannelIndex = Int where 0 <= it < 5
type IslandIndex = Int where 0 <= it < 4
type Few = Int where 0 <= it <= 3

type Move =
  | dispatch(ChannelIndex, Few)
  | advance(ChannelIndex, Few)
  | deliver(ChannelIndex)
  | touch(IslandIndex)

fn Move.make(self, edit network: Network) {
  match self {
    :dispatch(index, most) => network.dispatch(index, most)
    :advance(index, thirds) => network.advance(index, channel.length * thirds / 3)
    :deliver(index) => _ = network.deliver(index)
    :touch(index) => if index != 3 and not network.islands[index].has_recorded() {
      network.touch(index)
    }
  }
}

fn expect_to_finish_exactly(edit network: Network) {
  if not recorded(network).has(true) { network.touch(1) }
  for turn in 0..20 { flush(edit network, turn % 5) }
  entries = network.collect() else panic("every marker has arrived")
  expect sorted_tokens(entries) == tokens.numbered(0, 20)
}

test "censuses are exact when the islands act in any order, and several are touched" (
  rounds: List<List<Move>>,
) {
  var network = ring_with_a_dead_end()
  for moves in rounds {
    for move in moves { move.make(edit network) }
    expect_to_finish_exactly(edit network)
  }
}

test "a census is exact among the gray markers of any that were called off" (
  called_off: List<List<Move>>,
  last: List<Move>,
) {
  var network = ring_with_a_dead_end()
  for moves in called_off {
    for move in moves { move.make(edit network) }
    network.call_off()
  }

  for move in last { move.make(edit network) }
  expect_to_finish_exactly(edit network)
}
