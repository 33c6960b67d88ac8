import ./helpers { flush, ring_with_a_dead_end }

fn figures(network: Network, index: Size) -> (Int?, Int?, Int?) {
  account = accounts_of(network)[index]
  (account.sent, account.received, account.recorded)
}

// Channel 2 runs from island 2 to island 0, and channel 1 leads to island 2 by way of island 1.
test "an account counts from the census's beginning, and each figure waits until it's known" {
  var network = ring_with_a_dead_end()
  network.dispatch(2, 1)
  flush(edit network, 2)
  network.dispatch(2, 2)
  network.touch(1)
  expect figures(network, 2) == (none, none, none)
  flush(edit network, 2)
  network.dispatch(2, 1)
  network.touch(0)
  expect figures(network, 2) == (none, 2, none)
  flush(edit network, 1)
  network.dispatch(2, 1)
  expect figures(network, 2) == (3, 2, none)
  flush(edit network, 2)
  expect figures(network, 2) == (3, 2, 1)
}

type ChannelIndex = Int where 0 <= it < 5
type Few = Int where 0 <= it <= 3
type Move = dispatch(ChannelIndex, Few) | deliver(ChannelIndex)

// Makes a move, and returns how many tokens went into its channel, or came out if it's negative.
fn Move.make(self, edit network: Network) -> (Size, Int) {
  (:dispatch(index, _) | :deliver(index)) = self
  before = network.channels[index].tokens().size
  match self {
    :dispatch(_, most) => network.dispatch(index, most)
    :deliver(_) => {
      network.advance(index, channel.length)
      _ = network.deliver(index)
    }
  }

  (index, network.channels[index].tokens().size - before)
}

test "accounts match a count of the traffic, census after census" (
  rounds: List<(List<Move>, List<Move>)>,
) {
  var network = ring_with_a_dead_end()
  for (before, during) in rounds {
    for move in before { _ = move.make(edit network) }
    var sent = network.channels.map(each => Int(each.tokens().size)), received = [0; 5]
    network.touch(1)
    parcels = network.channels.sum(each => each.parcels.size) + during.size + 5
    for move in during + List.filled_by(5 * parcels, turn => Move.deliver(turn % 5)) {
      has_recorded = network.islands.map(island => island.has_recorded())
      (index, change) = move.make(edit network)
      link = network.channels[index].link
      if change > 0 and not has_recorded[link.from] { sent[index] += change }
      if change < 0 and not has_recorded[link.to] { received[index] -= change }
    }

    for index in 0..5 {
      expect figures(network, index)
        == (sent[index], received[index], sent[index] - received[index])
    }

    expect network.collect() is not none
  }
}
