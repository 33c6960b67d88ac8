import ./channel { Link }
import ./network { Entry, Network }
import ./tokens { Token }

// Twenty tokens, five to an island. Islands 0, 1 and 2 are in a ring, with a short cut from 0 to 2.
// A channel runs from 2 to 3, and none comes back.
pub fn ring_with_a_dead_end() -> Network {
  var network = Network()
  for _ in 0..4 { network.add_island(5) }
  for (from, to) in [(0, 1), (1, 2), (2, 0), (0, 2), (2, 3)] {
    network.add_channel(Link { from, to })
  }

  network
}

// Delivers all that's in a channel.
pub fn flush(edit network: Network, index: Size) {
  network.advance(index, channel.length)
  while network.deliver(index) is not none {}
}

pub fn sorted_tokens(entries: [Entry]) -> List<Token> {
  entries.flat_map(entry => entry.tokens).sorted()
}
