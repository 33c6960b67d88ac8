import ./channel { Link }
import ./helpers { flush, ring_with_a_dead_end, sorted_tokens }
import ./tokens

test "the naive count is exact while nothing moves" {
  var network = ring_with_a_dead_end()
  network.dispatch(0, 2)
  network.dispatch(4, 3)
  var count = NaiveCount(network)
  for island in 0..4 { count.visit(network, island) }
  expect sorted_tokens(count.firsts) == tokens.numbered(0, 20)
  expect sorted_tokens(count.doubles + count.misses) == []
}

test "it doubles a token that runs ahead of the clerk, and misses one that slips behind" {
  var network = ring_with_a_dead_end()
  var count = NaiveCount(network)
  count.visit(network, 0)
  network.dispatch(0, 2)
  flush(edit network, 0)
  network.dispatch(2, 1)
  flush(edit network, 2)
  for island in 1..4 {
    expect count.misses.is_empty()
    count.visit(network, island)
  }

  expect sorted_tokens(count.doubles) == [0, 1]
  expect count.misses.filter(entry => entry.tokens != [])
    == [Entry { place: :island(0), tokens: [10] }]
  expect count.crossing(Link { from: 0, to: 1 }) == Crossing { tokens: 2, is_gained: true }
  expect count.crossing(Link { from: 2, to: 0 }) == Crossing { tokens: 1, is_gained: false }
  expect count.gained_and_lost() == (2, 1)
}

test "every token is either seen or missed" (traffic: [[u8; 5]; 4]) {
  var network = ring_with_a_dead_end()
  var count = NaiveCount(network)
  for island, loads in traffic {
    for index, load in loads {
      flush(edit network, index)
      network.dispatch(index, load % 6)
    }

    count.visit(network, island)
  }

  expect sorted_tokens(count.firsts + count.misses) == tokens.numbered(0, 20)
}

test "a crossing has only what came out between its visits, even if its channel is dug again" {
  var network = ring_with_a_dead_end()
  link = Link { from: 2, to: 3 }
  network.dispatch(4, 1)
  flush(edit network, 4)
  var count = NaiveCount(network)
  (first, second) = each((2, 3), (3, 2))
  count.visit(network, first)
  for _ in 0..2 {
    network.dispatch(4, 1)
    flush(edit network, 4)
    expect network.remove_channel(4)
    network.add_channel(link)
  }

  network.dispatch(4, 1)
  expect count.crossing(link) is none
  count.visit(network, second)
  flush(edit network, 4)
  count.visit(network, 0)
  expect count.crossing(link) == Crossing { tokens: 2, is_gained: first == 2 }
  expect count.gained_and_lost() is none
}
