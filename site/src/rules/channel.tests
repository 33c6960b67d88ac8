const link = Link { from: 0, to: 1 }

test "a parcel arrives when it has come the whole way, and no sooner" {
  var channel = Channel(link)
  channel.advance(500)
  channel.send([7])
  channel.advance(length - 1)
  expect not channel.has_arrival()
  channel.advance(1)
  expect channel.has_arrival()
}

test "parcels arrive in the order that they were sent, at any speeds" (distances: List<u32>) {
  var channel = Channel(link), arrived = List<Cargo>()
  for number, distance in distances {
    channel.send([u32(number)])
    channel.advance(distance)
    while channel.has_arrival() { arrived.push(channel.receive(false)) }
  }

  channel.advance(length)
  while channel.has_arrival() { arrived.push(channel.receive(false)) }
  expect arrived == List.filled_by(distances.size, number => Cargo.tokens([u32(number)]))
}

test "the record has what arrives after the island records and before the marker" {
  var channel = Channel(link)
  channel.send([1])
  channel.send([2, 3])
  channel.send_marker()
  channel.send([4])
  channel.advance(length)
  _ = channel.receive(false)
  for _ in 0..3 { _ = channel.receive(true) }
  expect channel.record == [2, 3] and channel.marker == :arrived
}
