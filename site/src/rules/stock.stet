// A group's stock is the tokens on its islands, and in the channels that lead to them. As in
// reach.stet, a group has a Bool for each island.
import ./channel { Channel }
import ./island { Island }

pub spec fn ashore(islands: [Island], group: [Bool]) -> Int {
  range_list(0, islands.size).sum(index => share(group, index, islands[index].held.size))
}

pub spec fn afloat(channels: [Channel], group: [Bool]) -> Int {
  channels.sum(channel => share(group, channel.link.to, channel.load))
}

// An island's tokens only count for a group that it's in.
pub spec fn share(group: [Bool], island: Int, count: Int) -> Int {
  if group.get(island) == true { count } else { 0 }
}

pub fn count(islands: [Island], channels: [Channel], group: [Bool]) -> Int {
  claim result == ashore(islands, group) + afloat(channels, group)

  var total = 0
  for index, island in islands {
    if group[index] { total += island.held.size }
  }

  for channel in channels {
    if group[channel.link.to] { total += channel.load }
  }

  total
}

pub proof fn one_island_changes(before: [Island], after: [Island], changed: Size) {
  require changed < before.size and before.size == after.size
  require every index, island in before { index == changed or after[index].held == island.held }

  spec gain = after[changed].held.size - before[changed].held.size
  claim every group: List<Bool> {
    ashore(after, group) == ashore(before, group) + share(group, changed, gain)
  }

  last = before.size - 1
  if changed < last { one_island_changes(before[..last], after[..last], changed) }
}
