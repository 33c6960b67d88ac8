// The naive count. A clerk visits the islands one at a time, and counts what's on each and in the
// channels that leave it. That would be exact if nothing moved between visits.
import ./network { Entry, Network }

// `firsts` has each token where the clerk first saw it, and `doubles` has it wherever it was seen
// again. `misses` is empty until the last visit, and then has the rest, where they are at the time.
pub type NaiveCount {
  island_count: Size,
  is_seen: List<Bool>,
  pub readonly visits: Size = 0,
  pub readonly firsts: List<Entry> = [],
  pub readonly doubles: List<Entry> = [],
  pub readonly misses: List<Entry> = [],
}

pub fn NaiveCount.new(network: Network) -> NaiveCount {
  NaiveCount {
    island_count: network.islands.size,
    is_seen: List.filled(network.token_count, false),
  }
}

pub fn NaiveCount.is_finished(self) -> Bool { @visits >= @island_count }

// The caller has to choose each island once.
pub fn NaiveCount.visit(edit self, network: Network, island: Size) {
  for entry in in_sight_of(network, island) {
    @firsts.push(@part_of(entry, was_seen: false))
    @doubles.push(@part_of(entry, was_seen: true))
    for token in entry.tokens { @is_seen[token] = true }
  }

  @visits += 1
  if @is_finished() { @find_misses(network) }
}

fn NaiveCount.find_misses(edit self, network: Network) {
  for island in 0..network.islands.size {
    for entry in in_sight_of(network, island) { @misses.push(@part_of(entry, was_seen: false)) }
  }
}

fn NaiveCount.part_of(self, entry: Entry, was_seen: Bool) -> Entry {
  Entry { place: entry.place, tokens: entry.tokens.filter(token => @is_seen[token] == was_seen) }
}

fn in_sight_of(network: Network, island: Size) -> List<Entry> {
  var entries: List<Entry> = [
    Entry { place: :island(island), tokens: network.islands[island].held },
  ]
  for channel in network.channels {
    if channel.link.from == island {
      entries.push(Entry { place: :channel(channel.link), tokens: channel.tokens() })
    }
  }

  entries
}
