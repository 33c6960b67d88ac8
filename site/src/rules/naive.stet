// The naive count. A clerk visits the islands one at a time, and counts what's on each and in the
// channels that leave it. That would be exact if nothing moved between visits.
import ./channel { Link }
import ./network { Entry, Network }
import ./tally { Tally }

// The clerk's stop at an island. `count` has the tokens in the channels that leave it, too.
pub data Stop { turn: Size, count: Int }

// The tokens that came out of a channel between the visits to its two ends. If its start was
// visited first, they were in sight of both, and otherwise of neither.
pub data Crossing { tokens: Int, is_gained: Bool }

// `firsts` has each token where the clerk first saw it, and `doubles` has it wherever it was seen
// again. `misses` is empty until the last visit, and then has the rest, where they are at the time.
// `links` has every channel that has been there during the round. A channel's `surplus` is how many
// tokens had come out of it by the visit to its end, less how many had by the visit to its start.
pub type NaiveCount {
  island_count: Size,
  is_seen: List<Bool>,
  surplus: Tally = Tally(),
  pub readonly visits: Size = 0,
  pub readonly stops: List<Stop?>,
  pub readonly links: Set<Link> = Set(),
  pub readonly firsts: List<Entry> = [],
  pub readonly doubles: List<Entry> = [],
  pub readonly misses: List<Entry> = [],
}

pub fn NaiveCount.new(network: Network) -> NaiveCount {
  NaiveCount {
    island_count: network.islands.size,
    is_seen: List.filled(network.token_count, false),
    stops: List.filled(network.islands.size, none),
  }
}

pub fn NaiveCount.is_finished(self) -> Bool { @visits >= @island_count }

// A channel may come and go between two visits, so the caller has to do this more often.
pub fn NaiveCount.note_channels(edit self, network: Network) {
  for channel in network.channels { @links.add(channel.link) }
}

pub fn NaiveCount.visit(edit self, network: Network, island: Size) {
  require @stops[island] is none

  in_sight = in_sight_of(network, island)
  for entry in in_sight {
    @firsts.push(@part_of(entry, was_seen: false))
    @doubles.push(@part_of(entry, was_seen: true))
    for token in entry.tokens { @is_seen[token] = true }
  }

  @stops[island] = Stop { turn: @visits, count: in_sight.sum(entry => entry.tokens.size) }
  @surplus.add_inflow(network.delivered, island)
  @visits += 1
  if @is_finished() { @find_misses(network) }
}

// It's none until both of the channel's ends have been visited.
pub fn NaiveCount.crossing(self, link: Link) -> Crossing? {
  (start, end) = (try @stops[link.from], try @stops[link.to])
  is_gained = start.turn < end.turn
  Crossing { tokens: if is_gained { @surplus.of(link) } else { -@surplus.of(link) }, is_gained }
}

// The tokens that all the crossings gained, and those that they lost, once the count is finished.
pub fn NaiveCount.gained_and_lost(self) -> (Int, Int)? {
  if @is_finished() { (@surplus.gains(), @surplus.losses()) } else { none }
}

fn NaiveCount.find_misses(edit self, network: Network) {
  for island in 0..network.islands.size {
    for entry in in_sight_of(network, island) { @misses.push(@part_of(entry, was_seen: false)) }
  }
}

fn NaiveCount.part_of(self, entry: Entry, was_seen: Bool) -> Entry {
  Entry { place: entry.place, tokens: entry.tokens.filter(token => @is_seen[token] == was_seen) }
}

fn in_sight_of(network: Network, island: Size) -> List<Entry> {
  var entries: List<Entry> = [
    Entry { place: :island(island), tokens: network.islands[island].held },
  ]
  for channel in network.channels {
    if channel.link.from == island {
      entries.push(Entry { place: :channel(channel.link), tokens: channel.tokens() })
    }
  }

  entries
}
