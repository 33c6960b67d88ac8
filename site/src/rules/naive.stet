// The naive count. A clerk visits the islands one at a time, and counts what's on each and in the
// channels that leave it. That would be exact if nothing moved between visits.
import ./channel { Link }
import ./network { Entry, Network, load_leaving, size_of }
import ./tally { Tally }
import ./tokens { Token }

// The clerk's stop at an island. `count` has the tokens in the channels that leave it, too.
pub data Stop { turn: Size, count: Int }

// The tokens that came out of a channel between the visits to its two ends. If its start was
// visited first, they were in sight of both, and otherwise of neither.
pub data Crossing { tokens: Int, is_gained: Bool }

// `firsts` has each token where the clerk first saw it, and `doubles` has it wherever it was seen
// again. `misses` is empty until the last visit, and then has the rest, where they are at the time.
// `links` has every channel that has been there during the round. A channel's `surplus` is how many
// tokens had come out of it by the visit to its end, less how many had by the visit to its start.
pub type NaiveCount {
  pub readonly token_count: Token,
  first_counts: List<Int>,
  is_seen: List<Bool>,
  surplus: Tally = Tally(),
  pub readonly visits: Size = 0,
  pub readonly stops: List<Stop?>,
  pub readonly links: Set<Link> = Set(),
  pub readonly firsts: List<Entry> = [],
  pub readonly doubles: List<Entry> = [],
  pub readonly misses: List<Entry> = [],
}
  claim @first_counts.size == @stops.size and @first_counts.sum() == @token_count
  claim @visits == @stops.count(stop => stop is not none)
  // The clerk has counted what the visited islands began with, and whatever had flowed to them.
  claim @total() == first_counts_at(@stops, @first_counts) + @surplus.total()

pub spec fn NaiveCount.total(self) -> Int { size_of(@firsts) + size_of(@doubles) }

spec fn first_counts_at(stops: [Stop?], first_counts: [Int]) -> Int {
  range_list(0, stops.size)
    .sum(island => if stops[island] is none { 0 } else { first_counts[island] })
}

pub fn NaiveCount.new(network: Network) -> NaiveCount {
  NaiveCount {
    token_count: network.token_count,
    first_counts: network.first_counts,
    is_seen: List.filled(network.token_count, false),
    stops: List.filled(network.islands.size, none),
  }
}

pub fn NaiveCount.is_finished(self) -> Bool { @visits >= @stops.size }

// A channel may come and go between two visits, so the caller has to do this more often.
pub fn NaiveCount.note_channels(edit self, network: Network) {
  for channel in network.channels { @links.add(channel.link) }
}

pub fn NaiveCount.visit(edit self, network: Network, island: Size) {
  require @stops[island] is none and network.first_counts == @first_counts

  in_sight = in_sight_of(network, island)
  for index, entry in in_sight {
    invariant size_of(@firsts) + size_of(@doubles) == old @total() + size_of(in_sight[..index])

    (unseen, seen) = split(entry, @is_seen)
    @firsts.push(unseen)
    @doubles.push(seen)
    for token in entry.tokens { @is_seen[token] = true }
  }

  @stops[island] = Stop { turn: @visits, count: in_sight.sum(entry => entry.tokens.size) }
  proof one_more_stop(old @stops, @stops, @first_counts, island)
  @surplus.add_inflow(network.delivered, island)
  @visits += 1
  if @is_finished() { @find_misses(network) }
}

// It's none until both of the channel's ends have been visited.
pub fn NaiveCount.crossing(self, link: Link) -> Crossing? {
  (start, end) = (try @stops[link.from], try @stops[link.to])
  is_gained = start.turn < end.turn
  Crossing { tokens: if is_gained { @surplus.of(link) } else { -@surplus.of(link) }, is_gained }
}

// The tokens that all the crossings gained, and those that they lost, once the count is finished.
pub fn NaiveCount.gained_and_lost(self) -> (Int, Int)? {
  claim (result is not none) == @is_finished()
  claim if result is some((gained, lost)) { @token_count + gained - lost == @total() }

  if @is_finished() { @surplus.gains_and_losses() } else { none }
}

fn NaiveCount.find_misses(edit self, network: Network) {
  for island in 0..network.islands.size {
    for entry in in_sight_of(network, island) { @misses.push(split(entry, @is_seen).0) }
  }
}

// The tokens that haven't been seen, and those that have.
fn split(entry: Entry, is_seen: [Bool]) -> (Entry, Entry) {
  claim result.0.tokens.size + result.1.tokens.size == entry.tokens.size

  var unseen = List<Token>(), seen = List<Token>()
  for token in entry.tokens {
    if is_seen[token] { seen.push(token) } else { unseen.push(token) }
  }

  (Entry { place: entry.place, tokens: unseen }, Entry { place: entry.place, tokens: seen })
}

fn in_sight_of(network: Network, island: Size) -> List<Entry> {
  claim size_of(result)
    == network.islands[island].held.size + load_leaving(network.channels, island)

  var entries: List<Entry> = [
    Entry { place: :island(island), tokens: network.islands[island].held },
  ]
  for channel in network.channels {
    if channel.link.from == island {
      entries.push(Entry { place: :channel(channel.link), tokens: channel.tokens() })
    }
  }

  entries
}

proof fn one_more_stop(before: [Stop?], after: [Stop?], first_counts: [Int], island: Size) {
  require island < before.size == after.size and before.size <= first_counts.size
  require before[island] is none and after[island] is not none
  require every index, stop in before { index == island or after[index] == stop }
  claim first_counts_at(after, first_counts)
    == first_counts_at(before, first_counts) + first_counts[island]

  last = before.size - 1
  if island < last {
    one_more_stop(before[..last], after[..last], first_counts, island)
  }
}
