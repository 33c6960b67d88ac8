// The clerk's round, which takes the naive count at a steady pace.
import ../rules/audit { Audit }
import ../rules/naive { NaiveCount }
import ../rules/network { Network }

// How long the clerk takes from one island to the next.
pub const seconds_per_visit: F32 = 0.75

// `visited_at` goes by island, and is in seconds since the round began.
pub type Clerk {
  pub readonly count: NaiveCount,
  pub readonly visited_at: List<F32?>,
  pub readonly audit: Audit = Audit {},
}
  // The naive count's total is of all that the clerk has counted.
  claim @audit.total == @count.total()

pub fn Clerk.new(network: Network) -> Clerk {
  Clerk { count: NaiveCount(network), visited_at: List.filled(network.islands.size, none) }
}

// Visits the next island if that's due. They go by number, beginning with `origin`.
pub fn Clerk.walk(edit self, network: Network, origin: Size, now: F32) {
  if @count.is_finished() { return }
  @count.note_channels(network)
  if now < F32(@count.visits) * seconds_per_visit { return }
  island = (origin + @count.visits) % network.islands.size
  @count.visit(network, island)
  @visited_at[island] = now
  @audit = Audit.of(@count.firsts + @count.doubles, network.token_count)
}
