// What one census has recorded, and when. It outlasts the network's own records.
import ../rules/account { accounts_of }
import ../rules/audit { Audit }
import ../rules/island { Cause }
import ../rules/network { Entry, Network, Place, times_counted }
import ../rules/tokens { Token }
import ./passage { Passage }

// The times are in seconds since the census began. `recorded_at` and `causes` go by island, and
// there's a passage for each channel that has been there during the census.
pub type Census {
  pub readonly token_count: Token,
  pub readonly recorded_at: List<F32?>,
  pub readonly causes: List<Cause?>,
  pub readonly passages: List<Passage> = [],
  pub readonly entries: List<Entry> = [],
  pub readonly audit: Audit = Audit {},
  pub readonly finished_at: F32? = none,
}
  // The census that the page calls finished has every token once, and it never changes after that.
  claim if @finished_at is not none {
    every token: Token {
      times_counted(@entries, token) == if token < @token_count { 1 } else { 0 }
    }
  }
  claim every method {
    if old @finished_at is not none { identical(self, old self) }
  }
  // Each of its channels has an account, which balances and has what was recorded there.
  claim if @finished_at is not none {
    every entry in @entries {
      if entry.place is :channel(link) {
        any passage in @passages { passage.account.link == link }
      }
    }
  }
  claim if @finished_at is not none {
    every passage in @passages {
      passage.account.balances() and any entry in @entries {
        entry.place == Place.channel(passage.account.link)
          and passage.account.recorded == entry.tokens.size
      }
    }
  }

pub fn Census.new(network: Network) -> Census {
  Census {
    token_count: network.token_count,
    recorded_at: List.filled(network.islands.size, none),
    causes: List.filled(network.islands.size, none),
  }
}

pub fn Census.watch(edit self, network: Network, now: F32) {
  proved require network.token_count == @token_count

  if @finished_at is not none { return }
  for index, island in network.islands {
    if island.has_recorded() and @recorded_at[index] is none { @recorded_at[index] = now }
  }

  @causes = network.islands.map(island => island.cause)
  @passages = brought_up_to_date(@passages, network, now)
  @entries = network.census()
  if network.is_finished() {
    @finished_at = now
    @audit = Audit.of(@entries, network.token_count)
  } else {
    // A full audit is too slow for every frame.
    @audit.total = @entries.sum(entry => entry.tokens.size)
  }
}

// No channel is removed during a census, and a new one goes last, so each keeps its index.
fn brought_up_to_date(passages: [Passage], network: Network, now: F32) -> List<Passage> {
  accounts = accounts_of(network)
  List.filled_by(accounts.size, index => {
    (channel, account) = (network.channels[index], accounts[index])
    var passage = passages.get(index) else Passage(channel, account, now)
    passage.watch(channel, account, now)
    passage
  })
}

// How many tokens it has found on islands, and how many in channels.
pub fn Census.ashore_and_afloat(self) -> (Int, Int) {
  ashore = @entries.sum(entry => if entry.place is :island(_) { entry.tokens.size } else { 0 })
  (ashore, @audit.total - ashore)
}
