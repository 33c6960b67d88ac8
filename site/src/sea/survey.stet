// One census, and the naive count that sets out with it. This watches the network, and never
// changes it. What it has seen lasts until the next census begins.
import ../rules/account { Account, accounts_of }
import ../rules/audit { Audit }
import ../rules/island { Cause }
import ../rules/naive { NaiveCount }
import ../rules/network { Entry, Network, Place, times_counted }
import ../rules/tokens { Token }
import ./passage { Passage }

// How long the naive count's clerk takes from one island to the next.
pub const seconds_per_visit: F32 = 0.75

pub table Method | title: Str {
  census         | "Census"
  naive          | "Naive count"
}

// The times are in seconds since the census began. There's an account and a passage for each
// channel that has been there during the census, in the same order.
pub type Survey {
  pub readonly origin: Size,
  pub readonly token_count: Token,
  pub readonly age: F32 = 0,
  pub readonly recorded_at: List<F32?>,
  pub readonly causes: List<Cause?>,
  pub readonly accounts: List<Account> = [],
  pub readonly passages: List<Passage> = [],
  pub readonly finished_at: F32? = none,
  pub readonly census: List<Entry> = [],
  pub readonly census_audit: Audit = Audit {},
  pub readonly naive: NaiveCount,
  pub readonly visited_at: List<F32?>,
  pub readonly naive_audit: Audit = Audit {},
}
  // The census that the page calls finished has every token once, and it never changes after that.
  claim if @finished_at is not none {
    every token: Token {
      times_counted(@census, token) == if token < @token_count { 1 } else { 0 }
    }
  }
  claim every pub method {
    if old @finished_at is not none {
      @finished_at is not none and @census == old @census and @accounts == old @accounts
    }
  }
  // Each of its channels has an account, which balances and has what was recorded there.
  claim if @finished_at is not none {
    every entry in @census {
      if entry.place is :channel(link) {
        any account in @accounts { account.link == link }
      }
    }
  }
  claim if @finished_at is not none {
    every account in @accounts {
      account.balances() and any entry in @census {
        entry.place == Place.channel(account.link) and account.recorded == entry.tokens.size
      }
    }
  }
  // The naive count's total is of all that the clerk has counted.
  claim @naive.token_count == @token_count and @naive_audit.total == @naive.total()

pub fn Survey.new(network: Network, origin: Size) -> Survey {
  Survey {
    origin,
    token_count: network.token_count,
    recorded_at: List.filled(network.islands.size, none),
    causes: List.filled(network.islands.size, none),
    naive: NaiveCount(network),
    visited_at: List.filled(network.islands.size, none),
  }
}

pub fn Survey.watch(edit self, network: Network, seconds: F32) {
  require network.token_count == @token_count

  @age += seconds
  if @finished_at is none { @watch_census(network) }
  @walk_clerk(network)
}

fn Survey.watch_census(edit self, network: Network) {
  proved require network.token_count == @token_count and @finished_at is none

  for index, island in network.islands {
    if island.has_recorded() and @recorded_at[index] is none { @recorded_at[index] = @age }
  }

  // No channel is removed during a census, and a new one goes last.
  for index, channel in network.channels {
    if index == @passages.size { @passages.push(Passage(channel, @age)) }
    @passages[index].watch(channel, @age)
  }

  @causes = network.islands.map(island => island.cause)
  @accounts = accounts_of(network)
  @census = network.census()
  if network.is_finished() {
    @finished_at = @age
    @census_audit = Audit.of(@census, network.token_count)
  } else {
    // A full audit is too slow for every frame.
    @census_audit.total = @census.sum(entry => entry.tokens.size)
  }
}

fn Survey.walk_clerk(edit self, network: Network) {
  if @naive.is_finished() { return }
  @naive.note_channels(network)
  if @age < F32(@naive.visits) * seconds_per_visit { return }
  island = (@origin + @naive.visits) % network.islands.size
  @naive.visit(network, island)
  @visited_at[island] = @age
  @naive_audit = Audit.of(@naive.firsts + @naive.doubles, network.token_count)
}

pub fn Survey.audit(self, method: Method) -> Audit {
  match method {
    :census => @census_audit
    :naive => @naive_audit
  }
}

pub fn Survey.is_finished(self, method: Method) -> Bool {
  match method {
    :census => @finished_at is not none
    :naive => @naive.is_finished()
  }
}

// How many tokens have been counted at a place. It's none until the count has got there.
pub fn Survey.count_at(self, method: Method, place: Place) -> Int? {
  match method {
    :census => size_at(@census, place)
    :naive => (try size_at(@naive.firsts, place)) + (try size_at(@naive.doubles, place))
  }
}

// How many tokens the census has found on islands, and how many in channels.
pub fn Survey.ashore_and_afloat(self) -> (Int, Int) {
  ashore = @census.sum(entry => if entry.place is :island(_) { entry.tokens.size } else { 0 })
  (ashore, @census_audit.total - ashore)
}

// The tokens that the clerk's cut gained and lost, once the last island has been visited.
pub fn Survey.gained_and_lost(self) -> (Int, Int)? {
  claim (result is not none) == @is_finished(:naive)
  claim if result is some((gained, lost)) { @token_count + gained - lost == @audit(:naive).total }

  @naive.gained_and_lost()
}

// Each place where a token has been counted.
pub fn Survey.sightings(self, method: Method, token: Token) -> List<Place> {
  match method {
    :census => places_with(@census, token)
    :naive => places_with(@naive.firsts, token) + places_with(@naive.doubles, token)
  }
}

fn places_with(entries: [Entry], token: Token) -> List<Place> {
  entries.filter_map(entry => if entry.tokens.has(token) { some(entry.place) } else { none })
}

fn size_at(entries: [Entry], place: Place) -> Int? {
  entries[try entries.find_where(entry => entry.place == place)].tokens.size
}

pub fn Survey.seconds_since_recording(self, island: Size) -> F32? {
  @age - try @recorded_at[island]
}

pub fn Survey.seconds_since_finish(self) -> F32? { @age - try @finished_at }
