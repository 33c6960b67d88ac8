// One census, and the naive count that sets out with it. This watches the network, and never
// changes it. What it has seen lasts until the next census begins.
import ../rules/audit { Audit }
import ../rules/network { Entry, Network, Place }
import ../rules/tokens { Token }
import ./census { Census }
import ./clerk { Clerk }

pub table Method | title: Str {
  census         | "Census"
  naive          | "Naive count"
}

// Both counts began at `origin`, `age` seconds ago.
pub type Survey {
  pub readonly origin: Size,
  pub readonly age: F32 = 0,
  pub readonly census: Census,
  pub readonly clerk: Clerk,
}
  claim @clerk.count.token_count == @census.token_count
  // A finished census never changes, though the clerk may still be going round.
  claim every method {
    if old @census.finished_at is not none { identical(@census, old @census) }
  }

pub fn Survey.new(network: Network, origin: Size) -> Survey {
  Survey { origin, census: Census(network), clerk: Clerk(network) }
}

pub fn Survey.watch(edit self, network: Network, seconds: F32) {
  require network.token_count == @census.token_count
  claim @is_finished(:census) == (old @is_finished(:census) or network.is_finished())

  @age += seconds
  @census.watch(network, @age)
  @clerk.walk(network, @origin, @age)
}

pub fn Survey.audit(self, method: Method) -> Audit {
  match method {
    :census => @census.audit
    :naive => @clerk.audit
  }
}

pub fn Survey.is_finished(self, method: Method) -> Bool {
  match method {
    :census => @census.finished_at is not none
    :naive => @clerk.count.is_finished()
  }
}

// How many tokens have been counted at a place. It's none until the count has got there.
pub fn Survey.count_at(self, method: Method, place: Place) -> Int? {
  match method {
    :census => size_at(@census.entries, place)
    :naive => (try size_at(@clerk.count.firsts, place)) + (try size_at(@clerk.count.doubles, place))
  }
}

// The tokens that the clerk's cut gained and lost, once the last island has been visited.
pub fn Survey.gained_and_lost(self) -> (Int, Int)? {
  claim (result is not none) == @is_finished(:naive)
  claim if result is some((gained, lost)) {
    @census.token_count + gained - lost == @audit(:naive).total
  }

  @clerk.count.gained_and_lost()
}

// Each place where a token has been counted.
pub fn Survey.sightings(self, method: Method, token: Token) -> List<Place> {
  match method {
    :census => places_with(@census.entries, token)
    :naive => places_with(@clerk.count.firsts, token) + places_with(@clerk.count.doubles, token)
  }
}

fn places_with(entries: [Entry], token: Token) -> List<Place> {
  entries.filter_map(entry => if entry.tokens.has(token) { some(entry.place) } else { none })
}

fn size_at(entries: [Entry], place: Place) -> Int? {
  entries[try entries.find_where(entry => entry.place == place)].tokens.size
}

pub fn Survey.seconds_since_recording(self, island: Size) -> F32? {
  @age - try @census.recorded_at[island]
}

pub fn Survey.seconds_since_finish(self) -> F32? { @age - try @census.finished_at }
