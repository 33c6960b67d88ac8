// Islands that pass tokens along channels, and take a census of them by Chandy and Lamport's
// algorithm. Nothing here knows of time or speed. The caller chooses what moves next and how far,
// so the claims hold for any speeds, and for any changes to them.
import ./channel { Cargo, Channel, Link }
import ./island { Cause, Island }
import ./reach
import ./stock
import ./tally { Tally }
import ./tokens { Token, copies }

// `origin` is the island where the census that's under way began. `first_counts` has how many
// tokens each island began with, and `delivered` how many have ever come out of each channel.
pub type Network {
  pub readonly token_count: Token,
  pub readonly islands: List<Island>,
  pub readonly channels: List<Channel>,
  pub readonly origin: Size? = none,
  pub readonly first_counts: List<Int> = [],
  pub readonly delivered: Tally = Tally(),
}
  claim every channel in @channels {
    channel.link.from < @islands.size and channel.link.to < @islands.size
  }
  // Every token is in exactly one place.
  claim every token: Token {
    carried(@islands, @channels, token) == once_if_real(token, @token_count)
  }
  // Every token has been recorded once, or else is still ahead of the wave of markers.
  claim every token: Token {
    answered_for(@islands, @channels, token) == once_if_real(token, @token_count)
  }
  // An island sends its markers as it records, and has recorded if a marker has reached it.
  claim every channel in @channels {
    (channel.marker != :unsent) == @islands[channel.link.from].has_recorded()
  }
  claim every channel in @channels {
    if channel.marker == :arrived { @islands[channel.link.to].has_recorded() }
  }
  // An island records nothing from its channels until it has recorded its own holdings.
  claim every channel in @channels {
    channel.record.is_empty() or @islands[channel.link.to].has_recorded()
  }
  // For as long as a census lasts, the island where it began can reach all the others.
  claim if @origin is some(origin) {
    origin < @islands.size
      and @islands[origin].has_recorded()
      and reach.reaches_all(origin, @islands.size, links_of(@channels))
  } else {
    every island in @islands { not island.has_recorded() }
  }
  // A census begins with the tokens that are in a channel as sent, and with none received.
  claim if @origin is none {
    every channel in @channels { channel.sent == channel.load and channel.received == 0 }
  }
  // An island and the channels that leave it only gain or lose tokens by a delivery.
  claim @first_counts.size == @islands.size and @first_counts.sum() == @token_count
  claim every index, island in @islands {
    island.held.size + load_leaving(@channels, index)
      == @first_counts[index] + @delivered.inflow(index)
  }
  claim every index: Int {
    if index >= @islands.size { @delivered.inflow(index) == 0 }
  }
  claim every method except [add_island] { @token_count == old @token_count }
  // Only a touch begins a census, and only collecting it or calling it off ends one.
  claim every method except [touch, record, collect, call_off, end_census] {
    @origin == old @origin
  }
  // Only a touch or a delivery makes an island record, and only a census's end makes it forget.
  claim every method except [touch, record, deliver, collect, call_off, end_census] {
    every index, island in old @islands {
      @islands[index].record == island.record and @islands[index].cause == island.cause
    }
  }
  // Only a delivery adds to a channel's record.
  claim every method except [deliver, collect, call_off, end_census, remove_channel] {
    every index, before in old @channels { @channels[index].record == before.record }
  }
  // Only tokens that go in or come out change what a census has as sent and received.
  claim every method except [dispatch, deliver, collect, call_off, end_census, remove_channel] {
    every index, before in old @channels {
      @channels[index].sent == before.sent and @channels[index].received == before.received
    }
  }
  // A channel keeps its order. Parcels join it at the back, and only a delivery takes one off.
  // The methods that this claim and the next two leave out say what they do instead.
  claim every method except [deliver, call_off, end_census, remove_channel] {
    @channels.size >= old @channels.size and every index, before in old @channels {
      @channels[index].link == before.link and @channels[index].is_led_by(before.parcels)
    }
  }
  // Parcels get no further except when their channel advances.
  claim every method except [advance, remove_channel] {
    every index, before in old @channels { @channels[index].odometer == before.odometer }
  }
  // Tokens only leave an island by a dispatch, and only come to one by a delivery.
  claim every method except [dispatch, deliver] {
    every index, island in old @islands { @islands[index].held == island.held }
  }
  // A token is in a group's stock from the moment that it's dispatched there.
  claim every method except [add_island, dispatch] {
    every group: List<Bool> { @stock_of(group) == old @stock_of(group) }
  }

spec fn once_if_real(token: Token, token_count: Token) -> Int {
  if token < token_count { 1 } else { 0 }
}

spec fn carried(islands: [Island], channels: [Channel], token: Token) -> Int {
  islands.sum(island => island.carries(token)) + channels.sum(channel => channel.carries(token))
}

spec fn answered_for(islands: [Island], channels: [Channel], token: Token) -> Int {
  islands.sum(island => island.answers_for(token))
    + channels.sum(channel => channel.answers_for(token))
}

pub spec fn load_leaving(channels: [Channel], island: Int) -> Int {
  channels.sum(channel => if channel.link.from == island { channel.load } else { 0 })
}

// How many tokens are on a group of islands, or in the channels that lead to them.
pub spec fn Network.stock_of(self, group: [Bool]) -> Int {
  stock.ashore(@islands, group) + stock.afloat(@channels, group)
}

fn links_of(channels: [Channel]) -> List<Link> { channels.map(channel => channel.link) }

// ## Building

pub fn Network.new() -> Network { Network { token_count: 0, islands: [], channels: [] } }

// Adds an island, with this many new tokens on it.
pub fn Network.add_island(edit self, count: Token) {
  require @origin is none
  claim @token_count == old @token_count + count

  @islands.push(Island(tokens.numbered(@token_count, @token_count + count)))
  @first_counts.push(count)
  @token_count += count
}

// If the island that a new channel leaves has already recorded, a marker goes down it first.
pub fn Network.add_channel(edit self, link: Link) {
  require link.from < @islands.size and link.to < @islands.size
  claim @links() == old @links() + [link]
  claim @channels[old @channels.size].is_led_by([])
  claim @channels[old @channels.size].sent == 0 and @channels[old @channels.size].received == 0

  var added = Channel(link)
  if @islands[link.from].has_recorded() { added.send_marker() }
  @channels.push(added)
}

// A channel can't be removed with anything in it, or while a census may be relying on it.
pub fn Network.remove_channel(edit self, index: Size) -> Bool {
  require index < @channels.size
  claim result == (old @origin is none and (old @channels)[index].parcels.is_empty())
  claim if result {
    @channels == (old @channels)[..index] + (old @channels)[index + 1..]
  } else {
    identical(self, old self)
  }

  claim every number, other in old @channels { number == index or @links().has(other.link) }

  if @origin is not none or not @channels[index].parcels.is_empty() { return false }
  @channels.remove(index)
  true
}

// ## Traffic

// Moves up to `most` tokens into a channel, from the island where it begins.
pub fn Network.dispatch(edit self, index: Size, most: Size) {
  require index < @channels.size
  spec channel = (old @channels)[index]
  spec held = (old @islands)[channel.link.from].held
  spec count = min(most, held.size)
  claim @channels[index].parcels.size == channel.parcels.size + 1
  claim @channels[index].parcels[channel.parcels.size].cargo is :tokens(sent)
    and sent == held[..count]
  claim every number, island in old @islands {
    @islands[number].held == island.held[if number == channel.link.from { count } else { 0 }..]
  }

  claim every group: List<Bool> {
    gain = stock.share(group, channel.link.to, count) - stock.share(group, channel.link.from, count)
    @stock_of(group) == old @stock_of(group) + gain
  }

  // They count as sent until that island has recorded.
  spec counted = if (old @islands)[channel.link.from].has_recorded() { 0 } else { count }
  claim every number, before in old @channels {
    @channels[number].received == before.received
      and @channels[number].sent == before.sent + if number == index { counted } else { 0 }
  }

  leaving = @islands[@channels[index].link.from].release(most)
  @channels[index].send(leaving)
  proof stock.one_island_changes(old @islands, @islands, channel.link.from)
}

pub fn Network.advance(edit self, index: Size, distance: Size) {
  require index < @channels.size
  claim every number, before in old @channels {
    @channels[number].odometer == before.odometer + if number == index { distance } else { 0 }
  }

  @channels[index].advance(distance)
}

// Hands a channel's oldest parcel to the island at its end, if it has got there.
pub fn Network.deliver(edit self, index: Size) -> Cargo? {
  require index < @channels.size
  spec channel = (old @channels)[index]
  claim if channel.has_arrival() {
    result == channel.parcels[0].cargo
  } else {
    result is none and identical(self, old self)
  }

  // That parcel alone leaves its channel, and its tokens go to the island at the far end.
  claim @channels.size == old @channels.size
  claim every number, before in old @channels {
    delivered = if number == index and result is not none { 1 } else { 0 }
    @channels[number].link == before.link
      and @channels[number].is_led_by(before.parcels[delivered..])
  }

  claim every number, island in old @islands {
    if number == channel.link.to and result is some(:tokens(landed)) {
      @islands[number].held == island.held + landed
    } else {
      @islands[number].held == island.held
    }
  }

  // An island records just when its first marker reaches it, and records what it then holds.
  claim every number, island in old @islands {
    is_reached = result is some(:marker) and number == channel.link.to
    if is_reached and not island.has_recorded() {
      @islands[number].record == island.held
        and @islands[number].cause == Cause.marker(channel.link.from)
    } else {
      @islands[number].record == island.record and @islands[number].cause == island.cause
    }
  }

  // A gray marker is no channel's marker, so it can't cut a record short or finish a census.
  claim if result is some(:gray_marker) {
    every number, before in old @channels { @channels[number].marker == before.marker }
  }

  // After that, it records the tokens that come by a channel ahead of that channel's marker.
  spec is_recording = (old @islands)[channel.link.to].has_recorded() and channel.marker != :arrived
  claim every number, before in old @channels {
    if number == index and is_recording and result is some(:tokens(landed)) {
      @channels[number].record == before.record + landed
    } else {
      @channels[number].record == before.record
    }
  }

  // In a census, tokens count as received until that island has recorded.
  spec is_waiting = not (old @islands)[channel.link.to].has_recorded()
  spec counted = if is_waiting and result is some(:tokens(landed)) { landed.size } else { 0 }
  claim if @origin is not none {
    every number, before in old @channels {
      @channels[number].sent == before.sent
        and @channels[number].received
          == before.received + if number == index { counted } else { 0 }
    }
  }

  if not @channels[index].has_arrival() { return none }
  to = @channels[index].link.to
  if @channels[index].parcels[0].cargo is :marker and not @islands[to].has_recorded() {
    @record(to, :marker(@channels[index].link.from))
  }

  cargo = @channels[index].receive(@islands[to].has_recorded())
  if @origin is none { @channels[index].restart_counts() }
  if cargo is :tokens(arriving) { @islands[to].admit(arriving) }
  @delivered.add(@channels[index].link, cargo.size())
  proof stock.one_island_changes(old @islands, @islands, to)
  cargo
}

// ## The census

fn Network.record(edit self, island: Size, cause: Cause) {
  proved require island < @islands.size and not @islands[island].has_recorded()
  proved require @origin is not none or reach.reaches_all(island, @islands.size, @links())

  @origin = @origin else island
  @islands[island].record_holdings(cause)
  for edit channel in @channels {
    if channel.link.from == island { channel.send_marker() }
  }
}

pub fn Network.links(self) -> List<Link> {
  claim result == @channels.map(channel => channel.link)

  links_of(@channels)
}

// For each island, whether markers from this one would get there.
pub fn Network.reached_from(self, island: Size) -> List<Bool> {
  reach.reached_from(island, @islands.size, @links())
}

// Why a touch was refused. `reached` says which islands its markers would have got to.
pub type Refusal = already_recorded | cannot_reach_all(reached: List<Bool>)

// Has an island record its holdings and send markers. That begins a census, or joins the one
// that's under way as a second source of the wave.
pub fn Network.touch(edit self, island: Size) {
  require island < @islands.size
  spec can_reach_all = reach.reaches_all(island, old @islands.size, old @links())
  claim succeeds == (can_reach_all and not (old @islands)[island].has_recorded())
  claim if fails {
    identical(self, old self)
  } else {
    @islands[island].record == @islands[island].held and @islands[island].cause == Cause.touch
  }

  // No token is taken from its island, and the other islands know nothing of it yet.
  claim every number, other in old @islands {
    @islands[number].held == other.held
      and (number == island or @islands[number].record == other.record)
      and (number == island or @islands[number].cause == other.cause)
  }

  if @islands[island].has_recorded() { fail Refusal.already_recorded }
  reached = @reached_from(island)
  if not reached.all(is_reached => is_reached) { fail Refusal.cannot_reach_all(reached) }
  @record(island, :touch)
}

pub fn Network.is_finished(self) -> Bool {
  @origin is not none
    and @islands.all(island => island.has_recorded())
    and @channels.all(channel => channel.marker == :arrived)
}

// A census can't get stuck. Until it's finished, there's a marker on its way somewhere.
pub proof fn never_stalls(network: Network) {
  claim if network.origin is not none and not network.is_finished() {
    any channel in network.channels { channel.marker == :under_way }
  }

  // With no marker under way, the islands that have recorded are a group with no way out.
  if every channel in network.channels { channel.marker != :under_way } {
    prove reach.has_no_way_out(
      network.islands.map(island => island.has_recorded()),
      network.links(),
    )
  }
}

pub type Place = island(Size) | channel(Link)

// The tokens that a count found in one place.
pub data Entry { place: Place, tokens: List<Token> }

pub spec fn times_counted(entries: [Entry], token: Token) -> Int {
  entries.sum(entry => copies(entry.tokens, token))
}

pub spec fn size_of(entries: [Entry]) -> Int { entries.sum(entry => entry.tokens.size) }

pub spec fn Network.has_record(self, entry: Entry) -> Bool {
  match entry.place {
    :island(index) => index < @islands.size and @islands[index].record == entry.tokens
    :channel(link) => any channel in @channels {
      channel.link == link and channel.record == entry.tokens
    }
  }
}

// All that has been recorded so far.
pub fn Network.census(self) -> List<Entry> {
  // A finished census counts every token exactly once.
  claim if @is_finished() {
    every token: Token {
      times_counted(result, token) == once_if_real(token, @token_count)
    }
  }

  // Each entry is the record of the place that it names.
  claim every entry in result { @has_record(entry) }
  claim every channel in @channels {
    result.has(Entry { place: :channel(channel.link), tokens: channel.record })
  }

  var entries = List<Entry>()
  for index, island in @islands {
    invariant if @is_finished() {
      every token: Token {
        times_counted(entries, token) == @islands[..index].sum(done => done.answers_for(token))
      }
    }

    if island.record is some(record) {
      entries.push(Entry { place: :island(index), tokens: record })
    }
  }

  for index, channel in @channels {
    invariant if @is_finished() {
      every token: Token {
        times_counted(entries, token) == answered_for(@islands, @channels[..index], token)
      }
    }

    entries.push(Entry { place: :channel(channel.link), tokens: channel.record })
  }

  entries
}

// Hands over the census if it's finished, and makes ready for the next.
pub fn Network.collect(edit self) -> List<Entry>? {
  claim (result is not none) == (old self).is_finished()
  claim if result is none { identical(self, old self) } else { @origin is none }
  claim if result is some(entries) {
    every token: Token {
      times_counted(entries, token) == once_if_real(token, @token_count)
    }
  }

  if not @is_finished() { return none }
  entries = @census()
  @end_census()
  entries
}

// Gives up the census, however far it has got.
pub fn Network.call_off(edit self) {
  claim @origin is none and not @is_finished()
  claim every channel in @channels { channel.marker == :unsent and channel.record.is_empty() }

  // Every parcel keeps its place, and the markers among them turn gray.
  claim @channels.size == old @channels.size
  claim every index, before in old @channels {
    @channels[index].link == before.link and @channels[index].has_grayed(before.parcels)
  }

  @end_census()
}

// Forgets all that was recorded. Any marker that's still under way turns gray, and a finished
// census has none.
fn Network.end_census(edit self) {
  @origin = none
  for edit island in @islands { island.forget() }
  for edit channel in @channels { channel.forget() }

  // Every token is now ahead of the next wave, just where it was.
  prove every token: Token {
    carried(@islands, @channels, token) == once_if_real(token, @token_count)
  }

  prove every token: Token {
    answered_for(@islands, @channels, token) == carried(@islands, @channels, token)
  }
}
