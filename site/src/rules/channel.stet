// A one-way channel that keeps its order. It works like a conveyor belt: all that it carries moves
// by the same distance, so nothing can overtake, however the speed changes.
import ./tokens { Token, copies }

// Distances are in millionths of the way along, whatever a channel's length on the map.
pub const length = 1_000_000

// The islands at a channel's two ends.
pub data Link { from: Size, to: Size }

// A gray marker belongs to a census that was called off, and means nothing to an island.
pub type Cargo = tokens(List<Token>) | marker | gray_marker

// `sent_at` is what the channel's odometer read when the parcel was put on it.
pub data Parcel { cargo: Cargo, sent_at: Int }

pub type MarkerStage = unsent | under_way | arrived

// The oldest parcel is first, and `load` is how many tokens they have in all. `record` has the
// tokens that a census has found in this channel. `sent` and `received` count the traffic itself,
// as it goes in and comes out, and each stops when the island at its end of the channel records.
pub type Channel {
  pub readonly link: Link,
  pub readonly parcels: List<Parcel> = [],
  pub readonly load: Int = 0,
  pub readonly odometer: Int = 0,
  pub readonly marker: MarkerStage = :unsent,
  pub readonly record: List<Token> = [],
  pub readonly sent: Int = 0,
  pub readonly received: Int = 0,
}
  claim markers_in(@parcels) == if @marker == :under_way { 1 } else { 0 }
  claim @load == @parcels.sum(parcel => parcel.cargo.size())
  // What has been sent and not received is in the record, or else is still ahead of the marker.
  claim @sent - @received
    == @record.size + if @marker == :arrived { 0 } else { load_ahead_of_marker(@parcels) }

pub fn Cargo.size(self) -> Size {
  if self is :tokens(tokens) { tokens.size } else { 0 }
}

pub spec fn Cargo.copies(self, token: Token) -> Int {
  match self {
    :tokens(tokens) => copies(tokens, token)
    :marker | :gray_marker => 0
  }
}

spec fn markers_in(parcels: [Parcel]) -> Int { parcels.count(parcel => parcel.cargo is :marker) }

spec fn copies_in(parcels: [Parcel], token: Token) -> Int {
  parcels.sum(parcel => parcel.cargo.copies(token))
}

spec fn copies_ahead_of_marker(parcels: [Parcel], token: Token) -> Int {
  claim if markers_in(parcels) == 0 { result == copies_in(parcels, token) }

  first = parcels.first() else return 0
  if first.cargo is :marker { return 0 }
  first.cargo.copies(token) + copies_ahead_of_marker(parcels[1..], token)
}

spec fn load_ahead_of_marker(parcels: [Parcel]) -> Int {
  claim if markers_in(parcels) == 0 { result == parcels.sum(parcel => parcel.cargo.size()) }

  first = parcels.first() else return 0
  if first.cargo is :marker { return 0 }
  first.cargo.size() + load_ahead_of_marker(parcels[1..])
}

// How many copies of a token are in the channel.
pub spec fn Channel.carries(self, token: Token) -> Int { copies_in(@parcels, token) }

// How many copies of a token the census has recorded here, or has yet to catch up with.
pub spec fn Channel.answers_for(self, token: Token) -> Int {
  ahead = if @marker == :arrived { 0 } else { copies_ahead_of_marker(@parcels, token) }
  copies(@record, token) + ahead
}

// Whether these parcels are at the front, in this order, and any behind them are just setting out.
pub spec fn Channel.is_led_by(self, leaders: [Parcel]) -> Bool {
  leaders.size <= @parcels.size and every place, parcel in @parcels {
    if place < leaders.size { parcel == leaders[place] } else { parcel.sent_at == @odometer }
  }
}

// Whether it has just these parcels, each in its place, except that a marker has turned gray.
pub spec fn Channel.has_grayed(self, before: [Parcel]) -> Bool {
  @parcels.size == before.size and every place, was in before {
    @parcels[place].sent_at == was.sent_at
      and @parcels[place].cargo == if was.cargo is :marker { Cargo.gray_marker } else { was.cargo }
  }
}

pub fn Channel.new(link: Link) -> Channel { Channel { link } }

fn Channel.distance_of(self, parcel: Parcel) -> Int { @odometer - parcel.sent_at }

// How far a parcel has come, from 0 to 1.
pub fn Channel.progress_of(self, parcel: Parcel) -> F32 { F32(@distance_of(parcel)) / length }

pub fn Channel.tokens(self) -> List<Token> {
  claim result.size == @load

  var all = List<Token>()
  for place, parcel in @parcels {
    invariant all.size == @parcels[..place].sum(done => done.cargo.size())

    if parcel.cargo is :tokens(tokens) { all.extend(tokens) }
  }

  all
}

// Whether the oldest parcel has come the whole way.
pub fn Channel.has_arrival(self) -> Bool {
  claim result == (@parcels.size > 0 and @odometer >= @parcels[0].sent_at + length)

  @parcels.first() is some(first) and @distance_of(first) >= length
}

pub fn Channel.advance(edit self, distance: Size) {
  claim identical(self, Channel { ..old self, odometer: @odometer })
  claim @odometer == old @odometer + distance

  @odometer += distance
}

pub fn Channel.send(edit self, take tokens: List<Token>) {
  claim @parcels == old @parcels + [Parcel { cargo: :tokens(old tokens), sent_at: @odometer }]
  claim @link == old @link and @marker == old @marker and @record == old @record
  claim every token: Token {
    @carries(token) == old @carries(token) + copies(old tokens, token)
  }

  claim every token: Token {
    added = if @marker == :unsent { copies(old tokens, token) } else { 0 }
    @answers_for(token) == old @answers_for(token) + added
  }

  parcel = Parcel { cargo: :tokens(tokens), sent_at: @odometer }
  proof joins_the_back(@parcels, parcel)
  @load += parcel.cargo.size()
  if @marker == :unsent { @sent += parcel.cargo.size() }
  @parcels.push(parcel)
}

pub fn Channel.send_marker(edit self) {
  proved require @marker == :unsent
  claim @parcels == old @parcels + [Parcel { cargo: :marker, sent_at: @odometer }]
  claim @link == old @link and @marker == :under_way and @record == old @record
  claim every token: Token { @carries(token) == old @carries(token) }
  claim every token: Token { @answers_for(token) == old @answers_for(token) }

  parcel = Parcel { cargo: :marker, sent_at: @odometer }
  proof joins_the_back(@parcels, parcel)
  @parcels.push(parcel)
  @marker = :under_way
}

// Takes off the oldest parcel. If the island at the far end has recorded its holdings, any tokens
// that come before the marker go in the channel's record.
pub fn Channel.receive(edit self, island_has_recorded: Bool) -> Cargo {
  proved require not @parcels.is_empty()
  proved require island_has_recorded or @marker != :arrived
  spec is_ahead = old @marker != :arrived
  claim result == (old @parcels)[0].cargo and @parcels == (old @parcels)[1..]
  claim @link == old @link
  claim if result is :marker {
    old @marker == :under_way and @marker == :arrived
  } else {
    @marker == old @marker
  }

  claim every token: Token {
    @carries(token) == old @carries(token) - result.copies(token)
  }

  claim every token: Token {
    passed_on = if is_ahead and not island_has_recorded { result.copies(token) } else { 0 }
    @answers_for(token) == old @answers_for(token) - passed_on
  }

  cargo = @parcels.remove(0).cargo
  @load -= cargo.size()
  if not island_has_recorded { @received += cargo.size() }
  match cargo {
    :marker => @marker = :arrived
    :gray_marker => {}
    :tokens(tokens) => if island_has_recorded and @marker != :arrived { @record.extend(tokens) }
  }

  cargo
}

// Makes ready for the next census. A marker that's still under way can't be fetched back.
pub fn Channel.forget(edit self) {
  claim @link == old @link
    and @has_grayed(old @parcels)
    and @marker == :unsent
    and @record.is_empty()
  claim if old @marker != :under_way { @parcels == old @parcels }
  claim every token: Token { @carries(token) == old @carries(token) }
  claim every token: Token { @answers_for(token) == @carries(token) }

  if @parcels.find_where(parcel => parcel.cargo is :marker) is some(place) {
    @parcels[place].cargo = :gray_marker
  }

  @marker = :unsent
  @record = []
  (@sent, @received) = (@load, 0)
}

// A census counts the traffic from when it begins, with the tokens that are in the channel as sent.
pub fn Channel.restart_counts(edit self) {
  proved require @marker == :unsent and @record.is_empty()
  claim identical(self, Channel { ..old self, sent: @load, received: 0 })

  (@sent, @received) = (@load, 0)
}

// A parcel that joins the back is ahead of the marker only if there isn't one.
proof fn joins_the_back(parcels: [Parcel], last: Parcel) {
  claim every token: Token {
    added = if markers_in(parcels) == 0 { last.cargo.copies(token) } else { 0 }
    copies_ahead_of_marker(parcels + [last], token)
      == copies_ahead_of_marker(parcels, token) + added
  }

  claim load_ahead_of_marker(parcels + [last])
    == load_ahead_of_marker(parcels) + if markers_in(parcels) == 0 { last.cargo.size() } else { 0 }

  if parcels.size > 0 { joins_the_back(parcels[1..], last) }
}
