// Sets the network going. This decides how many tokens leave and how fast the channels run, and it
// pays no attention to the census, so a census never holds a token up.
import math { tau }
import shading { clamp, noise, saturate, smoothstep, vec2 }
import ../rules/channel { Link }
import ../rules/network { Network }
import ../rules/stock
import ./chart
import ./route { Route }
import ./ways { Ways }

// In the chart's units a second.
const usual_speed: F32 = 110

// How long a token stays in a lagoon, for each unit of the lagoon's radius.
const stay_per_radius: F32 = 0.038

// In radians a second.
const lagoon_spin = 1.15

// The tokens all start on islands, so they need a while to fill the channels.
const warm_up_steps = 400

// Each notch up is √2 times as fast, so speeds run from an eighth of the usual to four times it.
pub const slowest = -6
pub const fastest = 4
pub type Notch = Int where slowest <= it <= fastest

pub fn speed_at(notch: F32) -> F32 { F32(2).pow(notch / 2) }

// How many notches a storm can add to a channel's speed, or take from it.
const storm_notches: F32 = 5

// A channel with no way back carries at most this share of the usual traffic. It dries up once the
// islands beyond it have `most_gained` more tokens than they began with.
const trickle: F32 = 0.07
const most_gained = 3000

// How one channel runs. `owed` is the fraction of a token that it's still due to take, and `lag`
// is the fraction of a unit of distance that it's still due to move.
pub data Current { notch: Notch = 0, owed: F32 = 0, lag: F32 = 0, is_closing: Bool = false }

// There's a current for each of the network's channels, in the same order. A token's bearing is
// where it entered its lagoon, measured from `spin()` so that it's carried round from there.
pub type Traffic {
  pub readonly network: Network,
  pub readonly currents: List<Current>,
  pub readonly ways: Ways,
  pub readonly bearings: List<F32>,
  pub readonly time: F64 = 0,
  pub readonly is_stormy: Bool = false,
}
  claim @currents.size == @network.channels.size
  claim every method { @network.token_count == old @network.token_count }
  // The page knows a channel by its link, so no two have the same one.
  claim every index, one in @network.channels {
    every number, other in @network.channels { index == number or one.link != other.link }
  }
  // The ways are just the channels that aren't closing, so only a closed channel is ever removed.
  claim @ways.reached.size == @network.islands.size
  claim every link in @ways.links { @network.links().has(link) }
  claim every index, each in @network.channels {
    @ways.links.has(each.link) == not @currents[index].is_closing
  }
  claim every method except [open, close] { @ways.links == old @ways.links }
  // A channel keeps its speed until that's set, whichever others come and go.
  claim every method except [set_speed] { @has_speeds_of(old self) }
  // A corner's stock never grows to over 3,000 more than it began with. It keeps any more that it
  // had when its last way out was closed.
  claim every method { @has_filled_no_corner_since(old self) }
  // The traffic neither begins a census nor ends one by itself.
  claim every method except [touch, clear_finished_census, call_off] {
    @network.origin == old @network.origin
  }
  // The traffic never touches an island by itself, so no island records without a marker.
  claim every method except [touch] { Network.touch never called }

spec fn Traffic.has_filled_no_corner_since(self, before: Traffic) -> Bool {
  every group: List<Bool> {
    if before.ways.is_corner(group) {
      @network.stock_of(group)
        <= max(before.network.stock_of(group), chart.first_tokens_of(group) + 3000)
    }
  }
}

spec fn Traffic.has_speeds_of(self, before: Traffic) -> Bool {
  every index, now in @network.channels {
    every number, was in before.network.channels {
      if now.link == was.link { @currents[index].notch == before.currents[number].notch }
    }
  }
}

pub fn Traffic.new() -> Traffic {
  claim result.network.origin is none

  var traffic = Traffic {
    network: chart.islands_alone(),
    currents: [],
    ways: Ways(chart.Isle.all.size, []),
    bearings: List.filled(chart.token_count, F32(0)),
  }

  for link in chart.first_links { traffic.open(link) }
  for _ in 0..warm_up_steps { traffic.step(1.0 / 30.0) }
  traffic
}

pub fn Traffic.touch(edit self, island: Size) { @network.touch(island) }

pub fn Traffic.clear_finished_census(edit self) { _ = @network.collect() }

// A closed channel that was only staying for the census goes now, before another can keep it.
pub fn Traffic.call_off(edit self) {
  claim @network.origin is none
  claim identical(self, Traffic { ..old self, network: @network, currents: @currents })
  claim every index, current in @currents {
    not (current.is_closing and @network.channels[index].parcels.is_empty())
  }

  @network.call_off()
  @remove_closed_channels()
}

fn Traffic.find(self, link: Link) -> Size? {
  @network.channels.find_where(each => each.link == link)
}

pub fn Traffic.current(self, link: Link) -> Current? {
  claim (result is none) == not @network.links().has(link)
  claim every index, each in @network.channels {
    if each.link == link { identical(result, some(@currents[index])) }
  }

  @currents[try @find(link)]
}

pub fn Traffic.set_speed(edit self, link: Link, notch: Notch) {
  claim identical(self, Traffic { ..old self, currents: @currents })
  claim every index, before in old @currents {
    wanted = if @link(index) == link { notch } else { before.notch }
    identical(@currents[index], Current { ..before, notch: wanted })
  }

  if @find(link) is some(index) { @currents[index].notch = notch }
}

pub fn Traffic.set_storm(edit self, is_on: Bool) { @is_stormy = is_on }

// Digs a channel, or keeps one open if it was closing.
pub fn Traffic.open(edit self, link: Link) {
  require link.from != link.to
  claim every other: Link {
    @ways.links.has(other) == (other == link or old @ways.links.has(other))
  }

  if @find(link) is some(index) {
    @currents[index].is_closing = false
  } else {
    @network.add_channel(link)
    @currents.push(Current {})
  }

  @ways.open(link)
}

// A closing channel takes no more tokens, and hurries out those that it has. It still carries
// markers until it's gone.
pub fn Traffic.close(edit self, link: Link) {
  claim every other: Link {
    @ways.links.has(other) == (other != link and old @ways.links.has(other))
  }

  if @find(link) is some(index) { @currents[index].is_closing = true }
  @ways.close(link)
}

fn Traffic.remove_closed_channels(edit self) {
  for index in reverse 0..@currents.size {
    if @currents[index].is_closing and @network.remove_channel(index) { @currents.remove(index) }
  }
}

// The angle that the lagoons have turned through.
pub fn Traffic.spin(self) -> F32 {
  turns = @time * lagoon_spin / tau
  F32((turns - turns.floor()) * tau)
}

pub fn Traffic.step(edit self, seconds: F32) {
  @time += seconds
  for index in 0..@currents.size {
    if not @currents[index].is_closing { @dispatch(index, seconds) }
    @carry(index, seconds)
    @deliver(index)
  }

  @remove_closed_channels()
}

fn Traffic.link(self, index: Size) -> Link { @network.channels[index].link }

fn Traffic.dispatch(edit self, index: Size, seconds: F32) {
  room = @room_beyond(@link(index))
  due = @currents[index].owed + @tokens_per_second(index) * throttle(room) * seconds
  count = due.floor().to_int_clamped(0, chart.token_count)
  @currents[index].owed = due - F32(count)
  if count > 0 { @network.dispatch(index, min(count, room else count)) }
}

// A slow channel may move only ten units in a frame, so the fraction that's left over counts.
fn Traffic.carry(edit self, index: Size, seconds: F32) {
  progress = @speed(index) * seconds / Route.of(@link(index)).length()
  due = @currents[index].lag + progress * channel.length
  @currents[index].lag = due - due.floor()
  @network.advance(index, due.floor().to_int_clamped(0, channel.length))
}

fn Traffic.speed(self, index: Size) -> F32 {
  if @currents[index].is_closing { return usual_speed * speed_at(fastest) }
  squall: F32 = if @is_stormy { (2 * @wander(@link(index), 0.45) - 1) * storm_notches } else { 0 }
  usual_speed * speed_at(clamp(F32(@currents[index].notch) + squall, slowest, fastest))
}

fn Traffic.deliver(edit self, index: Size) {
  link = @link(index)
  entrance = Route.of(link).end - chart.atolls[link.to].center
  bearing = entrance.y.atan2(entrance.x) - @spin()
  while @network.deliver(index) is some(cargo) {
    if cargo is :tokens(arrived) {
      for token in arrived { @bearings[token] = bearing }
    }
  }
}

// The more an island holds, the more it sends. It shares that among its open channels, in gusts.
fn Traffic.tokens_per_second(self, index: Size) -> F32 {
  link = @link(index)
  ways_out = @ways.links.count(other => other.from == link.from)
  stay = chart.atolls[link.from].radius * stay_per_radius
  gust = 0.3 + 1.5 * smoothstep(0.25, 0.8, @wander(link, 0.9))
  F32(@network.islands[link.from].held.size) / stay / F32(ways_out) * gust
}

// Tokens that can never come back would drain the rest of the world, so this is how many more may
// go. A channel that has a way back has no such limit.
fn Traffic.room_beyond(self, link: Link) -> Size? {
  beyond = @ways.reached[link.to]
  if beyond[link.from] { return none }
  gained = stock.count(@network.islands, @network.channels, beyond) - chart.first_tokens_of(beyond)
  max(most_gained - gained, 0)
}

fn throttle(room: Size?) -> F32 { trickle * saturate(F32(room else return 1) / most_gained) }

// A number from 0 to 1 that drifts with time, differently for each link.
fn Traffic.wander(self, link: Link, changes_per_second: F64) -> F32 {
  noise(
    vec2(F32(@time * changes_per_second) + F32(link.to) * 0.37, F32(link.from * 31 + link.to * 2))
  )
}
