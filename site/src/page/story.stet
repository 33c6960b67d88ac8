// Tells what's happening, in a sentence or two.
import ../rules/channel { Link }
import ../rules/network { Network, Place }
import ../rules/tokens { Token }
import ../sea/chart { Isle, name_of, title_of }
import ../sea/survey { Method, Survey }
import ../world { Notice, World }

// Nothing that `tell` says is longer than this.
pub const longest = of_notice(Notice {
  island: Int(Isle.kittiwake),
  refusal: :cannot_reach_all(Isle.all.map(isle => isle == :kittiwake)),
})

pub fn tell(world: World, enlarged: Method?) -> Text {
  if world.notice is some(notice) { return of_notice(notice) }
  if world.called_off is some(origin) {
    return "The census from {name_of(origin)} was called off. Touch an island to count again."
  }

  latest = world.survey else return "100,000 tokens are on the move. Touch an island to count them."
  if enlarged == Method.naive { return of_naive_count(latest) }
  if latest.census.finished_at is none { return of_wave(latest, world.traffic.network) }
  of_finish(latest)
}

fn of_notice(notice: Notice) -> Text {
  name = name_of(notice.island)
  match notice.refusal {
    :already_recorded => "{name} has already recorded. It records only once in a census."
    :cannot_reach_all(reached) => {
      cut_off = reached.count(is_reached => not is_reached).with_noun("island", "islands")
      "A census can't begin from {name}. Its markers would never reach {cut_off}. "
        + "Drag from it to dig a channel."
    }
  }
}

fn of_wave(latest: Survey, network: Network) -> Text {
  recorded = network.islands.count(island => island.has_recorded())
  markers = network.channels.count(channel => channel.marker == :under_way)
  "The wave from {name_of(latest.origin)} has reached {recorded} of {network.islands.size} islands, "
    + "with {markers.with_noun("marker", "markers")} under way."
}

fn of_finish(latest: Survey) -> Text {
  (ashore, afloat) = latest.census.ashore_and_afloat()
  "The census from {name_of(latest.origin)} found {ashore.with_commas()} tokens on islands "
    + "and {afloat.with_commas()} in channels."
}

fn of_naive_count(latest: Survey) -> Text {
  if not latest.is_finished(:naive) { return "The clerk is still going from island to island." }
  (missed, doubles) = (latest.clerk.audit.missed, latest.clerk.audit.doubles)
  "{missed.with_commas()} tokens slipped behind the clerk, and others ran ahead to make "
    + "{doubles.with_commas()} doubles."
}

// What a count has made of one token.
pub fn of_token(token: Token, sightings: [Place], is_finished: Bool) -> Text {
  name = "Token {Int(token).with_commas()}"
  places = sightings.map(whereabouts).join(", ")
  match sightings.size {
    0 if is_finished => "{name} was missed."
    0 => "{name} hasn't been counted yet."
    1 => "{name} was counted {places}."
    else => "{name} was counted {sightings.size} times: {places}."
  }
}

fn whereabouts(place: Place) -> Text {
  match place {
    :island(island) => "on {name_of(island)}"
    :channel(link) => "in {title_of(link)}"
  }
}

expect of_token(1234, [], true) == "Token 1,234 was missed."
expect of_token(7, [:island(2)], true) == "Token 7 was counted on Cairn."

expect of_token(7, [:island(2), :channel(Link { from: 3, to: 4 })], true)
  == "Token 7 was counted 2 times: on Cairn, in Dunlin → Eider."
