// Tells what's happening, in a sentence or two.
import ../rules/network { Network }
import ../sea/chart { name_of }
import ../sea/survey { Survey }
import ../world { Rebuff, World }

pub fn tell(world: World) -> Text {
  if world.rebuff is some(rebuff) { return of_rebuff(rebuff) }
  latest = world.survey else return "100,000 tokens are on the move. Touch an island to count them."
  if latest.finished_at is none { return of_wave(latest, world.traffic.network) }
  of_finish(latest)
}

fn of_rebuff(rebuff: Rebuff) -> Text {
  cut_off = rebuff.reached.count(is_reached => not is_reached).with_noun("island", "islands")
  "A census can't begin from {name_of(rebuff.island)}. Its markers would never reach {cut_off}. "
    + "Drag from it to dig a channel."
}

fn of_wave(latest: Survey, network: Network) -> Text {
  recorded = network.islands.count(island => island.has_recorded())
  markers = network.channels.count(channel => channel.marker == :under_way)
  "The wave from {name_of(latest.origin)} has reached {recorded} of {network.islands.size} islands, "
    + "with {markers.with_noun("marker", "markers")} under way."
}

fn of_finish(latest: Survey) -> Text {
  ashore = latest.census.sum(entry => if entry.place is :island(_) { entry.tokens.size } else { 0 })
  afloat = latest.census_audit.total - ashore
  "The census from {name_of(latest.origin)} found {ashore.with_commas()} tokens on islands "
    + "and {afloat.with_commas()} in channels."
}
