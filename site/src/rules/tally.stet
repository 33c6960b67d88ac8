// A number of tokens for each link. It outlasts a channel, and goes on if that's dug again.
import ./channel { Link }

pub type Tally { counts: Map<Link, Int> = Map() }

pub fn Tally.new() -> Tally { Tally {} }

pub fn Tally.of(self, link: Link) -> Int { @counts.get(link) else 0 }

pub fn Tally.add(edit self, link: Link, count: Int) { @counts[link] = @of(link) + count }

// Adds the other's counts for the links into an island, and takes away those for the links out.
pub fn Tally.add_inflow(edit self, other: Tally, island: Size) {
  for link, count in other.counts {
    if link.to == island { @add(link, count) }
    if link.from == island { @add(link, -count) }
  }
}

// The counts that are above zero, added up.
pub fn Tally.gains(self) -> Int { @counts.values().sum(count => max(count, 0)) }

// How far below zero the others are, in all.
pub fn Tally.losses(self) -> Int { @counts.values().sum(count => max(-count, 0)) }
