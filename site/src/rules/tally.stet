// A number of tokens for each link. It outlasts a channel, and goes on if that's dug again.
import ./channel { Link }

pub type Tally { counts: Map<Link, Int> = Map() }

pub spec fn Tally.total(self) -> Int { @counts.values().sum() }

// The counts for the links into an island, less those for the links out of it.
pub spec fn Tally.inflow(self, island: Int) -> Int {
  @counts.entry_list().sum((MapEntry { key: link, value: count }) => inflow_by(link, count, island))
}

pub spec fn inflow_by(link: Link, count: Int, island: Int) -> Int {
  (if link.to == island { count } else { 0 }) - if link.from == island { count } else { 0 }
}

pub fn Tally.new() -> Tally {
  claim result.total() == 0 and every island: Int { result.inflow(island) == 0 }

  Tally {}
}

pub fn Tally.of(self, link: Link) -> Int { @counts.get(link) else 0 }

pub fn Tally.add(edit self, link: Link, count: Int) {
  claim @total() == old @total() + count
  claim every island: Int {
    @inflow(island) == old @inflow(island) + inflow_by(link, count, island)
  }

  @counts[link] = @of(link) + count
}

// Adds the other's counts for the links into an island, and takes away those for the links out.
pub fn Tally.add_inflow(edit self, other: Tally, island: Size) {
  claim @total() == old @total() + other.inflow(island)

  for link, count in other.counts {
    if link.to == island { @add(link, count) }
    if link.from == island { @add(link, -count) }
  }
}

// How far above zero the counts are that are above it, and how far below it the others are.
pub fn Tally.gains_and_losses(self) -> (Int, Int) {
  claim result.0 >= 0 and result.1 >= 0 and result.0 - result.1 == @total()

  var gains = 0, losses = 0
  for count in @counts.values() {
    if count > 0 { gains += count } else { losses -= count }
  }

  (gains, losses)
}
