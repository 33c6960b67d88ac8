// The channels that are open to tokens, and where they lead. A closing channel isn't among them,
// even while it stays to carry markers.
import ../rules/channel { Link }
import ../rules/reach

// `reached[from][to]` says whether tokens can get from one island to another.
pub type Ways { pub readonly links: List<Link>, pub readonly reached: List<List<Bool>> }
  claim every link in @links { link.from < @reached.size and link.to < @reached.size }
  claim every start, group in @reached {
    group.size == @reached.size and reach.is_reach_of(group, start, @links)
  }

// A corner is a group of islands that all reach one another, and no others. Tokens can't leave it.
pub spec fn Ways.is_corner(self, group: [Bool]) -> Bool {
  group.size == @reached.size and every island, is_member in group {
    if is_member { reach.is_reach_of(group, island, @links) }
  }
}

pub fn Ways.new(island_count: Size, links: [Link]) -> Ways {
  proved require every link in links { link.from < island_count and link.to < island_count }
  claim result.links == links and result.reached.size == island_count

  var reached = List<List<Bool>>()
  for start in 0..island_count { reached.push(reach.reached_from(start, island_count, links)) }
  Ways { links, reached }
}

pub fn Ways.open(edit self, link: Link) {
  proved require link.from < @reached.size and link.to < @reached.size

  if not @links.has(link) { self = Ways(@reached.size, @links + [link]) }
}

pub fn Ways.close(edit self, link: Link) {
  self = Ways(@reached.size, @links.filter(other => other != link))
}
