// Which islands can be reached from which, by following channels the way that they run.
import ./channel { Link }

// A group of islands is a list with a Bool for each island, which says whether it's a member.
pub spec fn has_no_way_out(group: [Bool], links: [Link]) -> Bool {
  every link in links {
    if group.get(link.from) == true { group.get(link.to) == true }
  }
}

// An island can reach all the others unless it's shut in, inside a smaller group with no way out.
pub spec fn reaches_all(start: Int, island_count: Int, links: [Link]) -> Bool {
  every group: List<Bool> {
    if group.size == island_count and group.get(start) == true and has_no_way_out(group, links) {
      every is_member in group { is_member }
    }
  }
}

// The islands that `start` can reach are the smallest group that has it and no way out.
pub spec fn is_reach_of(reached: [Bool], start: Int, links: [Link]) -> Bool {
  reached.get(start) == true and has_no_way_out(reached, links) and every group: List<Bool> {
    if group.size == reached.size and group[start] and has_no_way_out(group, links) {
      every island, is_reached in reached {
        if is_reached { group[island] }
      }
    }
  }
}

pub fn reached_from(start: Size, island_count: Size, links: [Link]) -> List<Bool> {
  require start < island_count
  proved require every link in links { link.from < island_count and link.to < island_count }
  claim result.size == island_count and is_reach_of(result, start, links)
  claim result.all(is_reached => is_reached) == reaches_all(start, island_count, links)

  var reached = List.filled(island_count, false)
  reached[start] = true
  while links.first_where(link => reached[link.from] and not reached[link.to]) is some(way_out) {
    // What has been reached so far lies inside any group that has `start` and no way out.
    invariant every group: List<Bool> {
      if group.size == island_count and group[start] and has_no_way_out(group, links) {
        every island in 0..island_count {
          if reached[island] { group[island] }
        }
      }
    }

    reached[way_out.to] = true
  }

  reached
}
