part of extremes

spec fn is_stuck(mesh: Mesh, surface: [Int], direction: Direction) -> Bool {
  heights.fit(mesh, surface)
    and every node in 0..mesh.links.size { not heights.may_flip(mesh, surface, node, direction) }
}

// This also covers heights that a proof has worked out, and so shows that they fit in an Int.
pub proof fn lies_between(mesh: Mesh, bounds: Extremes, surface: [Int]) {
  require bounds.are_stuck(mesh), bounds.admit(mesh, surface)
  claim heights.is_below(bounds.lowest, surface) and heights.is_below(surface, bounds.highest)
  claim every height in surface { Int.min_value() <= height <= Int.max_value() }

  prove every ranks: List<Int> {
    if ranking.is_valid(mesh, bounds.lowest, ranks) { heights.is_below(bounds.lowest, surface) }
  } by {
    prove every node in 0..surface.size { bounds.lowest[node] <= surface[node] } by {
      none_is_lower(mesh, bounds.lowest, ranks, surface, node)
    }
  }

  prove every ranks: List<Int> {
    if ranking.is_valid(mesh, bounds.highest, ranks) { heights.is_below(surface, bounds.highest) }
  } by {
    prove every node in 0..surface.size { surface[node] <= bounds.highest[node] } by {
      none_is_higher(mesh, bounds.highest, ranks, surface, node)
    }
  }
}

// A node that can't flip up has a side that rises to it from a node of lower rank. No covering is
// higher at that one, and none rises by more than 1.
proof fn none_is_higher(mesh: Mesh, top: [Int], ranks: [Int], surface: [Int], node: Int) {
  require is_stuck(mesh, top, :up), ranking.is_valid(mesh, top, ranks), 0 <= node < top.size
  require heights.fit(mesh, surface), heights.share_border(mesh, surface, top)
  require every rank in ranks { rank >= Int.min_value() }
  claim surface[node] <= top[node]
  decreases ranks[node] - Int.min_value()

  if mesh.is_inner(node) {
    heights.links_are_sides(mesh, surface, node)
    prove every link in mesh.links[node].items() {
      if top[link.nodes[before]] + link.offsets[before] < top[node] { surface[node] <= top[node] }
    } by {
      prove mesh.is_sound_link(node, link)
      none_is_higher(mesh, top, ranks, surface, link.nodes[before])
    }
  }
}

proof fn none_is_lower(mesh: Mesh, bottom: [Int], ranks: [Int], surface: [Int], node: Int) {
  require is_stuck(mesh, bottom, :down), ranking.is_valid(mesh, bottom, ranks)
  require heights.fit(mesh, surface), heights.share_border(mesh, surface, bottom)
  require 0 <= node < bottom.size, every rank in ranks { rank <= Int.max_value() }
  claim surface[node] >= bottom[node]
  decreases Int.max_value() - ranks[node]

  if mesh.is_inner(node) {
    heights.links_are_sides(mesh, surface, node)
    prove every link in mesh.links[node].items() {
      if bottom[link.nodes[after]] + link.offsets[after] > bottom[node] {
        surface[node] >= bottom[node]
      }
    } by {
      prove mesh.is_sound_link(node, link)
      none_is_lower(mesh, bottom, ranks, surface, link.nodes[after])
    }
  }
}
