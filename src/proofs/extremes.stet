part of extremes

spec fn is_stuck(mesh: Mesh, surface: [Int], direction: Direction) -> Bool {
  heights.fit(mesh, surface)
    and every node in 0..mesh.links.size { not heights.may_flip(mesh, surface, node, direction) }
}

// This also covers heights that a proof has worked out, and so shows that they fit in an Int.
pub proof fn lies_between(mesh: Mesh, bounds: Extremes, surface: [Int]) {
  require bounds.are_stuck(mesh), bounds.admit(mesh, surface)
  claim heights.is_below(bounds.lowest, surface) and heights.is_below(surface, bounds.highest)
  claim every height in surface { Int.min_value() <= height <= Int.max_value() }

  prove every node in 0..surface.size {
    bounds.lowest[node] <= surface[node] <= bounds.highest[node]
  } by {
    none_is_lower(mesh, bounds.lowest, surface, node)
    none_is_higher(mesh, bounds.highest, surface, node)
  }
}

// A node that can't flip up has a side that rises to it from a lower node. No covering is higher at
// that one, and none rises by more than 1.
proof fn none_is_higher(mesh: Mesh, top: [Int], surface: [Int], node: Int) {
  require is_stuck(mesh, top, :up),
    heights.fit(mesh, surface),
    heights.share_border(mesh, surface, top)
  require 0 <= node < top.size, every height in top { height >= Int.min_value() }
  claim surface[node] <= top[node]
  decreases top[node] - Int.min_value()

  if mesh.is_inner(node) {
    heights.links_are_sides(mesh, surface, node)
    if mesh.links[node].items().first_where(each => top[each.nodes[before]] < top[node])
        is some(link) {
      none_is_higher(mesh, top, surface, link.nodes[before])
    }
  }
}

proof fn none_is_lower(mesh: Mesh, bottom: [Int], surface: [Int], node: Int) {
  require is_stuck(mesh, bottom, :down),
    heights.fit(mesh, surface),
    heights.share_border(mesh, surface, bottom)
  require 0 <= node < bottom.size, every height in bottom { height <= Int.max_value() }
  claim surface[node] >= bottom[node]
  decreases Int.max_value() - bottom[node]

  if mesh.is_inner(node) {
    heights.links_are_sides(mesh, surface, node)
    if mesh.links[node].items().first_where(each => bottom[each.nodes[after]] > bottom[node])
        is some(link) {
      none_is_lower(mesh, bottom, surface, link.nodes[after])
    }
  }
}
