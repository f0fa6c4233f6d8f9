// Finds a region's lowest and highest coverings, by Thurston's method.
//
// The height rises by at most 1 along a side. So no node can be higher than any node of the border
// plus the length of a path from there. Giving every node the greatest height that this allows
// makes a covering, unless it would take a node of the border below its own height.

part proofs/extremes

import graph { Graph, Network }
import ./bottleneck { Bottleneck }
import ./edges
import ./heights { Direction }
import ./mesh { Mesh, after, before }
import ./ranking

pub data Extremes { lowest: List<Int>, highest: List<Int> }

// Whether some heights are those of a covering of the same region.
pub spec fn Extremes.admit(self, mesh: Mesh, surface: [Int]) -> Bool {
  heights.fit(mesh, surface) and heights.share_border(mesh, surface, @lowest)
}

// Whether both are coverings, and every covering lies between them.
pub spec fn Extremes.fit(self, mesh: Mesh) -> Bool {
  @are_stuck(mesh) and every surface: List<Int> {
    if @admit(mesh, surface) {
      heights.is_below(@lowest, surface) and heights.is_below(surface, @highest)
    }
  }
}

// Whether both are coverings that have rankings, and neither can flip any further from the other.
pub spec fn Extremes.are_stuck(self, mesh: Mesh) -> Bool {
  @admit(mesh, @lowest)
    and @admit(mesh, @highest)
    and ranking.is_possible(mesh, @lowest)
    and ranking.is_possible(mesh, @highest)
    and is_stuck(mesh, @lowest, :down)
    and is_stuck(mesh, @highest, :up)
}

// This is for a region without holes. It fails if there is no covering.
pub fn find(mesh: Mesh, border: [Int?]) -> Extremes fails Bottleneck {
  claim if succeeds and mesh.is_sound() { result.fit(mesh) }

  if bottleneck.find_uneven_piece(mesh) is some(uneven) { fail uneven }
  outgoing = inner_sides(mesh)
  incoming = outgoing.reversed()
  highest = greatest_heights(outgoing, border)
  if find_shortcut(incoming, border, highest) is some(path) {
    fail bottleneck.beside_path(mesh, path)
  }

  // Upside down, and with its sides reversed, the lowest covering is the highest.
  depths = greatest_heights(incoming, border.map(known => known.map(height => -height)))
  checked(mesh, depths, highest)
}

// This is for a divided mesh, whose border is at 0. There a side's length is how much more the
// height could rise along it than it does in the base covering.
pub fn from_base(mesh: Mesh) -> Extremes {
  claim if mesh.is_sound() { result.fit(mesh) }

  var lengths = List<u32>()
  sides = edges.of_dark_sides(mesh, (face, side) => {
    lengths.push(u32(1 - mesh.shift(face, side)))
    mesh.ends(face, side)
  })

  outgoing = edges.to_network(mesh.points.size, sides)
  depths = distances_from_border(mesh, outgoing.reversed(), lengths)
  highest = distances_from_border(mesh, outgoing, lengths)
  checked(mesh, depths, highest)
}

fn distances_from_border(mesh: Mesh, sides: Network, lengths: [u32]) -> List<Int> {
  border = List.filled_by(mesh.points.size - mesh.links.size, at => mesh.links.size + at)

  // allow(slow-guard): it reads the border once, and the search reads the whole mesh.
  paths = sides.shortest_paths(border, lengths)
  List.filled_by(mesh.points.size, node => {
    paths.cost(node) else panic("a path leads to every node from the border")
  })
}

// depths has the lowest covering's heights, upside down.
fn checked(mesh: Mesh, depths: [Int], take highest: List<Int>) -> Extremes {
  claim if mesh.is_sound() { result.fit(mesh) }

  bounds = Extremes { lowest: depths.map(depth => -depth), highest }
  if not bounds.check(mesh) { panic("the extremes that were found are wrong") }
  bounds
}

// A covering that can't flip down anywhere is the lowest, and one that can't flip up is the
// highest.
fn Extremes.check(self, mesh: Mesh) -> Bool {
  claim if mesh.is_sound() and result { @fit(mesh) }

  if not heights.check_fit(mesh, @lowest) or not heights.check_fit(mesh, @highest) { return false }
  if @lowest[mesh.links.size..] != @highest[mesh.links.size..] { return false }
  if not ranking.confirm(mesh, @lowest) or not ranking.confirm(mesh, @highest) { return false }
  for node in 0..mesh.links.size {
    if heights.can_flip(mesh, @lowest, node, :down) { return false }
    if heights.can_flip(mesh, @highest, node, :up) { return false }
  }

  prove every surface: List<Int> {
    if mesh.is_sound() and @admit(mesh, surface) {
      heights.is_below(@lowest, surface) and heights.is_below(surface, @highest)
    }
  } by {
    lies_between(mesh, self, surface)
  }

  true
}

// Returns the path that takes a node of the border below its own height, if there is one.
fn find_shortcut(incoming: Graph, border: [Int?], highest: [Int]) -> List<Size>? {
  // Ending at the lowest such node means that the path starts at one whose height is right.
  sunken = List
    .filled_by(border.size, node => node)
    .filter(node => { border[node] is some(height) and highest[node] < height })

  var node: Size = try sunken.min_by(each => highest[each])
  var path: List<Size> = [node]
  loop {
    below = highest[node] - 1
    previous = incoming.successors(node).first_where(each => highest[each] == below)
    node = previous else panic("a height that isn't the border's own came from a neighbor")
    path.push(node)
    if border[node] is not none { return path.reversed() }
  }
}

// Returns a graph of the nodes, with an edge for each side that's between two faces.
fn inner_sides(mesh: Mesh) -> Graph {
  sides = edges.of_dark_sides(mesh, (face, side) => {
    if mesh.faces[face].across[side] is none { none } else { mesh.ends(face, side) }
  })

  edges.to_graph(mesh.points.size, sides)
}

data Offer { node: Size, height: Int }

// This is a breadth-first search that each node of the border joins when it reaches their height.
fn greatest_heights(sides: Graph, border: [Int?]) -> List<Int> {
  var waiting = List<Offer>()
  for node, known in border {
    if known is some(height) { waiting.push(Offer { node, height }) }
  }

  waiting.sort_by_int(offer => -offer.height)
  var found = List<Int?>.filled(border.size, none), queue = Deque<Offer>()
  while take_lowest(edit waiting, edit queue) is some(offer) {
    if found[offer.node] is not none { continue }
    found[offer.node] = offer.height
    for node in sides.successors(offer.node) {
      queue.push_back(Offer { node, height: offer.height + 1 })
    }
  }

  found.map(height => height else panic("a path leads to every node from the border"))
}

// The lowest offer is either the last that's waiting or the first in the queue.
fn take_lowest(edit waiting: List<Offer>, edit queue: Deque<Offer>) -> Offer? {
  first = queue.first() else return waiting.pop()
  if waiting.last() is some(last) and last.height < first.height { return waiting.pop() }
  queue.pop_front()
}
