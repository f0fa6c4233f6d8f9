// Finds a region's lowest and highest coverings, by Thurston's method.
//
// The height rises by at most 1 along a side. So no node can be higher than any node of the border
// plus the length of a path from there. Giving every node the greatest height that this allows
// makes a covering, unless it would take a node of the border below its own height.

import graph { Graph }
import ./mesh { Mesh }

pub data Extremes { lowest: List<Int>, highest: List<Int> }

// Returns none if there is no covering.
pub fn find(mesh: Mesh, border: [Int?]) -> Extremes? {
  if not is_balanced(mesh) { return none }
  sides = inner_sides(mesh)
  highest = greatest_heights(sides, border)
  for node, known in border {
    if known is some(height) and highest[node] < height { return none }
  }

  // Upside down, and with its sides reversed, the lowest covering is the highest.
  depths = greatest_heights(sides.reversed(), border.map(known => known.map(height => -height)))
  Extremes { lowest: depths.map(depth => -depth), highest }
}

// Whether each piece has as many dark cells as light ones.
fn is_balanced(mesh: Mesh) -> Bool {
  var surplus = List.filled(mesh.faces.size, 0)
  for number, piece in mesh.pieces((_, _) => true) {
    surplus[piece] += if mesh.faces[number].cell.is_dark() { 1 } else { -1 }
  }

  surplus.all(count => count == 0)
}

// Returns a graph of the nodes, with an edge for each side that's between two faces.
fn inner_sides(mesh: Mesh) -> Graph {
  var edges = List<(Int, Int)>()
  for number, face in mesh.faces {
    if not face.cell.is_dark() { continue }
    for side in 0..mesh.grid.side_count {
      if face.across[side] is not none { edges.push(mesh.ends(number, side)) }
    }
  }

  Graph.from_edges(mesh.points.size, edges) else panic("the region has over 2^30 sides")
}

data Offer { node: Size, height: Int }

// This is a breadth-first search that each node of the border joins when it reaches their height.
fn greatest_heights(sides: Graph, border: [Int?]) -> List<Int> {
  var waiting = List<Offer>()
  for node, known in border {
    if known is some(height) { waiting.push(Offer { node, height }) }
  }

  waiting.sort_by_int(offer => -offer.height)
  var heights = List<Int?>.filled(border.size, none), queue = Deque<Offer>()
  while take_lowest(edit waiting, edit queue) is some(offer) {
    if heights[offer.node] is not none { continue }
    heights[offer.node] = offer.height
    for node in sides.successors(offer.node) {
      queue.push_back(Offer { node, height: offer.height + 1 })
    }
  }

  heights.map(height => height else panic("a path leads to every node from the border"))
}

// The lowest offer is either the last that's waiting or the first in the queue.
fn take_lowest(edit waiting: List<Offer>, edit queue: Deque<Offer>) -> Offer? {
  first = queue.first() else return waiting.pop()
  if waiting.last() is some(last) and last.height < first.height { return waiting.pop() }
  queue.pop_front()
}
