// Turns a mesh's sides into the edges of a graph.

import graph { Graph, Network }
import ./mesh { Mesh }

// Lists what edge(face, side) returns for each side of each dark face, in order, and leaves out any
// that's none. A side between two faces has just one dark face, so it's visited once.
pub fn of_dark_sides(mesh: Mesh, edge: fn(Int, Int) -> (Int, Int)?) -> List<(Int, Int)> {
  var edges = List<(Int, Int)>()
  for number, face in mesh.faces {
    if not face.cell.is_dark() { continue }
    for side in 0..mesh.grid.side_count {
      if edge(number, side) is some(ends) { edges.push(ends) }
    }
  }

  edges
}

pub fn to_graph(node_count: Size, edges: [(Int, Int)]) -> Graph {
  built(Graph.from_edges(node_count, edges))
}

pub fn to_network(node_count: Size, edges: [(Int, Int)]) -> Network {
  built(Network.from_edges(node_count, edges))
}

// Edges from a mesh always join its own nodes or faces, so only their number can stop a graph.
fn built<T: Owned>(take made: T?) -> T { made else panic("the region has over 2^30 sides") }
