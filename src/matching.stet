// Finds one covering of any region, as a greatest flow from its dark cells to its light ones.
//
// Thurston's method is quicker, but starts from the heights of the whole border, and those around a
// hole aren't known in advance.

import ./bottleneck { Bottleneck }
import ./edges
import ./mesh { Mesh }

// Returns the other face of each face's tile. Fails if there is no covering.
pub fn find(mesh: Mesh) -> List<Size> fails Bottleneck {
  if bottleneck.find_uneven_piece(mesh) is some(uneven) { fail uneven }

  (source, sink) = (mesh.faces.size, mesh.faces.size + 1)
  pairs = neighbors(mesh)
  var pipes = copy pairs
  for number, face in mesh.faces {
    pipes.push(if face.cell.is_dark() { (source, number) } else { (number, sink) })
  }

  network = edges.to_network(sink + 1, pipes)
  flow = network.max_flow(source, sink, List.filled(pipes.size, u32(1)))

  // The cells that could still get more flow include each dark one that's left over. They also
  // include every neighbor of their dark cells, and each of those has a partner among them.
  if 2 * flow.total < mesh.faces.size {
    fail bottleneck.among(mesh, face => flow.is_source_side[face])
  }

  var partners = List<Size>.filled(mesh.faces.size, 0)
  for edge, (dark, light) in pairs {
    if flow.edge_flows[edge] == 0 { continue }
    partners[dark] = light
    partners[light] = dark
  }

  partners
}

// Returns each face's block. Two neighbors are in the same one if some covering has a tile on them,
// which is when this covering has that tile, or a loop that would lay it. Where two blocks meet,
// the dark face has the greater one.
pub fn blocks(mesh: Mesh, partners: [Size]) -> List<u32> {
  var steps = neighbors(mesh)
  for number, face in mesh.faces {
    if not face.cell.is_dark() { steps.push((number, partners[number])) }
  }

  edges.to_graph(mesh.faces.size, steps).strongly_connected_components().labels
}

// Returns every two faces that share a side, with the dark one first.
fn neighbors(mesh: Mesh) -> List<(Int, Int)> {
  edges.of_dark_sides(mesh, (face, side) => (face, try mesh.faces[face].across[side]))
}
