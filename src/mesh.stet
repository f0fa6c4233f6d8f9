// How a region's cells fit together. Once this is built, the algorithms work on numbered faces and
// nodes, and are the same for both grids.
//
// A face is a cell, and a node is a corner that faces share. Where cells meet at a point but aren't
// joined by sides around it, each group of them has its own node there. So a region that's pinched
// at a corner behaves as if it had been pulled slightly apart.
//
// If the region has holes, its mesh is then divided into blocks, as dividing.stet explains. Until
// it is, all of its faces are in one block, and all of their shifts are 0.

part dividing, soundness

import graph { UnionFind }
import ./grid { Cell, Grid, Point, max_sides }
import ./relief { Relief }

// Side n runs from corners[n] to the following corner, and has the face across[n] beyond it, unless
// it's on the border. Along it, the height rises by shifts[n] more than it does from node to node.
// A triangle doesn't use the last entries.
pub data Face {
  cell: Cell,
  corners: [Size; max_sides],
  across: [Size?; max_sides],
  shifts: [i8; max_sides] = [0; max_sides],
  block: u32 = 0,
}

// A dark face at an inner node, and the far ends of its two sides there: first the one that the
// node leads to, and then the one that leads to the node. Sweeps read these, so they're kept small.
pub data Link { face: u32, nodes: [u32; 2], offsets: [i8; 2] }

// An inner node's links, in the order of their faces. A point has two among squares and three among
// triangles, and a ring has more. Keeping a point's in a list too would make flips far slower.
pub type Links = two([Link; 2]) | three([Link; 3]) | many(List<Link>)

fn Links.new(items: [Link]) -> Links {
  match items {
    [a, b] => :two([a, b])
    [a, b, c] => :three([a, b, c])
    else => :many(items)
  }
}

pub inline fn Links.items(self) -> [Link] {
  match self {
    :two(items) => items[..]
    :three(items) => items[..]
    :many(items) => items[..]
  }
}

// These index a link's nodes and offsets. `after` is the end that the link's node leads to, and
// `before` is the one that leads to the node. link_nodes fills them in this order, and
// Direction.way needs them to be the positions of `down` and `up`.
pub const after = 0
pub const before = 1

// Returns the height at one of a link's ends, as it's seen from the link's own node.
pub inline fn Link.height(self, heights: [Int], way: Int) -> Int {
  heights[@nodes[way]] + @offsets[way]
}

pub type Mesh {
  pub readonly grid: Grid,
  // The faces are in reading order.
  pub readonly faces: List<Face>,
  // Where each node is. The inner nodes come first, and then the border's, each in reading order.
  pub readonly points: List<Point>,
  // This has an entry for each inner node.
  pub readonly links: List<Links>,
  face_numbers: Map<Cell, Size>,
  // Only a divided mesh has this. In any other, the nodes' heights are the height map.
  pub readonly relief: Frozen<Relief>? = none,
}

pub Mesh is Equal

// The cells may come in any order, and one that's repeated counts once.
pub fn Mesh.new(grid: Grid, cells: [Cell]) -> Mesh {
  claim result.is_sound() and result.grid == grid and not result.is_divided()
  claim every cell: Cell { result.cells().has(cell) == cells.has(cell) }

  var ordered = cells.sorted_by(cell => (cell.y, cell.x))
  ordered.dedup()
  var face_numbers = Map<Cell, Size>()
  for number, cell in ordered {
    invariant every key, face in face_numbers { face < number and ordered[face] == key }
    invariant every face in 0..number { face_numbers.get(ordered[face]) == face }

    face_numbers[cell] = number
  }

  faces = ordered.map(cell => unnumbered_face(grid, cell, face_numbers))
  first_slots = join_corners(grid, faces, (_, _) => true).labels(slot(faces.size, 0))
  nodes = find_nodes(grid, faces, first_slots)
  mesh = assemble(grid, faces, face_numbers, first_slots, nodes)
  prove mesh.cells() == ordered
  if not mesh.check() { panic("the mesh was built wrongly") }
  mesh
}

// A region's mesh is divided exactly when the region has holes.
pub fn Mesh.is_divided(self) -> Bool { @relief is not none }

// Whether two meshes are of the same region. The face numbers and the relief follow from the rest,
// so `==` would give the same answer, but take longer.
pub fn Mesh.matches(self, other: Mesh) -> Bool {
  @grid == other.grid
    and @faces == other.faces
    and @points == other.points
    and @links == other.links
    and @is_divided() == other.is_divided()
}

pub fn Mesh.cells(self) -> List<Cell> { @faces.map(face => face.cell) }

pub fn Mesh.face_at(self, cell: Cell) -> Size? { try @face_numbers.get(cell) }

// Returns the inner node at a point. Only the border has points with more than one node.
pub fn Mesh.inner_node_at(self, point: Point) -> Size? {
  claim if result is some(node) { node < @links.size and @points[node] == point }
  claim if @is_sound() {
    every node in 0..@links.size {
      if @points[node] == point { result == node }
    }
  }

  inner = @points[..@links.size]
  node = inner.partition_point(each => (each.y, each.x) < (point.y, point.x))
  if node < inner.size and inner[node] == point { node } else { none }
}

pub fn Mesh.is_inner(self, node: Int) -> Bool { node < @links.size }

// Returns the nodes that a side runs from and to.
pub fn Mesh.ends(self, face: Int, side: Int) -> (Size, Size) {
  corners = @faces[face].corners
  (corners[side], corners[@grid.following(side)])
}

pub fn Mesh.shift(self, face: Int, side: Int) -> Int { @faces[face].shifts[side] }

// Returns the face beyond a side, even if that's a wall between two blocks.
pub fn Mesh.beyond(self, face: Face, side: Int) -> Size? {
  if not @is_divided() { return face.across[side] }
  face.across[side] else @face_at(try @grid.neighbor(face.cell, side))
}

// Groups the faces that can reach each other by sides for which is_open(face, side) is true. Each
// face is labeled with the first face of its group.
pub fn Mesh.pieces(self, is_open: fn(Int, Int) -> Bool) -> List<Size> {
  var joined = UnionFind.new()
  for number, face in @faces {
    for side in 0..@grid.side_count {
      if @beyond(face, side) is some(other) and is_open(number, side) {
        _ = joined.union(number, other)
      }
    }
  }

  joined.labels(@faces.size)
}

fn unnumbered_face(grid: Grid, cell: Cell, face_numbers: Map<Cell, Size>) -> Face {
  claim result.cell == cell and result.block == 0 and sees_neighbors(grid, result, face_numbers)

  var across: [Size?; max_sides] = [none; max_sides]
  for side in 0..grid.side_count {
    if grid.neighbor(cell, side) is some(other) and face_numbers.get(other) is some(number) {
      across[side] = number
    }
  }

  Face { cell, corners: [0; max_sides], across }
}

// A slot is one corner of one face. A triangle leaves its last slot unused, so that both grids can
// number them alike.
pub fn slot(face: Int, corner: Int) -> Size { max_sides * face + corner }

data Node { slot: Size, point: Point, is_on_border: Bool }

// Numbers the nodes and links them. first_slots has, for each slot, the one that its node goes by.
fn assemble(
  grid: Grid,
  take faces: List<Face>,
  take face_numbers: Map<Cell, Size>,
  first_slots: [Size],
  take nodes: List<Node>,
) -> Mesh {
  (points, inner_count) = number_corners(grid, edit faces, first_slots, nodes)
  links = link_nodes(grid, faces, inner_count)
  Mesh { grid, faces, points, links, face_numbers }
}

// Fills in the faces' corners. Returns each node's point, and the number of inner nodes.
fn number_corners(
  grid: Grid,
  edit faces: [Face],
  first_slots: [Size],
  take nodes: List<Node>,
) -> (List<Point>, Size) {
  claim every number, face in faces {
    face.cell == (old faces)[number].cell
      and face.across == (old faces)[number].across
      and face.block == (old faces)[number].block
  }

  nodes.sort_by(node => (node.is_on_border, node.point.y, node.point.x))

  var numbers = List<Size>.filled(first_slots.size, 0)
  for number, node in nodes { numbers[node.slot] = number }
  for number in 0..faces.size {
    for corner in 0..grid.side_count {
      faces[number].corners[corner] = numbers[first_slots[slot(number, corner)]]
    }
  }

  (nodes.map(node => node.point), nodes.count(node => not node.is_on_border))
}

// Joins the slots that meet across the sides for which is_open(face, side) is true.
pub fn join_corners(grid: Grid, faces: [Face], is_open: fn(Int, Int) -> Bool) -> UnionFind {
  var joined = UnionFind.new()
  for number, face in faces {
    for side in 0..grid.side_count {
      other = face.across[side] else continue
      if not is_open(number, side) { continue }
      back = grid.opposite(side)
      _ = joined.union(slot(number, side), slot(other, back))
      _ = joined.union(slot(number, grid.following(side)), slot(other, grid.following(back)))
    }
  }

  joined
}

fn find_nodes(grid: Grid, faces: [Face], first_slots: [Size]) -> List<Node> {
  var is_on_border = List.filled(first_slots.size, false)
  for number, face in faces {
    for side in 0..grid.side_count {
      if face.across[side] is not none { continue }
      is_on_border[first_slots[slot(number, side)]] = true
      is_on_border[first_slots[slot(number, grid.following(side))]] = true
    }
  }

  var nodes = List<Node>()
  for number, face in faces {
    for corner in 0..grid.side_count {
      at = slot(number, corner)
      if first_slots[at] != at { continue }
      point = grid.corner(face.cell, corner)
      nodes.push(Node { slot: at, point, is_on_border: is_on_border[at] })
    }
  }

  nodes
}

// Every side at an inner node belongs to one dark face, so those are the only ones to visit.
fn link_nodes(grid: Grid, faces: [Face], inner_count: Size) -> List<Links> {
  var links = List.filled(inner_count, List<Link>())
  for number, face in faces {
    if not face.cell.is_dark() { continue }
    for side in 0..grid.side_count {
      var corner = grid.following(side)
      (from, node) = (face.corners[side], face.corners[corner])
      if node >= inner_count or node == from { continue }

      // A face that lies along a ring's gap has several corners in a row at its node.
      while face.corners[grid.following(corner)] == node { corner = grid.following(corner) }
      to = face.corners[grid.following(corner)]
      offsets = [face.shifts[corner], -face.shifts[side]]
      links[node].push(Link { face: u32(number), nodes: [u32(to), u32(from)], offsets })
    }
  }

  links.map(items => Links.new(items))
}
