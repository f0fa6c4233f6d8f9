// Confirms that a mesh has no hole, in the form that a proof about its heights needs. A divided
// mesh has none, since each of its gaps has shrunk to a node.
//
// Each inner node gets a stem, which is a side that leads to it from the border or from an earlier
// node. Given some tiles, following the stems gives every node a height. If there's no hole, the
// faces can then be peeled off one at a time, each when it has at most one side left that isn't a
// stem, on the border or shared with a face that's gone. That last side has to agree with the
// others, since the rises around a cell add up to 0. Around a hole, the peeling would get stuck.

import ./mesh { Mesh }

pub data Side { face: Size, side: Size }

// stems has an entry for each inner node, and turns says when each face is peeled.
pub data Peeling { stems: List<Side>, turns: List<Size> }

pub spec fn is_possible(mesh: Mesh) -> Bool {
  any peeling: Peeling { peeling.is_valid(mesh) }
}

// Looks for a peeling, and returns whether it found one that passes the check.
pub fn confirm(mesh: Mesh) -> Bool {
  claim if result { is_possible(mesh) }

  find(mesh).check(mesh)
}

pub spec fn Peeling.is_valid(self, mesh: Mesh) -> Bool {
  @stems.size == mesh.links.size
    and @turns.size == mesh.faces.size
    and (every node in 0..mesh.links.size { @has_stem(mesh, node) })
    and every face in 0..mesh.faces.size { @can_peel(mesh, face) }
}

pub spec fn Peeling.has_stem(self, mesh: Mesh, node: Int) -> Bool {
  stem = @stems.get(node) else return false
  if stem.face >= mesh.faces.size or stem.side >= mesh.grid.side_count { return false }
  (from, to) = mesh.ends(stem.face, stem.side)
  to == node and (from < node or from >= mesh.links.size)
}

pub spec fn Peeling.can_peel(self, mesh: Mesh, face: Int) -> Bool {
  every side in 0..mesh.grid.side_count {
    every earlier in 0..side {
      @is_settled(mesh, face, side) or @is_settled(mesh, face, earlier)
    }
  }
}

// Whether a side needs no more thought when its face's turn comes.
pub spec fn Peeling.is_settled(self, mesh: Mesh, face: Int, side: Int) -> Bool {
  if not 0 <= face < mesh.faces.size or not 0 <= side < mesh.grid.side_count { return false }
  other = mesh.faces[face].across[side] else return true
  (@turns.get(other) is some(theirs) and @turns.get(face) is some(ours) and theirs < ours)
    or (@stems.get(mesh.ends(face, side).1) is some(stem)
      and ((stem.face == face and stem.side == side)
        or (stem.face == other and stem.side == mesh.grid.opposite(side))))
}

fn Peeling.check(self, mesh: Mesh) -> Bool {
  claim if result { @is_valid(mesh) }

  if @stems.size != mesh.links.size or @turns.size != mesh.faces.size { return false }
  for node, stem in @stems {
    if stem.face >= mesh.faces.size or stem.side >= mesh.grid.side_count { return false }
    (from, to) = mesh.ends(stem.face, stem.side)
    if to != node or (mesh.is_inner(from) and from >= node) { return false }
  }

  for face in 0..mesh.faces.size {
    if not @check_face(mesh, face) { return false }
  }

  true
}

fn Peeling.check_face(self, mesh: Mesh, face: Size) -> Bool {
  claim if result { @can_peel(mesh, face) }

  var last_side: Int? = none
  for side in 0..mesh.grid.side_count {
    invariant every done in 0..side { @is_settled(mesh, face, done) or last_side == done }

    other = mesh.faces[face].across[side] else continue
    if @turns[other] < @turns[face] or is_stem(mesh, @stems, face, side) { continue }
    if last_side is not none { return false }
    last_side = side
  }

  true
}

// A stem may be named by either of the faces that share it.
fn is_stem(mesh: Mesh, stems: [Side], face: Size, side: Size) -> Bool {
  stem = stems.get(mesh.ends(face, side).1) else return false
  if stem.face == face { return stem.side == side }
  mesh.faces[face].across[side] == stem.face and stem.side == mesh.grid.opposite(side)
}

// The neighbors that still hold a face, by sides that aren't stems. Once only one is left, the sum
// of their numbers names it, so peeling never has to read the mesh.
data Holders { count: Int = 0, sum: Int = 0 }

fn Holders.add(edit self, face: Int) {
  @count += 1
  @sum += face
}

fn Holders.remove(edit self, face: Int) {
  @count -= 1
  @sum -= face
}

fn find(mesh: Mesh) -> Peeling {
  var stems = List.filled(mesh.links.size, Side { face: 0, side: 0 })
  var has_stem = List.filled(mesh.links.size, false)
  var holders = List.filled(mesh.faces.size, Holders {})
  for number, face in mesh.faces {
    if not face.cell.is_dark() { continue }
    for side in 0..mesh.grid.side_count {
      other = face.across[side] else continue

      // On both grids, some side leads to each inner node from above or from the left.
      (from, to) = mesh.ends(number, side)
      is_forward = mesh.is_inner(to) and (from < to or not mesh.is_inner(from))
      if is_forward and not replace(edit has_stem[to], true) {
        stems[to] = Side { face: number, side }
      } else {
        holders[number].add(other)
        holders[other].add(number)
      }
    }
  }

  Peeling { stems, turns: peel(holders) }
}

// Returns each face's turn. Those that can't be peeled tie for the last, and so fail the check.
fn peel(take holders: List<Holders>) -> List<Size> {
  never_peeled = holders.size
  var turns = List<Size>.filled(holders.size, never_peeled), turn: Size = 0
  for first in 0..holders.size {
    // Peeling a face may free its last holder, and so on. Leaving a later one for the outer loop
    // keeps this going through memory in order.
    var face = first
    while face <= first and turns[face] == never_peeled and holders[face].count <= 1 {
      turns[face] = turn
      turn += 1
      if holders[face].count == 0 { break }
      last = holders[face].sum
      holders[last].remove(face)
      face = last
    }
  }

  turns
}
