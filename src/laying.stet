// Lays one tile on a covering, by as few flips as possible.
//
// A tile comes to lie across a side when the side's start flips up, or its end flips down. Every
// route to a covering that has the tile does one or the other, so the nearest is where forcing one
// of those two flips leads. If neither can be forced, no covering has the tile.

part proofs/laying

import ./extremes { Extremes }
import ./flipping { Flip }
import ./forcing { Route }
import ./grid { Tile }
import ./heights { Direction }
import ./mesh { Mesh, one_side_leads_to }
import ./peeling
import ./proofs/thurston
import ./route

// Joins two faces that touch, and returns the flips that it made. If no covering joins them, it
// returns none and changes nothing.
pub fn join(mesh: Mesh, edit surface: List<Int>, face: Size, other: Size) -> List<Flip>? {
  proved require heights.fit(mesh, surface), face < mesh.faces.size
  claim heights.fit(mesh, surface) and heights.share_border(mesh, surface, old surface)
  claim if result is some(flips) { is_nearest(mesh, old surface, face, other, flips, surface) }
  claim if result is none {
    surface == old surface and are_never_joined(mesh, surface, face, other)
  }

  if heights.partner(mesh, surface, face) == other { return [] }

  // If no side leads to the other face, a wall is between them, and no tile crosses one.
  side = try mesh.faces[face].across[..mesh.grid.side_count].find(other)
  (from, to) = mesh.ends(face, side)
  raised = forcing.force(mesh, surface, from, :up)
  lowered = forcing.force(mesh, surface, to, :down)
  proof routes_keep_the_border(mesh, surface)
  proof one_end_moves(mesh, surface, face, side, other)
  if raised is some(up) {
    proof forced_is_nearest(mesh, surface, face, side, other, :up, up)
  }

  if lowered is some(down) {
    proof forced_is_nearest(mesh, surface, face, side, other, :down, down)
  }

  Route { flips, end } = try shorter(raised, lowered)
  surface = end
  flips
}

// A tie goes to the raised one, which ends higher.
fn shorter(take raised: Route?, take lowered: Route?) -> Route? {
  up = raised else return lowered
  if lowered is some(down) and down.flips.size < up.flips.size { lowered } else { raised }
}
