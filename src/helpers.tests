// Builds meshes for the tests in this folder.
import ../shapes
import ./border
import ./extremes { Extremes }
import ./matching
import ./mesh { Mesh }

pub fn divided(picture: Str) -> Mesh {
  whole = Mesh(:squares, shapes.drawn(picture))
  partners = matching.find(whole)
  whole.divided(partners, matching.blocks(whole, partners))
}

pub fn solid_extremes(mesh: Mesh) -> Extremes {
  :solid(border_heights) = border.follow(mesh) else panic("the mesh has a hole")
  extremes.find(mesh, border_heights)
}
