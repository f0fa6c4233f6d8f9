// Builds meshes for the tests in this folder.
import ../shapes
import ./matching
import ./mesh { Mesh }

pub fn divided(picture: Str) -> Mesh {
  whole = Mesh(:squares, shapes.drawn(picture))
  partners = matching.find(whole)
  whole.divided(partners, matching.blocks(whole, partners))
}
