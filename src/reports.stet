// Describes a mesh as text.
import ./mesh { Mesh }

pub fn summary(mesh: Mesh) -> Text {
  parts = mesh.groups.sum(group => group.parts.size)
  vertices = mesh.groups.sum(group => group.parts.sum(part => part.vertices.size))
  triangles = mesh.groups.sum(group => group.parts.sum(part => part.indices.size))
  counts = [
    parts.with_noun("part", "parts"),
    vertices.with_noun("vertex", "vertices"),
    triangles.with_noun("triangle", "triangles"),
  ]

  "{counts.join(", ")}, {mesh.width.bits}-bit indices"
}
