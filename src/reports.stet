// Describes a mesh as text.
import ./bounds { Bounds }
import ./mesh { Mesh }
import ./vertex { Xyz }

pub fn summary(mesh: Mesh) -> Text {
  parts = mesh.groups.sum(group => group.parts.size)
  vertices = mesh.groups.sum(group => group.parts.sum(part => part.vertices.size))
  triangles = mesh.groups.sum(group => group.parts.sum(part => part.indices.size))
  counts = [
    parts.with_noun("part", "parts"),
    vertices.with_noun("vertex", "vertices"),
    triangles.with_noun("triangle", "triangles"),
  ]

  "{counts.join(", ")}, {mesh.width.bits}-bit indices"
}

pub fn bounds_text(box: Bounds) -> Text { "min {xyz_text(box.low)}\nmax {xyz_text(box.high)}" }

// Each number has the fewest digits that read back as the same float.
fn xyz_text(xyz: Xyz) -> Text { "{xyz.x.value()} {xyz.y.value()} {xyz.z.value()}" }
