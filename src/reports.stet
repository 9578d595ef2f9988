// Describes a mesh as text.
import vectors { vec3 }
import ./bounds { Bounds }
import ./geometry { Point }
import ./mesh { Mesh }
import ./parts { Part }
import ./rounding
import ./vertex { Coordinate, Layout, Xyz }

pub fn summary(mesh: Mesh) -> Text {
  parts = mesh.groups.sum(group => group.parts.size)
  vertices = mesh.groups.sum(group => group.parts.sum(part => part.vertices.size))
  triangles = mesh.groups.sum(group => group.parts.sum(part => part.indices.size))
  counts = [
    parts.with_noun("part", "parts"),
    vertices.with_noun("vertex", "vertices"),
    triangles.with_noun("triangle", "triangles"),
  ]

  "{counts.join(", ")}, {mesh.width.bits}-bit indices"
}

pub fn bounds_text(box: Bounds) -> Text { "min {xyz_text(box.low)}\nmax {xyz_text(box.high)}" }

// Passes `add` the mesh as an OBJ model, a line at a time. If the packer made the mesh, packing
// that with the same index width gives it again.
pub fn write_obj<E>(mesh: Mesh, add: fn([u8]) fails E) {
  add("# {summary(mesh)}\n")
  digits: Digits = if rounding.would_spoil(mesh, from_short_digits) { :long } else { :short }
  var earlier = LineCounts {}, number = 0
  for group in mesh.groups {
    // Groups that have no material come first, so they never have to undo a `usemtl`.
    if not group.surface.material.is_empty() {
      add(concat(["\nusemtl ", group.surface.material, "\n"]))
    }

    for part in group.parts {
      number += 1
      add("\no part_{number}\n")
      write_part(part, group.surface.layout, digits, edit earlier, add)
    }
  }
}

// The fewest digits that read back as the same 32-bit float, or as the same 64-bit one.
type Digits = short | long

// The position that `pack` would read from a stored one's short digits.
fn from_short_digits(stored: Xyz) -> Point {
  vec3(read_back(stored.x), read_back(stored.y), read_back(stored.z))
}

fn read_back(number: Coordinate) -> F64 {
  "{number.value()}".to_float() else panic("a finite float's text is a number")
}

// OBJ numbers each kind of attribute through the whole model, so this counts those of earlier
// parts.
type LineCounts { positions: Int = 0, uvs: Int = 0, normals: Int = 0 }

fn write_part<E>(
  part: Part,
  layout: Layout,
  digits: Digits,
  edit earlier: LineCounts,
  add: fn([u8]) fails E,
) {
  for each in part.vertices {
    add("v {position_text(each.position, digits)}\n")
    if each.uv is some(uv) { add("vt {uv.u.value()} {uv.v.value()}\n") }
    if each.normal is some(normal) { add("vn {xyz_text(normal)}\n") }
  }

  for each in part.indices {
    var line = "f"
    for index in [each.a, each.b, each.c] { add_corner(edit line, index, layout, earlier) }
    line.push('\n')
    add(line)
  }

  earlier.positions += part.vertices.size
  if layout.has_uv { earlier.uvs += part.vertices.size }
  if layout.has_normal { earlier.normals += part.vertices.size }
}

fn add_corner(edit line: Text, index: Int, layout: Layout, earlier: LineCounts) {
  line.add(" {earlier.positions + index + 1}")
  if layout.has_uv {
    line.add("/{earlier.uvs + index + 1}")
  } else if layout.has_normal {
    line.push('/')
  }

  if layout.has_normal { line.add("/{earlier.normals + index + 1}") }
}

fn position_text(position: Xyz, digits: Digits) -> Text {
  point = position.point()
  match digits {
    :short => xyz_text(position)
    :long => "{point.x} {point.y} {point.z}"
  }
}

// Each number has the fewest digits that read back as the same 32-bit float.
fn xyz_text(xyz: Xyz) -> Text { "{xyz.x.value()} {xyz.y.value()} {xyz.z.value()}" }
