// Describes a mesh as text.
import vectors { vec3 }
import ./bounds { Bounds }
import ./geometry { Extent }
import ./mesh { Mesh }
import ./parts { Part }
import ./rounding
import ./vertex { Coordinate, Layout, Position, Triangle, Xyz }

pub fn summary(mesh: Mesh) -> Text {
  parts = mesh.groups.sum(group => group.parts.size)
  vertices = mesh.groups.sum(group => group.parts.sum(part => part.vertices.size))
  triangles = mesh.groups.sum(group => group.parts.sum(part => part.indices.size))
  counts = [
    parts.with_noun("part", "parts"),
    vertices.with_noun("vertex", "vertices"),
    triangles.with_noun("triangle", "triangles"),
  ]

  "{counts.join(", ")}, {mesh.width.bits}-bit indices"
}

pub fn bounds_text(box: Bounds) -> Text { "min {xyz_text(box.low)}\nmax {xyz_text(box.high)}" }

// Passes `add` the mesh as an OBJ model, a line at a time. If the packer made the mesh, packing
// that with the same index width gives it again.
pub fn write_obj<E>(mesh: Mesh, add: fn([u8]) fails E) {
  add("# {summary(mesh)}\n")
  digits: Digits = if short_digits_spoil(mesh) { :long } else { :short }
  var written = Written {}, number = 0
  for group in mesh.groups {
    // Groups that have no material come first, so they never have to undo a `usemtl`.
    if not group.surface.material.is_empty() {
      add(concat(["\nusemtl ", group.surface.material, "\n"]))
    }

    for part in group.parts {
      number += 1
      add("\no part_{number}\n")
      write_part(part, group.surface.layout, digits, edit written, add)
    }
  }
}

// The fewest digits that read back as the same 32-bit float, or as the same 64-bit one.
type Digits = short | long

// Whether `pack` would find a spoiled triangle if the positions were written with short digits.
fn short_digits_spoil(mesh: Mesh) -> Bool {
  var widest = 0.0
  for group in mesh.groups {
    for part in group.parts { widest = max(widest, widest_turned(part)) }
  }

  widest > 0.0 and rounding.is_visible(widest, model_size: drawn_size(mesh))
}

// The width of the widest triangle that short digits would turn, or 0 if it's too thin to matter.
fn widest_turned(part: Part) -> F64 {
  // Writing the numbers out and reading them back is slow, and few parts need it.
  is_at_risk = part.indices.any(each => {
    (a, b, c) = (part.vertices[each.a], part.vertices[each.b], part.vertices[each.c])
    rounding.could_be_spoiled(Triangle { a, b, c }.facet())
  })

  if not is_at_risk { return 0.0 }

  positions = part.vertices.map(each => with_short_digits(each.position))
  var widest = 0.0
  for each in part.indices {
    (a, b, c) = (positions[each.a], positions[each.b], positions[each.c])
    widest = max(widest, rounding.turned_width(a, b, c))
  }

  widest
}

// Unlike the mesh's bounds, this leaves out any vertex that no triangle uses, as `pack` would.
fn drawn_size(mesh: Mesh) -> F64 {
  var extent = Extent.empty()
  for group in mesh.groups {
    for part in group.parts {
      for each in part.indices {
        for index in [each.a, each.b, each.c] { extent.add(part.vertices[index].position.point()) }
      }
    }
  }

  extent.size()
}

fn with_short_digits(stored: Xyz) -> Position {
  Position { written: vec3(read_back(stored.x), read_back(stored.y), read_back(stored.z)), stored }
}

fn read_back(number: Coordinate) -> F64 {
  "{number.value()}".to_float() else panic("a finite float's text is a number")
}

// OBJ numbers each kind of attribute through the whole model, so this counts those of earlier
// parts.
type Written { positions: Int = 0, uvs: Int = 0, normals: Int = 0 }

fn write_part<E>(
  part: Part,
  layout: Layout,
  digits: Digits,
  edit written: Written,
  add: fn([u8]) fails E,
) {
  for each in part.vertices {
    add("v {position_text(each.position, digits)}\n")
    if each.uv is some(uv) { add("vt {uv.u.value()} {uv.v.value()}\n") }
    if each.normal is some(normal) { add("vn {xyz_text(normal)}\n") }
  }

  for each in part.indices {
    var line = "f"
    for index in [each.a, each.b, each.c] { add_corner(edit line, index, layout, written) }
    line.push('\n')
    add(line)
  }

  written.positions += part.vertices.size
  if layout.has_uv { written.uvs += part.vertices.size }
  if layout.has_normal { written.normals += part.vertices.size }
}

fn add_corner(edit line: Text, index: Int, layout: Layout, written: Written) {
  line.add(" {written.positions + index + 1}")
  if layout.has_uv {
    line.add("/{written.uvs + index + 1}")
  } else if layout.has_normal {
    line.push('/')
  }

  if layout.has_normal { line.add("/{written.normals + index + 1}") }
}

fn position_text(position: Xyz, digits: Digits) -> Text {
  point = position.point()
  match digits {
    :short => xyz_text(position)
    :long => "{point.x} {point.y} {point.z}"
  }
}

// Each number has the fewest digits that read back as the same 32-bit float.
fn xyz_text(xyz: Xyz) -> Text { "{xyz.x.value()} {xyz.y.value()} {xyz.z.value()}" }
