// The bytes of a packed file, as FORMAT.md gives them. The encoder and the decoder are proved
// against this, so it shares no constant or helper with them: one slip mustn't change both sides.
import crc
import ./mesh { Group, Mesh, Surface }
import ./parts { IndexWidth, Indices, Part }
import ./vertex { Layout, Uv, Vertex, Xyz }

pub spec fn file_bytes(mesh: Mesh) -> List<u8> {
  body_bytes(mesh) + u32_bytes(crc.crc32_of(0, body_bytes(mesh)))
}

// All that comes before the checksum.
pub spec fn body_bytes(mesh: Mesh) -> List<u8> {
  file_header(mesh.width, u64(mesh.groups.size)) + groups_bytes(mesh.groups, mesh.width)
}

pub spec fn file_header(width: IndexWidth, group_count: u64) -> List<u8> {
  bits: u8 = match width {
    :byte => 8
    :short => 16
    :long => 32
  }

  ['I', 'M', 'P', 'K', 1, 0, bits, 0] + u64_bytes(group_count)
}

pub spec fn groups_bytes(groups: [Group], width: IndexWidth) -> List<u8> {
  groups.flat_map(group => group_bytes(group, width))
}

pub spec fn group_bytes(group: Group, width: IndexWidth) -> List<u8> {
  padded(group_header(group.surface, u64(group.parts.size))) + parts_bytes(group.parts, width)
}

pub spec fn group_header(surface: Surface, part_count: u64) -> List<u8> {
  u64_bytes(part_count)
    + u64_bytes(u64(surface.material.size))
    + u32_bytes(attributes(surface.layout))
    + surface.material
}

pub spec fn attributes(layout: Layout) -> u32 {
  match (layout.has_normal, layout.has_uv) {
    (false, false) => 0
    (true, false) => 1
    (false, true) => 2
    (true, true) => 3
  }
}

pub spec fn parts_bytes(parts: [Part], width: IndexWidth) -> List<u8> {
  parts.flat_map(part => part_bytes(part, width))
}

pub spec fn part_bytes(part: Part, width: IndexWidth) -> List<u8> {
  u64_bytes(u64(part.vertices.size))
    + u64_bytes(u64(part.indices.size))
    + padded(vertex_buffer(part.vertices))
    + padded(index_buffer(part.indices, width))
}

pub spec fn vertex_buffer(vertices: [Vertex]) -> List<u8> { vertices.flat_map(vertex_bytes) }

pub spec fn vertex_bytes(each: Vertex) -> List<u8> {
  xyz_bytes(each.position)
    + (if each.normal is some(normal) { xyz_bytes(normal) } else { [] })
    + (if each.uv is some(uv) { uv_bytes(uv) } else { [] })
}

pub spec fn xyz_bytes(xyz: Xyz) -> List<u8> {
  u32_bytes(xyz.x.bits) + u32_bytes(xyz.y.bits) + u32_bytes(xyz.z.bits)
}

pub spec fn uv_bytes(uv: Uv) -> List<u8> { u32_bytes(uv.u.bits) + u32_bytes(uv.v.bits) }

pub spec fn index_buffer(indices: [Indices], width: IndexWidth) -> List<u8> {
  indices.flat_map(each => triangle_bytes(each, width))
}

pub spec fn triangle_bytes(each: Indices, width: IndexWidth) -> List<u8> {
  index_bytes(each.a, width) + index_bytes(each.b, width) + index_bytes(each.c, width)
}

pub spec fn index_bytes(index: u32, width: IndexWidth) -> List<u8> {
  match width {
    :byte => [u8.wrap(index)]
    :short => [u8.wrap(index), u8.wrap(index >> 8)]
    :long => u32_bytes(index)
  }
}

// A section is followed by zeros up to the next multiple of 16.
pub spec fn padded(section: [u8]) -> List<u8> {
  claim result.size % 16 == 0

  section + padding(section.size)
}

pub spec fn padding(size: Int) -> List<u8> { repeated_byte(0, (16 - size % 16) % 16) }

pub spec fn u32_bytes(n: u32) -> List<u8> {
  [u8.wrap(n), u8.wrap(n >> 8), u8.wrap(n >> 16), u8.wrap(n >> 24)]
}

pub spec fn u64_bytes(n: u64) -> List<u8> { u32_bytes(u32.wrap(n)) + u32_bytes(u32.wrap(n >> 32)) }
