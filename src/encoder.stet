// Writes a mesh in the format that FORMAT.md describes.

// Among other things, this proves that every index fits in its width.
must not panic

import crc
import ./file_format { alignment }
import ./format_spec {
  file_bytes, file_header, group_bytes, group_header, groups_bytes, index_buffer, index_bytes,
  padded, padding, part_bytes, parts_bytes, u64_bytes, vertex_buffer, vertex_bytes, xyz_bytes,
}
import ./mesh { Group, Mesh, fits }
import ./parts { IndexWidth, Part }
import ./vertex { Vertex, Xyz }

pub fn encode(mesh: Mesh) -> List<u8> {
  claim result == file_bytes(mesh)

  var out = List<u8>()
  out.extend(file_format.magic)
  out.put_le16(file_format.version)
  out.put_le16(u16(mesh.width.bits))
  put_count(edit out, mesh.groups.size)
  spec header = file_header(mesh.width, u64(mesh.groups.size))
  for done, group in mesh.groups {
    invariant is_aligned(out) and out == header + groups_bytes(mesh.groups[..done], mesh.width)

    put_group(edit out, group, mesh.width)
  }

  out.put_le32(crc.crc32(0, out))
  out
}

fn put_group(edit out: List<u8>, group: Group, width: IndexWidth) {
  proved require is_aligned(out),
    every part in group.parts { fits(part, group.surface.layout, width) }
  claim is_aligned(out)
  claim out == old out + group_bytes(group, width)

  put_count(edit out, group.parts.size)
  put_count(edit out, group.surface.material.size)
  out.put_le32(file_format.attribute_flags(group.surface.layout))
  out.extend(group.surface.material)
  pad(edit out)
  spec header = padded(group_header(group.surface, u64(group.parts.size)))
  for done, part in group.parts {
    invariant is_aligned(out) and out == old out + header + parts_bytes(group.parts[..done], width)

    put_part(edit out, part, width)
  }
}

fn put_part(edit out: List<u8>, part: Part, width: IndexWidth) {
  proved require is_aligned(out), part.vertices.size <= width.max_vertices
  claim is_aligned(out)
  claim out == old out + part_bytes(part, width)

  put_count(edit out, part.vertices.size)
  put_count(edit out, part.indices.size)
  put_vertex_buffer(edit out, part)
  put_index_buffer(edit out, part, width)
}

fn put_vertex_buffer(edit out: List<u8>, part: Part) {
  proved require is_aligned(out)  // The buffer starts at an aligned offset.
  claim is_aligned(out)
  claim out == old out + padded(vertex_buffer(part.vertices))

  for done, each in part.vertices {
    invariant out == old out + vertex_buffer(part.vertices[..done])

    put_vertex(edit out, each)
  }

  pad(edit out)
}

fn put_vertex(edit out: List<u8>, each: Vertex) {
  claim out == old out + vertex_bytes(each)

  put_xyz(edit out, each.position)
  if each.normal is some(normal) { put_xyz(edit out, normal) }
  if each.uv is some(uv) {
    out.put_le32(uv.u.bits)
    out.put_le32(uv.v.bits)
  }
}

fn put_xyz(edit out: List<u8>, xyz: Xyz) {
  claim out == old out + xyz_bytes(xyz)

  for each in [xyz.x, xyz.y, xyz.z] { out.put_le32(each.bits) }
}

fn put_index_buffer(edit out: List<u8>, part: Part, width: IndexWidth) {
  proved require is_aligned(out)  // The buffer starts at an aligned offset.
  proved require part.vertices.size <= width.max_vertices
  claim is_aligned(out)
  claim out == old out + padded(index_buffer(part.indices, width))

  for done, each in part.indices {
    invariant out == old out + index_buffer(part.indices[..done], width)

    put_index(edit out, each.a, width)
    put_index(edit out, each.b, width)
    put_index(edit out, each.c, width)
  }

  pad(edit out)
}

fn put_index(edit out: List<u8>, index: u32, width: IndexWidth) {
  proved require index < width.max_vertices
  claim out == old out + index_bytes(index, width)

  match width {
    :byte => out.push(u8(index))
    :short => out.put_le16(u16(index))
    :long => out.put_le32(index)
  }
}

fn put_count(edit out: List<u8>, count: Size) {
  claim out == old out + u64_bytes(u64(count))

  out.put_le64(u64(count))
}

spec fn is_aligned(out: [u8]) -> Bool { out.size % 16 == 0 }

fn pad(edit out: List<u8>) {
  claim is_aligned(out)
  claim out == old out + padding(old out.size)

  out.grow_to(out.size.round_up(alignment), 0)
}
