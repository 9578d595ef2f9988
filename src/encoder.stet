// Writes a mesh in the format that FORMAT.md describes.

// Among other things, this proves that every index fits in its width.
must not panic

import crc
import ./file_format { alignment }
import ./mesh { Group, Mesh, fits }
import ./parts { IndexWidth, Part }
import ./vertex { Xyz }

pub fn encode(mesh: Mesh) -> List<u8> {
  var out = List<u8>()
  out.extend(file_format.magic)
  out.put_le16(file_format.version)
  out.put_le16(u16(mesh.width.bits))
  out.put_le64(u64(mesh.groups.size))
  for group in mesh.groups { put_group(edit out, group, mesh.width) }
  out.put_le32(crc.crc32(0, out))
  out
}

fn put_group(edit out: List<u8>, group: Group, width: IndexWidth) {
  proved require is_aligned(out),
    every part in group.parts { fits(part, group.surface.layout, width) }
  claim is_aligned(out)

  out.put_le64(u64(group.parts.size))
  out.put_le64(u64(group.surface.material.size))
  out.put_le32(file_format.attribute_flags(group.surface.layout))
  out.extend(group.surface.material)
  pad(edit out)
  for part in group.parts {
    out.put_le64(u64(part.vertices.size))
    out.put_le64(u64(part.indices.size))
    put_vertex_buffer(edit out, part)
    put_index_buffer(edit out, part, width)
  }
}

fn put_vertex_buffer(edit out: List<u8>, part: Part) {
  proved require is_aligned(out)  // The buffer starts at an aligned offset.
  claim is_aligned(out)

  for each in part.vertices {
    put_xyz(edit out, each.position)
    if each.normal is some(normal) { put_xyz(edit out, normal) }
    if each.uv is some(uv) {
      out.put_le32(uv.u.bits)
      out.put_le32(uv.v.bits)
    }
  }

  pad(edit out)
}

fn put_xyz(edit out: List<u8>, xyz: Xyz) {
  for each in [xyz.x, xyz.y, xyz.z] { out.put_le32(each.bits) }
}

fn put_index_buffer(edit out: List<u8>, part: Part, width: IndexWidth) {
  proved require is_aligned(out)  // The buffer starts at an aligned offset.
  proved require part.vertices.size <= width.max_vertices
  claim is_aligned(out)

  for each in part.indices {
    for index in [each.a, each.b, each.c] {
      match width {
        :byte => out.push(u8(index))
        :short => out.put_le16(u16(index))
        :long => out.put_le32(index)
      }
    }
  }

  pad(edit out)
}

spec fn is_aligned(out: [u8]) -> Bool { out.size % 16 == 0 }

fn pad(edit out: List<u8>) {
  claim is_aligned(out)

  out.grow_to(out.size.round_up(alignment), 0)
}
