// Reads a packed file, and checks it against every rule in FORMAT.md.
must not panic

import crc
import ./encoder
import ./file_format { alignment }
import ./format_spec {
  file_bytes, group_bytes, group_header, groups_bytes, index_buffer, index_bytes, padded, padding,
  part_bytes, parts_bytes, triangle_bytes, u32_bytes, u64_bytes, vertex_buffer, vertex_bytes,
  xyz_bytes,
}
import ./mesh { Group, MaterialName, Mesh, Surface, are_in_order, fits }
import ./parts { IndexWidth, Indices, Part }
import ./vertex { Coordinate, Layout, Uv, Vertex, Xyz }

pub table Fault     | message: LogLine {
  not_a_mesh        | "this isn't a packed mesh"
  unknown_version   | "this version of the format isn't supported"
  bad_checksum      | "the checksum doesn't match, so the file is damaged or cut short"
  truncated         | "this section runs past the end of the file"
  trailing_bytes    | "there's more data after the last part"
  bad_padding       | "this padding isn't zero"
  bad_width         | "the index width isn't 8, 16 or 32"
  zero_count        | "this count can't be zero"
  bad_attributes    | "the group has unknown attributes"
  bad_name          | "the material's name has a control character, or a space at one end"
  out_of_order      | "this group is repeated or out of order"
  too_many_vertices | "the part has too many vertices for the index width"
  bad_coordinate    | "this coordinate is infinite, NaN or negative zero"
  bad_index         | "an index in this buffer reaches beyond its part's vertices"
}

pub data Error { offset: Int, fault: Fault }

pub fn decode(file: [u8]) -> Mesh fails Error {
  // A file is only accepted if it's the file of the mesh that's returned, byte for byte.
  claim if succeeds { file == file_bytes(result) }

  // Nothing is accepted unless it ends with the checksum of all that comes before.
  claim if succeeds {
    file.le32(file.size - 4) == crc.crc32(0, file[..file.size - 4])
  }

  // Every mesh's file is accepted, and gives that mesh.
  claim every written: Mesh {
    if file == file_bytes(written) { succeeds and result == written }
  }

  if not file.starts_with(file_format.magic) { fail Error { offset: 0, fault: :not_a_mesh } }
  var input = Input { bytes: file[..file.size - 4], at: 0 }
  header = input.next(8)
  if header.load_le16(4) != file_format.version {
    fail Error { offset: 4, fault: :unknown_version }
  }

  if file.le32(input.bytes.size) != crc.crc32(0, input.bytes) {
    fail Error { offset: input.bytes.size, fault: :bad_checksum }
  }

  width = IndexWidth.with_bits(header.load_le16(6)) else fail Error { offset: 6, fault: :bad_width }
  groups = input.groups(input.count(), width)
  if input.at < input.bytes.size { fail Error { offset: input.at, fault: :trailing_bytes } }
  Mesh.new(width, groups)
}

// What's written reads back as the same mesh. So two meshes never have the same file.
pub proof fn reads_back(written: Mesh) { claim decode(encoder.encode(written)) == written }

type Input { bytes: [u8], at: Size } where at <= bytes.size

// What hasn't been read yet.
spec fn Input.rest(self) -> [u8] { @bytes[@at..] }

spec fn Input.is_aligned(self) -> Bool { @at % 16 == 0 }

// Whether these bytes come next.
spec fn Input.is_at(self, piece: [u8]) -> Bool { appears_at(@bytes, piece, @at) }

// Whether just these bytes were read since `earlier`.
spec fn Input.has_read(self, piece: [u8], earlier: Input) -> Bool {
  @at == earlier.at + piece.size and earlier.rest() == piece + @rest()
}

// If a list's bytes are at some place, then each item's come after those of the items before it.
proof fn item_follows<T: Exact>(input: Input, items: [T], done: Int, encoding: fn(T) -> List<u8>) {
  require 0 <= done < items.size, input.is_at(items.flat_map(encoding))
  claim appears_at(
    input.bytes,
    encoding(items[done]),
    input.at + items[..done].flat_map(encoding).size,
  )

  flat_map_join(items[..done + 1], items[done + 1..], encoding)
}

// Each reader makes two promises. What it returns is valid, and it has read just that value's
// bytes. And if a valid value's bytes come next, it succeeds and returns that value.

spec fn are_groups(groups: [Group], count: Int, width: IndexWidth) -> Bool {
  groups.size == count and are_in_order(groups) and every group in groups { is_group(group, width) }
}

fn Input.groups(edit self, count: u64, width: IndexWidth) -> List<Group> {
  proved require @is_aligned()
  claim if succeeds {
    are_groups(result, count, width) and @has_read(groups_bytes(result, width), old self)
  }

  claim every written: List<Group> {
    if are_groups(written, count, width) and (old self).is_at(groups_bytes(written, width)) {
      succeeds and result == written
    }
  }

  var groups = List<Group>()
  for done in 0..count {
    invariant @has_read(groups_bytes(groups, width), old self)
    invariant every written: List<Group> {
      if are_groups(written, count, width) and (old self).is_at(groups_bytes(written, width)) {
        groups == written[..done]
      }
    }

    prove every written: List<Group> {
      if are_groups(written, count, width) and (old self).is_at(groups_bytes(written, width)) {
        @is_at(group_bytes(written[done], width))
      }
    } by {
      item_follows(old self, written, done, group => group_bytes(group, width))
    }

    offset = @at
    group = @group(width)
    if groups.last() is some(previous) and previous.surface >= group.surface {
      fail Error { offset, fault: :out_of_order }
    }

    groups.push(group)
  }

  groups
}

spec fn is_group(group: Group, width: IndexWidth) -> Bool {
  group.is_filled() and every part in group.parts { fits(part, group.surface.layout, width) }
}

fn Input.group(edit self, width: IndexWidth) -> Group {
  proved require @is_aligned()
  claim if succeeds { is_group(result, width) }

  claim if succeeds {
    @is_aligned() and @has_read(group_bytes(result, width), old self)
  }

  claim every written: Group {
    if is_group(written, width) and (old self).is_at(group_bytes(written, width)) {
      succeeds and result == written
    }
  }

  (surface, part_count) = @group_header()
  Group { surface, parts: @parts(part_count, surface.layout, width) }
}

// Returns the group's surface, and how many parts it has.
fn Input.group_header(edit self) -> (Surface, u64) {
  proved require @is_aligned()
  claim if succeeds {
    result.1 > 0 and @has_read(padded(group_header(result.0, result.1)), old self)
  }

  claim every written: (Surface, u64) {
    if written.1 > 0 and (old self).is_at(padded(group_header(written.0, written.1))) {
      succeeds and result == written
    }
  }

  offset = @at
  part_count = @count()
  name_size = @le64()
  layout = file_format.layout_from_flags(@le32()) else fail Error { offset, fault: :bad_attributes }
  material = MaterialName.of(@next(name_size)) else fail Error { offset, fault: :bad_name }
  @skip_padding()
  (Surface { material, layout }, part_count)
}

spec fn are_parts(parts: [Part], count: Int, layout: Layout, width: IndexWidth) -> Bool {
  parts.size == count and every part in parts { is_part(part, layout, width) }
}

fn Input.parts(edit self, count: u64, layout: Layout, width: IndexWidth) -> List<Part> {
  proved require @is_aligned()
  claim if succeeds {
    are_parts(result, count, layout, width)
      and @is_aligned()
      and @has_read(parts_bytes(result, width), old self)
  }

  claim every written: List<Part> {
    if are_parts(written, count, layout, width) and (old self).is_at(parts_bytes(written, width)) {
      succeeds and result == written
    }
  }

  var parts = List<Part>()
  for done in 0..count {
    invariant @has_read(parts_bytes(parts, width), old self)
    invariant every written: List<Part> {
      if are_parts(written, count, layout, width)
          and (old self).is_at(parts_bytes(written, width)) {
        parts == written[..done]
      }
    }

    prove every written: List<Part> {
      if are_parts(written, count, layout, width)
          and (old self).is_at(parts_bytes(written, width)) {
        @is_at(part_bytes(written[done], width))
      }
    } by {
      item_follows(old self, written, done, part => part_bytes(part, width))
    }

    parts.push(@part(layout, width))
  }

  parts
}

spec fn is_part(part: Part, layout: Layout, width: IndexWidth) -> Bool {
  fits(part, layout, width) and not part.indices.is_empty()
}

fn Input.part(edit self, layout: Layout, width: IndexWidth) -> Part {
  proved require @is_aligned()
  claim if succeeds { is_part(result, layout, width) }

  claim if succeeds {
    @is_aligned() and @has_read(part_bytes(result, width), old self)
  }

  claim every written: Part {
    if is_part(written, layout, width) and (old self).is_at(part_bytes(written, width)) {
      succeeds and result == written
    }
  }

  offset = @at
  vertex_count = @count()
  triangle_count = @count()
  if vertex_count > u64(width.max_vertices) { fail Error { offset, fault: :too_many_vertices } }

  vertices = @vertex_buffer(vertex_count, layout)
  buffer_offset = @at
  indices = @index_buffer(triangle_count, width)
  Part.checked(vertices, indices) else fail Error { offset: buffer_offset, fault: :bad_index }
}

spec fn are_vertices(vertices: [Vertex], count: Int, layout: Layout) -> Bool {
  vertices.size == count and every each in vertices { each.layout() == layout }
}

fn Input.vertex_buffer(edit self, count: u64, layout: Layout) -> List<Vertex> {
  proved require @is_aligned()
  claim if succeeds {
    are_vertices(result, count, layout) and @has_read(padded(vertex_buffer(result)), old self)
  }

  claim every written: List<Vertex> {
    if are_vertices(written, count, layout) and (old self).is_at(padded(vertex_buffer(written))) {
      succeeds and result == written
    }
  }

  // A count is never trusted to size a list. Reading stops at the end of the file.
  var vertices = List<Vertex>()
  for done in 0..count {
    invariant @has_read(vertex_buffer(vertices), old self)
    invariant every written: List<Vertex> {
      if are_vertices(written, count, layout) and (old self).is_at(vertex_buffer(written)) {
        vertices == written[..done]
      }
    }

    prove every written: List<Vertex> {
      if are_vertices(written, count, layout) and (old self).is_at(vertex_buffer(written)) {
        @is_at(vertex_bytes(written[done]))
      }
    } by {
      item_follows(old self, written, done, vertex_bytes)
    }

    vertices.push(@vertex(layout))
  }

  @skip_padding()
  vertices
}

fn Input.vertex(edit self, layout: Layout) -> Vertex {
  claim if succeeds {
    result.layout() == layout and @has_read(vertex_bytes(result), old self)
  }

  claim every written: Vertex {
    if written.layout() == layout and (old self).is_at(vertex_bytes(written)) {
      succeeds and result == written
    }
  }

  Vertex {
    position: @xyz(),
    normal: if layout.has_normal { @xyz() } else { none },
    uv: if layout.has_uv { Uv { u: @coordinate(), v: @coordinate() } } else { none },
  }
}

fn Input.xyz(edit self) -> Xyz {
  claim if succeeds { @has_read(xyz_bytes(result), old self) }
  claim every written: Xyz {
    if (old self).is_at(xyz_bytes(written)) { succeeds and result == written }
  }

  Xyz { x: @coordinate(), y: @coordinate(), z: @coordinate() }
}

fn Input.coordinate(edit self) -> Coordinate {
  claim if succeeds { @has_read(u32_bytes(result.bits), old self) }
  claim every written: Coordinate {
    if (old self).is_at(u32_bytes(written.bits)) { succeeds and result == written }
  }

  offset = @at
  bits = @le32()
  if not vertex.is_coordinate(bits) { fail Error { offset, fault: :bad_coordinate } }
  Coordinate { bits }
}

spec fn are_triangles(indices: [Indices], count: Int, width: IndexWidth) -> Bool {
  indices.size == count and every each in indices { is_triangle(each, width) }
}

fn Input.index_buffer(edit self, count: u64, width: IndexWidth) -> List<Indices> {
  proved require @is_aligned()
  claim if succeeds {
    are_triangles(result, count, width) and @has_read(padded(index_buffer(result, width)), old self)
  }

  claim every written: List<Indices> {
    if are_triangles(written, count, width)
        and (old self).is_at(padded(index_buffer(written, width))) {
      succeeds and result == written
    }
  }

  var indices = List<Indices>()
  for done in 0..count {
    invariant @has_read(index_buffer(indices, width), old self)
    invariant every written: List<Indices> {
      if are_triangles(written, count, width) and (old self).is_at(index_buffer(written, width)) {
        indices == written[..done]
      }
    }

    prove every written: List<Indices> {
      if are_triangles(written, count, width) and (old self).is_at(index_buffer(written, width)) {
        @is_at(triangle_bytes(written[done], width))
      }
    } by {
      // The reason is the same as for the other lists.
      item_follows(old self, written, done, each => triangle_bytes(each, width))
    }

    indices.push(@triangle(width))
  }

  @skip_padding()
  indices
}

spec fn is_triangle(each: Indices, width: IndexWidth) -> Bool {
  max(each.a, max(each.b, each.c)) <= width.max_vertices
}

fn Input.triangle(edit self, width: IndexWidth) -> Indices {
  claim if succeeds {
    is_triangle(result, width) and @has_read(triangle_bytes(result, width), old self)
  }

  claim every written: Indices {
    if is_triangle(written, width) and (old self).is_at(triangle_bytes(written, width)) {
      succeeds and result == written
    }
  }

  Indices { a: @index(width), b: @index(width), c: @index(width) }
}

fn Input.index(edit self, width: IndexWidth) -> u32 {
  claim if succeeds {
    result <= width.max_vertices and @has_read(index_bytes(result, width), old self)
  }

  claim every written: u32 {
    if written <= width.max_vertices and (old self).is_at(index_bytes(written, width)) {
      succeeds and result == written
    }
  }

  match width {
    :byte => @next(1)[0]
    :short => @next(2).load_le16(0)
    :long => @le32()
  }
}

fn Input.count(edit self) -> u64 {
  claim if succeeds { result > 0 and @has_read(u64_bytes(result), old self) }
  claim every written: u64 {
    if written > 0 and (old self).is_at(u64_bytes(written)) { succeeds and result == written }
  }

  offset = @at
  count = @le64()
  if count == 0 { fail Error { offset, fault: :zero_count } }
  count
}

fn Input.le32(edit self) -> u32 {
  claim if succeeds { @has_read(u32_bytes(result), old self) }
  claim every written: u32 {
    if (old self).is_at(u32_bytes(written)) { succeeds and result == written }
  }

  @next(4).load_le32(0)
}

fn Input.le64(edit self) -> u64 {
  claim if succeeds { @has_read(u64_bytes(result), old self) }
  claim every written: u64 {
    if (old self).is_at(u64_bytes(written)) { succeeds and result == written }
  }

  @next(8).load_le64(0)
}

fn Input.skip_padding(edit self) {
  claim if succeeds { @has_read(padding(old @at), old self) }
  claim if (old self).is_at(padding(old @at)) { succeeds }

  offset = @at
  zeros = @next(u64(offset.round_up(alignment) - offset))
  if zeros.any(byte => byte != 0) { fail Error { offset, fault: :bad_padding } }
}

inline fn Input.next(edit self, size: u64) -> [u8] {
  claim if succeeds { result.size == size and @has_read(result, old self) }
  claim fails == (size > (old self).rest().size)

  start = @at
  if size > u64(@bytes.size - start) { fail Error { offset: start, fault: :truncated } }
  @at += Int(size)
  @bytes[start..@at]
}
