// Reads a packed file, and checks it against every rule in FORMAT.md.
must not panic

import crc
import ./file_format { alignment }
import ./format_spec {
  body_bytes, file_bytes, file_header, group_bytes, group_header, groups_bytes, index_buffer,
  index_bytes, padded, padding, part_bytes, parts_bytes, triangle_bytes, u32_bytes, u64_bytes,
  uv_bytes, vertex_buffer, vertex_bytes, xyz_bytes,
}
import ./mesh { Group, MaterialName, Mesh, Surface, all_fit, are_in_order, fits }
import ./parts { IndexWidth, Indices, Part }
import ./vertex { Coordinate, Layout, Uv, Vertex, Xyz }

pub table Fault     | message: LogLine {
  not_a_mesh        | "this isn't a packed mesh"
  unknown_version   | "this version of the format isn't supported"
  bad_checksum      | "the checksum doesn't match, so the file is damaged or cut short"
  truncated         | "this section runs past the end of the file"
  trailing_bytes    | "there's more data after the last part"
  bad_padding       | "this padding isn't zero"
  bad_width         | "the index width isn't 8, 16 or 32"
  zero_count        | "this count can't be zero"
  bad_attributes    | "the group has unknown attributes"
  bad_name          | "the material's name has a control character, or a space at one end"
  out_of_order      | "this group is repeated or out of order"
  too_many_vertices | "the part has too many vertices for the index width"
  bad_coordinate    | "this coordinate is infinite, NaN or negative zero"
  bad_index         | "an index in this buffer reaches beyond its part's vertices"
}

pub data Error { offset: Int, fault: Fault }

pub fn decode(file: [u8]) -> Mesh fails Error {
  // A file is only accepted if it's the file of the mesh that's returned, byte for byte.
  claim if succeeds { file == file_bytes(result) }

  // Nothing is accepted unless it ends with the checksum of all that comes before.
  claim if succeeds {
    file.le32(file.size - 4) == crc.crc32(0, file[..file.size - 4])
  }

  if not file.starts_with(file_format.magic) { fail Error { offset: 0, fault: :not_a_mesh } }
  var input = Input { bytes: file[..file.size - 4], at: 0 }
  header = input.next(8)
  if header.load_le16(4) != file_format.version {
    fail Error { offset: 4, fault: :unknown_version }
  }

  if file.le32(input.bytes.size) != crc.crc32(0, input.bytes) {
    fail Error { offset: input.bytes.size, fault: :bad_checksum }
  }

  width = IndexWidth.with_bits(header.load_le16(6)) else fail Error { offset: 6, fault: :bad_width }
  groups = input.groups(input.count(), width)
  if input.at < input.bytes.size { fail Error { offset: input.at, fault: :trailing_bytes } }
  Mesh.new(width, groups)
}

type Input { bytes: [u8], at: Size } where at <= bytes.size

// What hasn't been read yet.
spec fn Input.rest(self) -> [u8] { @bytes[@at..] }

spec fn Input.is_aligned(self) -> Bool { @at % 16 == 0 }

// Whether just these bytes were read since `earlier`.
spec fn Input.has_read(self, piece: [u8], earlier: Input) -> Bool {
  @at == earlier.at + piece.size and earlier.rest() == piece + @rest()
}

fn Input.groups(edit self, count: u64, width: IndexWidth) -> List<Group> {
  proved require @is_aligned()
  claim if succeeds {
    result.size == count
      and all_fit(result, width)
      and are_in_order(result)
      and every group in result { group.is_filled() }
  }

  claim if succeeds { @has_read(groups_bytes(result, width), old self) }

  var groups = List<Group>()
  for done in 0..count {
    invariant groups.size == done
      and @is_aligned()
      and @has_read(groups_bytes(groups, width), old self)

    offset = @at
    group = @group(width)
    if groups.last() is some(previous) and previous.surface >= group.surface {
      fail Error { offset, fault: :out_of_order }
    }

    groups.push(group)
  }

  groups
}

fn Input.group(edit self, width: IndexWidth) -> Group {
  proved require @is_aligned()
  claim if succeeds {
    result.is_filled() and every part in result.parts { fits(part, result.surface.layout, width) }
  }

  claim if succeeds {
    @is_aligned() and @has_read(group_bytes(result, width), old self)
  }

  (surface, part_count) = @group_header()
  Group { surface, parts: @parts(part_count, surface.layout, width) }
}

// Returns the group's surface, and how many parts it has.
fn Input.group_header(edit self) -> (Surface, u64) {
  proved require @is_aligned()
  claim if succeeds {
    result.1 > 0 and @has_read(padded(group_header(result.0, result.1)), old self)
  }

  offset = @at
  part_count = @count()
  name_size = @le64()
  layout = file_format.layout_from_flags(@le32()) else fail Error { offset, fault: :bad_attributes }
  material = MaterialName.of(@next(name_size)) else fail Error { offset, fault: :bad_name }
  @skip_padding()
  (Surface { material, layout }, part_count)
}

fn Input.parts(edit self, count: u64, layout: Layout, width: IndexWidth) -> List<Part> {
  proved require @is_aligned()
  claim if succeeds {
    result.size == count
      and every part in result { fits(part, layout, width) and not part.indices.is_empty() }
  }

  claim if succeeds {
    @is_aligned() and @has_read(parts_bytes(result, width), old self)
  }

  var parts = List<Part>()
  for done in 0..count {
    invariant parts.size == done
      and @is_aligned()
      and @has_read(parts_bytes(parts, width), old self)

    parts.push(@part(layout, width))
  }

  parts
}

fn Input.part(edit self, layout: Layout, width: IndexWidth) -> Part {
  proved require @is_aligned()
  claim if succeeds {
    fits(result, layout, width) and not result.indices.is_empty()
  }

  claim if succeeds {
    @is_aligned() and @has_read(part_bytes(result, width), old self)
  }

  offset = @at
  vertex_count = @count()
  triangle_count = @count()
  if vertex_count > u64(width.max_vertices) { fail Error { offset, fault: :too_many_vertices } }

  vertices = @vertex_buffer(vertex_count, layout)
  buffer_offset = @at
  indices = @index_buffer(triangle_count, width)
  Part.checked(vertices, indices) else fail Error { offset: buffer_offset, fault: :bad_index }
}

fn Input.vertex_buffer(edit self, count: u64, layout: Layout) -> List<Vertex> {
  proved require @is_aligned()
  claim if succeeds {
    result.size == count and every each in result { each.layout() == layout }
  }

  claim if succeeds { @has_read(padded(vertex_buffer(result)), old self) }

  // A count is never trusted to size a list. Reading stops at the end of the file.
  var vertices = List<Vertex>()
  for done in 0..count {
    invariant vertices.size == done and @has_read(vertex_buffer(vertices), old self)

    vertices.push(@vertex(layout))
  }

  @skip_padding()
  vertices
}

fn Input.vertex(edit self, layout: Layout) -> Vertex {
  claim if succeeds {
    result.layout() == layout and @has_read(vertex_bytes(result), old self)
  }

  Vertex {
    position: @xyz(),
    normal: if layout.has_normal { @xyz() } else { none },
    uv: if layout.has_uv { Uv { u: @coordinate(), v: @coordinate() } } else { none },
  }
}

fn Input.xyz(edit self) -> Xyz {
  claim if succeeds { @has_read(xyz_bytes(result), old self) }

  Xyz { x: @coordinate(), y: @coordinate(), z: @coordinate() }
}

fn Input.coordinate(edit self) -> Coordinate {
  claim if succeeds { @has_read(u32_bytes(result.bits), old self) }

  offset = @at
  bits = @le32()
  if not vertex.is_coordinate(bits) { fail Error { offset, fault: :bad_coordinate } }
  Coordinate { bits }
}

fn Input.index_buffer(edit self, count: u64, width: IndexWidth) -> List<Indices> {
  proved require @is_aligned()
  claim if succeeds {
    result.size == count and @has_read(padded(index_buffer(result, width)), old self)
  }

  var indices = List<Indices>()
  for done in 0..count {
    invariant indices.size == done and @has_read(index_buffer(indices, width), old self)

    indices.push(@triangle(width))
  }

  @skip_padding()
  indices
}

fn Input.triangle(edit self, width: IndexWidth) -> Indices {
  claim if succeeds { @has_read(triangle_bytes(result, width), old self) }

  Indices { a: @index(width), b: @index(width), c: @index(width) }
}

fn Input.index(edit self, width: IndexWidth) -> u32 {
  claim if succeeds { @has_read(index_bytes(result, width), old self) }

  match width {
    :byte => @next(1)[0]
    :short => @next(2).load_le16(0)
    :long => @le32()
  }
}

fn Input.count(edit self) -> u64 {
  claim if succeeds { result > 0 and @has_read(u64_bytes(result), old self) }

  offset = @at
  count = @le64()
  if count == 0 { fail Error { offset, fault: :zero_count } }
  count
}

fn Input.le32(edit self) -> u32 {
  claim if succeeds { @has_read(u32_bytes(result), old self) }

  @next(4).load_le32(0)
}

fn Input.le64(edit self) -> u64 {
  claim if succeeds { @has_read(u64_bytes(result), old self) }

  @next(8).load_le64(0)
}

fn Input.skip_padding(edit self) {
  claim if succeeds { @has_read(padding(old @at), old self) }

  offset = @at
  zeros = @next(u64(offset.round_up(alignment) - offset))
  if zeros.any(byte => byte != 0) { fail Error { offset, fault: :bad_padding } }
}

inline fn Input.next(edit self, size: u64) -> [u8] {
  claim if succeeds { result.size == size and @has_read(result, old self) }

  start = @at
  if size > u64(@bytes.size - start) { fail Error { offset: start, fault: :truncated } }
  @at += Int(size)
  @bytes[start..@at]
}
