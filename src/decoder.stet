// Reads a packed file, and checks it against every rule in FORMAT.md.
must not panic

import crc
import ./file_format { alignment }
import ./mesh { Group, MaterialName, Mesh, Surface, all_fit, fits }
import ./parts { IndexWidth, Indices, Part }
import ./vertex { Coordinate, Layout, Uv, Vertex, Xyz }

pub table Fault     | message: LogLine {
  not_a_mesh        | "this isn't a packed mesh"
  unknown_version   | "this version of the format isn't supported"
  bad_checksum      | "the checksum doesn't match, so the file is damaged or cut short"
  truncated         | "this section runs past the end of the file"
  trailing_bytes    | "there's more data after the last part"
  bad_padding       | "this padding isn't zero"
  bad_width         | "the index width isn't 8, 16 or 32"
  zero_count        | "this count can't be zero"
  bad_attributes    | "the group has unknown attributes"
  bad_name          | "the material's name has a control character, or a space at one end"
  out_of_order      | "this group is repeated or out of order"
  too_many_vertices | "the part has too many vertices for the index width"
  bad_coordinate    | "this coordinate is infinite, NaN or negative zero"
  bad_index         | "an index in this buffer reaches beyond its part's vertices"
}

pub data Error { offset: Int, fault: Fault }

pub fn decode(file: [u8]) -> Mesh fails Error {
  // Nothing is accepted unless it ends with the checksum of all that comes before.
  claim if succeeds {
    file.le32(file.size - 4) == crc.crc32(0, file[..file.size - 4])
  }

  if not file.starts_with(file_format.magic) { fail Error { offset: 0, fault: :not_a_mesh } }
  var input = Input { bytes: file[..file.size - 4], at: 0 }
  header = input.next(8)
  if header.load_le16(4) != file_format.version {
    fail Error { offset: 4, fault: :unknown_version }
  }

  if file.le32(input.bytes.size) != crc.crc32(0, input.bytes) {
    fail Error { offset: input.bytes.size, fault: :bad_checksum }
  }

  width = IndexWidth.with_bits(header.load_le16(6)) else fail Error { offset: 6, fault: :bad_width }
  var groups = List<Group>()
  for _ in 0..input.count() {
    offset = input.at
    group = input.group(width)
    if groups.last() is some(previous) and previous.surface >= group.surface {
      fail Error { offset, fault: :out_of_order }
    }

    groups.push(group)
  }

  if input.at < input.bytes.size { fail Error { offset: input.at, fault: :trailing_bytes } }
  Mesh.new(width, groups)
}

type Input { bytes: [u8], at: Size } where at <= bytes.size

fn Input.group(edit self, width: IndexWidth) -> Group {
  claim if succeeds {
    result.is_filled() and every part in result.parts { fits(part, result.surface.layout, width) }
  }

  offset = @at
  part_count = @count()
  name_size = @next(8).load_le64(0)
  flags = @next(4).load_le32(0)
  layout = file_format.layout_from_flags(flags) else fail Error { offset, fault: :bad_attributes }
  name = @next(name_size)
  material = MaterialName.of(name) else fail Error { offset, fault: :bad_name }
  @skip_padding()

  var parts = List<Part>()
  for _ in 0..part_count { parts.push(@part(layout, width)) }
  Group { surface: Surface { material, layout }, parts }
}

fn Input.part(edit self, layout: Layout, width: IndexWidth) -> Part {
  claim if succeeds {
    fits(result, layout, width) and not result.indices.is_empty()
  }

  offset = @at
  vertex_count = @count()
  triangle_count = @count()
  if vertex_count > u64(width.max_vertices) { fail Error { offset, fault: :too_many_vertices } }

  // A count is never trusted to size a list. Reading stops at the end of the file.
  var vertices = List<Vertex>()
  for _ in 0..vertex_count { vertices.push(@vertex(layout)) }
  @skip_padding()

  buffer_offset = @at
  var indices = List<Indices>()
  for _ in 0..triangle_count {
    indices.push(Indices { a: @index(width), b: @index(width), c: @index(width) })
  }

  @skip_padding()

  Part.checked(vertices, indices) else fail Error { offset: buffer_offset, fault: :bad_index }
}

fn Input.vertex(edit self, layout: Layout) -> Vertex {
  claim if succeeds { result.layout() == layout }

  Vertex {
    position: @xyz(),
    normal: if layout.has_normal { @xyz() } else { none },
    uv: if layout.has_uv { Uv { u: @coordinate(), v: @coordinate() } } else { none },
  }
}

fn Input.xyz(edit self) -> Xyz { Xyz { x: @coordinate(), y: @coordinate(), z: @coordinate() } }

fn Input.coordinate(edit self) -> Coordinate {
  offset = @at
  bits = @next(4).load_le32(0)
  if not vertex.is_coordinate(bits) { fail Error { offset, fault: :bad_coordinate } }
  Coordinate { bits }
}

fn Input.index(edit self, width: IndexWidth) -> u32 {
  match width {
    :byte => @next(1)[0]
    :short => @next(2).load_le16(0)
    :long => @next(4).load_le32(0)
  }
}

fn Input.count(edit self) -> u64 {
  claim if succeeds { result > 0 }

  offset = @at
  count = @next(8).load_le64(0)
  if count == 0 { fail Error { offset, fault: :zero_count } }
  count
}

fn Input.skip_padding(edit self) {
  offset = @at
  padding = @next(u64(offset.round_up(alignment) - offset))
  if padding.any(byte => byte != 0) { fail Error { offset, fault: :bad_padding } }
}

inline fn Input.next(edit self, size: u64) -> [u8] {
  claim if succeeds { result.size == size }

  start = @at
  if size > u64(@bytes.size - start) { fail Error { offset: start, fault: :truncated } }
  @at += Int(size)
  @bytes[start..@at]
}
