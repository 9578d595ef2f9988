import ./encoder { encode }
import ./samples { packed, triangle, with_one_layout }
import ./vertex { Triangle }

test "decoding undoes encoding" (first: Triangle, others: List<(u8, Triangle)>, width: IndexWidth) {
  // The names' lengths reach every amount of padding.
  triangles =
    (others + [(0, first)]).map(((n, each)) => ("m".repeat(n % 20), with_one_layout(each)))
  mesh = packed(triangles, width)
  decoded = decode(encode(mesh))
  expect decoded.width == width and decoded.groups == mesh.groups
}

// The groups start at 16 and 128. In the first, the name is at 36, the part's header at 48, its
// vertices at 64 and its indices at 112. The checksum is at 240.
fn sample(width: IndexWidth = :byte) -> List<u8> {
  encode(packed([("a", triangle(1, 2, 3)), ("b", triangle(4, 5, 6))], width))
}

// Adds a correct checksum, as a faulty or hostile writer would.
fn sealed(body: [u8]) -> List<u8> { concat([body, crc.crc32(0, body).le_bytes()]) }

fn patched(offset: Size, bytes: [u8]) -> List<u8> {
  var body = copy sample()[..240]
  body[offset..offset + bytes.size].copy_from(bytes)
  sealed(body)
}

test "each broken rule is reported with its offset" {
  expect decode(patched(0, "X")) fails Error { offset: 0, fault: :not_a_mesh }
  expect decode(patched(4, [2])) fails Error { offset: 4, fault: :unknown_version }
  expect decode(patched(6, [24])) fails Error { offset: 6, fault: :bad_width }
  expect decode(patched(8, [1])) fails Error { offset: 128, fault: :trailing_bytes }
  expect decode(patched(8, [3])) fails Error { offset: 240, fault: :truncated }
  expect decode(patched(32, [4])) fails Error { offset: 16, fault: :bad_attributes }
  expect decode(patched(36, each("\n", " "))) fails Error { offset: 16, fault: :bad_name }
  expect decode(patched(36, each("b", "c"))) fails Error { offset: 128, fault: :out_of_order }
  expect decode(patched(47, [1])) fails Error { offset: 37, fault: :bad_padding }
  expect decode(patched(48, [0, 1])) fails Error { offset: 48, fault: :too_many_vertices }
}

// The file ends after the part's header, so a count that's allowed gets as far as the first vertex.
test "a part may have as many vertices as FORMAT.md says, and no more" {
  (width, most) = each((IndexWidth.byte, u64(255)), (:short, 65_535), (:long, 4_294_967_295))
  start = copy sample(width)[..48]
  triangle_count = u64(1).le_bytes()
  expect decode(sealed(concat([start, most.le_bytes(), triangle_count]))) fails Error {
    offset: 64,
    fault: :truncated,
  }

  expect decode(sealed(concat([start, (most + 1).le_bytes(), triangle_count]))) fails Error {
    offset: 48,
    fault: :too_many_vertices,
  }
}

test "a count of zero is refused" {
  offset = each(8, 16, 48, 56)
  expect decode(patched(offset, [0])) fails Error { offset, fault: :zero_count }
}

test "a huge count is refused without being allocated" {
  expect decode(patched(each(8, 16, 24, 48, 56), [0xff; 8])) fails Error { .. }
}

test "infinity, NaN and negative zero are refused" {
  bits = each(F32.infinity(), -F32.infinity(), F32.nan(), -0.0).bits()
  expect decode(patched(68, bits.le_bytes())) fails Error { offset: 68, fault: :bad_coordinate }
}

test "an index may reach the last vertex, and no further" {
  offset = each(112, 113, 114)
  expect decode(patched(offset, [2])).groups.size == 2
  expect decode(patched(offset, [3])) fails Error { offset: 112, fault: :bad_index }
}

test "a file that's cut short or has a flipped bit is refused" {
  file = sample()
  for at in 0..file.size {
    expect decode(file[..at]) fails Error { .. }
    var damaged = copy file
    damaged[at] ^= u8(1) << (at % 8)
    expect decode(damaged) fails Error { .. }
  }

  for at in 0..240 { expect decode(sealed(file[..at])) fails Error { .. } }
}

test "a file that's accepted has no byte that the decoder ignored" (offset: u8, byte: u8) {
  file = patched(Int(offset) % 240, [byte])
  mesh = decode(file) catch _ { return }
  expect encode(mesh) == file
}
