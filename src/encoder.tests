import codec
import ./samples { packed, triangle, uv, xyz }
import ./vertex { Triangle, Vertex }

fn hex_rows(mesh: Mesh) -> List<Text> { encode(mesh).chunks(16).map(row => codec.hex(row)) }

test "the format, worked by hand" {
  corner = Vertex { position: xyz(1.0, 2.0, -2.0), normal: xyz(0.0, 0.0, 1.0), uv: uv(0.5, 1.0) }
  other = Vertex { ..corner, uv: uv(0.0, 0.0) }
  expect hex_rows(packed([("oak", Triangle { a: corner, b: other, c: corner })], :short)) == [
    "494d504b010010000100000000000000",  // IMPK, version 1, 16 bits, 1 group
    "01000000000000000300000000000000",  // 1 part, a name of 3 bytes
    "030000006f616b000000000000000000",  // both attributes, oak
    "02000000000000000100000000000000",  // 2 vertices, 1 triangle
    "0000803f00000040000000c000000000",
    "000000000000803f0000003f0000803f",
    "0000803f00000040000000c000000000",
    "000000000000803f0000000000000000",
    "00000100000000000000000000000000",  // indices 0, 1, 0
    "55027882",                          // the checksum, as zlib computes it
  ]
}

test "indices have the chosen width" {
  faces: List<(Text, Triangle)> = [("", triangle(7, 8, 9))]
  expect hex_rows(packed(faces, :byte))[7] == "00010200000000000000000000000000"
  expect hex_rows(packed(faces, :short))[7] == "00000100020000000000000000000000"
  expect hex_rows(packed(faces, :long))[7] == "00000000010000000200000000000000"
}
