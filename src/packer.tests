import ./samples { numbered, triangle, triangles_of, xyz }
import ./vertex { Layout, Vertex }

const bare = Layout { has_normal: false, has_uv: false }

fn surface(name: Str) -> Surface { Surface { material: name.bytes, layout: bare } }

fn part_sizes(triangles: [Triangle], width: IndexWidth) -> List<Int> {
  var packer = Packer.new(width)
  packer.add(surface("stone"), triangles)
  parts = packer.finish().groups[0].parts
  expect parts.flat_map(part => triangles_of(part)) == triangles
  parts.map(part => part.vertices.size)
}

// Each triangle after the first has one new corner.
fn strip(corners: Size) -> List<Triangle> {
  List.filled_by(corners - 2, i => triangle(i, i + 1, i + 2))
}

test "a part is divided just when it outgrows the width" {
  expect part_sizes(strip(255), :byte) == [255]
  expect part_sizes(strip(256), :byte) == [255, 3]
  expect part_sizes(strip(600), :byte) == [255, 255, 94]
  expect part_sizes(strip(600), :short) == [600]
}

test "a full part still takes a triangle whose corners it has" {
  expect part_sizes(strip(255) + [triangle(0, 100, 254)], :byte) == [255]
  expect part_sizes(strip(254) + [triangle(0, 999, 999)], :byte) == [255]
  expect part_sizes(strip(254) + [triangle(0, 998, 999)], :byte) == [254, 3]
}

test "a packer is empty until it has a triangle" {
  var packer = Packer.new(:short)
  expect packer.is_empty()
  packer.add(surface("stone"), [triangle(1, 1, 1)])
  expect not packer.is_empty()
}

test "repeated and flat triangles are kept" {
  expect part_sizes([triangle(1, 2, 3), triangle(1, 2, 3), triangle(4, 4, 4)], :byte) == [4]
}

test "groups are gathered by material and layout, and sorted" {
  lit = Vertex { ..numbered(0), normal: xyz(0.0, 0.0, 1.0) }
  lit_stone = Surface { material: "stone".bytes, layout: lit.layout() }
  var packer = Packer.new(:short)
  packer.add(lit_stone, [Triangle { a: lit, b: lit, c: lit }])
  packer.add(surface("wood"), [triangle(1, 2, 3)])
  packer.add(surface("stone"), [triangle(1, 2, 3)])
  packer.add(surface("wood"), [triangle(3, 2, 4)])

  groups = packer.finish().groups
  expect groups.map(group => group.surface) == [surface("stone"), lit_stone, surface("wood")]
  expect triangles_of(groups[2].parts[0]) == [triangle(1, 2, 3), triangle(3, 2, 4)]
}
