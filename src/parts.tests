import ./samples { numbered, triangle, uv, xyz }

test "two triangles share the corners of their common edge" {
  var builder = Builder.new()
  builder.add(triangle(7, 8, 9))
  builder.add(triangle(7, 9, 5))
  part = builder.finish()
  expect part.vertices == [numbered(7), numbered(8), numbered(9), numbered(5)]
  expect part.indices == [Indices { a: 0, b: 1, c: 2 }, Indices { a: 0, b: 2, c: 3 }]
}

test "corners that differ in one attribute stay apart" {
  smooth = Vertex { position: xyz(1.0, 2.0, 3.0), normal: xyz(0.0, 0.0, 1.0), uv: uv(0.0, 0.5) }
  sharp = Vertex { ..smooth, normal: xyz(0.0, 1.0, 0.0) }
  seam = Vertex { ..smooth, uv: uv(1.0, 0.5) }
  var builder = Builder.new()
  builder.add(Triangle { a: smooth, b: sharp, c: seam })
  expect builder.part.vertices == [smooth, sharp, seam]
}

test "a corner that's repeated within a triangle counts once" {
  var builder = Builder.new()
  expect builder.size_with(triangle(1, 1, 1)) == 1
  expect builder.size_with(triangle(1, 2, 1)) == 2
  builder.add(triangle(1, 2, 2))
  expect builder.size_with(triangle(2, 3, 3)) == 3
}
