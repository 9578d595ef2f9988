import ./samples { numbered, triangle }

test "a face is cut from its first corner" {
  expect Cut.fan(3).triangles([numbered(1), numbered(2), numbered(3)]) == [triangle(1, 2, 3)]
  expect Cut.fan(5).triangles(List.filled_by(5, i => numbered(i)))
    == [triangle(0, 1, 2), triangle(0, 2, 3), triangle(0, 3, 4)]
}
