import ./samples { packed }
import ./vertex { Triangle, Vertex }

test "the bounds are the least and greatest number on each axis" (
  first: (u8, Xyz, Xyz, Xyz),
  others: List<(u8, Xyz, Xyz, Xyz)>,
) {
  triangles = others + [first]
  mesh = packed(
    triangles.map(
      ((material, a, b, c)) => (
        "{material % 3}",
        Triangle {
          a: Vertex { position: a },
          b: Vertex { position: b },
          c: Vertex { position: c },
        },
      )
    ),
    :byte,
  )

  found = of(mesh)
  points = triangles.flat_map(((_, a, b, c)) => [a, b, c])
  expect found.low.x == points.min_by(point => point.x.value())?.x
  expect found.low.y == points.min_by(point => point.y.value())?.y
  expect found.low.z == points.min_by(point => point.z.value())?.z
  expect found.high.x == points.max_by(point => point.x.value())?.x
  expect found.high.y == points.max_by(point => point.y.value())?.y
  expect found.high.z == points.max_by(point => point.z.value())?.z
}
