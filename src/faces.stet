// Cuts a face into triangles.
import ./vertex { Triangle, Vertex }

spec fn has_edge(triangle: Triangle, from: Vertex, to: Vertex) -> Bool {
  Triangle { a, b, c } = triangle
  (from == a and to == b) or (from == b and to == c) or (from == c and to == a)
}

// Cuts from the first corner to each of the others.
pub fn fan(corners: [Vertex]) -> List<Triangle> {
  require corners.size >= 3
  claim result.size == corners.size - 2
  claim every i, each in result {
    each == Triangle { a: corners[0], b: corners[i + 1], c: corners[i + 2] }
  }

  // No side of the face is lost or reversed, so the triangles wind the way that the face does.
  claim every i in 1..corners.size { has_edge(result[max(i - 2, 0)], corners[i - 1], corners[i]) }
  claim has_edge(result[result.size - 1], corners[corners.size - 1], corners[0])

  List.filled_by(corners.size - 2, i => Triangle {
    a: corners[0],
    b: corners[i + 1],
    c: corners[i + 2],
  })
}
