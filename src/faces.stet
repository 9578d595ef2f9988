// Cuts a face into triangles.
import vectors { Vec3, vec3 }
import ./vertex { Triangle, Vertex }

spec fn has_edge(triangle: Triangle, from: Vertex, to: Vertex) -> Bool {
  Triangle { a, b, c } = triangle
  (from == a and to == b) or (from == b and to == c) or (from == c and to == a)
}

// Cuts from the first corner to each of the others.
pub fn fan(corners: [Vertex]) -> List<Triangle> {
  require corners.size >= 3
  claim result.size == corners.size - 2
  claim every i, each in result {
    each == Triangle { a: corners[0], b: corners[i + 1], c: corners[i + 2] }
  }

  // No side of the face is lost or reversed, so the triangles wind the way that the face does.
  claim every i in 1..corners.size { has_edge(result[max(i - 2, 0)], corners[i - 1], corners[i]) }
  claim has_edge(result[result.size - 1], corners[corners.size - 1], corners[0])

  List.filled_by(corners.size - 2, i => Triangle {
    a: corners[0],
    b: corners[i + 1],
    c: corners[i + 2],
  })
}

// Modeling tools print few digits, so a corner on a straight side may land just inside it. That
// leaves a sliver that faces backward, which is allowed up to this share of the face's area.
const sliver_share = 0.001

// Whether some of a fan's triangles face against its largest. That never happens to a convex face.
pub fn is_folded(triangles: [Triangle]) -> Bool {
  if triangles.size < 2 { return false }

  largest = triangles.max_by(each => normal_of(each).length_squared()) else panic("it isn't empty")
  front = normal_of(largest).normalize() else return false  // A face with no area has no direction.
  var area = 0.0, backward_area = 0.0
  for each in triangles {
    facing = normal_of(each).dot(front)
    area += facing.abs()
    if facing < 0.0 {
      backward_area += max(-facing - rounding_error(each, front), 0.0)
    }
  }

  backward_area > sliver_share * area
}

// Its length is twice the triangle's area.
fn normal_of(triangle: Triangle) -> Vec3<F64> {
  (point(triangle.b) - point(triangle.a)).cross(point(triangle.c) - point(triangle.a))
}

// How much rounding the corners to 32-bit floats may have changed `normal_of(triangle).dot(front)`.
// This matters for a small face that's far from the origin.
fn rounding_error(triangle: Triangle, front: Vec3<F64>) -> F64 {
  (a, b, c) = (point(triangle.a), point(triangle.b), point(triangle.c))
  [(a, c - b), (b, a - c), (c, b - a)].sum(((corner, opposite_side)) => {
    F64(F32.epsilon()) * corner.abs().dot(opposite_side.cross(front).abs())
  })
}

fn point(corner: Vertex) -> Vec3<F64> {
  vec3(corner.position.x.value(), corner.position.y.value(), corner.position.z.value()).to_f64()
}
