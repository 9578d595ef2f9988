// Cuts a face into triangles.
import vectors { Vec3, vec3 }
import ./geometry { Facet, Point }
import ./outline { Outline }
import ./rounding { Position }
import ./sweep { Piece }
import ./vertex { Triangle, Vertex }

spec fn has_edge(triangle: Triangle, from: Vertex, to: Vertex) -> Bool {
  Triangle { a, b, c } = triangle
  (from == a and to == b) or (from == b and to == c) or (from == c and to == a)
}

// Cuts from the first corner to each of the others.
pub fn fan(corners: [Vertex]) -> List<Triangle> {
  require corners.size >= 3
  claim result.size == corners.size - 2
  claim every i, each in result {
    each == Triangle { a: corners[0], b: corners[i + 1], c: corners[i + 2] }
  }

  // No side of the face is lost or reversed, so the triangles wind the way that the face does.
  claim every i in 1..corners.size { has_edge(result[max(i - 2, 0)], corners[i - 1], corners[i]) }
  claim has_edge(result[result.size - 1], corners[corners.size - 1], corners[0])

  List.filled_by(corners.size - 2, i => Triangle {
    a: corners[0],
    b: corners[i + 1],
    c: corners[i + 2],
  })
}

// A face's new triangles, and where the corners of each are in the face.
pub data Recut { triangles: List<Triangle>, pieces: List<Piece> }

// Cuts a face along its outline, if its fan has a backward triangle. Returns none if it has none,
// or if the face has no area, crosses itself or is too bent.
pub fn recut(corners: [Vertex]) -> Recut? {
  require corners.size >= 3
  claim if result is some(found) { is_cut_of(found.triangles, corners) }

  if surely_fans_forward(corners) or has_no_area(fan_facets(corners, point)) { return none }

  seen = try Outline.of(corners.map(each => each.position))
  if not fans_backward(seen) { return none }

  pieces = try sweep.cut(seen)
  triangles = pieces.map(at => Triangle { a: corners[at.a], b: corners[at.b], c: corners[at.c] })
  if clear_direction(triangles.map(each => each.facet())) is none { return none }

  // A side is lost if seams leave a point out of order, and the corners there differ.
  if not keeps_sides(triangles, corners) { return none }

  Recut { triangles, pieces }
}

// There are n - 2 triangles, made of the face's own corners, and no side is lost or reversed.
spec fn is_cut_of(triangles: [Triangle], corners: [Vertex]) -> Bool {
  triangles.size == corners.size - 2
    and (every each in triangles {
      corners.has(each.a) and corners.has(each.b) and corners.has(each.c)
    })
    and has_every_side(triangles, corners)
}

spec fn has_every_side(triangles: [Triangle], corners: [Vertex]) -> Bool {
  every i in 0..corners.size {
    any each in triangles { has_edge(each, corners[i], corners[(i + 1) % corners.size]) }
  }
}

// A quick test in floats, which spares convex faces the cost of an exact outline. It says no
// whenever rounding leaves any doubt.
fn surely_fans_forward(corners: [Vertex]) -> Bool {
  if corners.size == 3 { return true }

  a = point(corners[0])
  var direction = vec3(0.0, 0.0, 0.0), scale = 0.0
  for i in 2..corners.size {
    facet = Facet { a, b: point(corners[i - 1]), c: point(corners[i]) }
    direction += facet.normal()
    scale += facet.normal_scale()
  }

  // The sum rounds once for each triangle, and the two normals and their product 11 times more.
  doubt = F64(corners.size + 11) * F64.epsilon() * scale
  for i in 2..corners.size {
    facet = Facet { a, b: point(corners[i - 1]), c: point(corners[i]) }
    is_sure = facet.normal().dot(direction) >= doubt * facet.normal_scale()
    if not (is_sure or facet.is_surely_a_line()) { return false }
  }

  true
}

fn fans_backward(seen: Outline) -> Bool {
  for i in 2..seen.size() {
    if seen.turn(0, i - 1, i) < 0 { return true }
  }

  false
}

fn keeps_sides(triangles: [Triangle], corners: [Vertex]) -> Bool {
  claim if result { has_every_side(triangles, corners) }

  var edges = Set<(Vertex, Vertex)>()
  for each in triangles {
    invariant every edge in edges {
      any other in triangles { has_edge(other, edge.0, edge.1) }
    }

    edges.add((each.a, each.b))
    edges.add((each.b, each.c))
    edges.add((each.c, each.a))
  }

  for i, corner in corners {
    if not edges.has((corner, corners[(i + 1) % corners.size])) { return false }
  }

  true
}

// Modeling tools print few digits, so a corner on a straight side may land just inside it. That
// leaves a sliver that faces backward, which is allowed up to this share of the face's area.
const sliver_share = 0.001

// A triangle that's wider than its face's size over this is a real notch, however small its area.
const sliver_divisor = 500.0

// A face counts as having no area if none of its triangles is wider than its size over the first of
// these, and together they cover at most its size squared over the second.
const no_width_divisor = 10_000.0
const no_area_divisor = 1000.0

// A face has a clear direction if its normals add up to at least this share of their lengths. It's
// a hair under a quarter, so that rounded square roots can't refuse a face that's just on the
// limit.
const clear_share = 0.25 - 1e-12

// Whether a face is too concave or too bent for its fan, both as it's stored and as it's written.
// Once isn't enough, since rounding can dent a convex face that's small and far from the origin.
pub fn is_folded(corners: [Position]) -> Bool {
  require corners.size >= 3

  corners.size > 3
    and turns_over(fan_facets(corners, each => each.stored.point()))
    and turns_over(fan_facets(corners, each => each.written))
}

fn fan_facets<T>(corners: [T], place: fn(T) -> Point) -> List<Facet> {
  List.filled_by(corners.size - 2, i => Facet {
    a: place(corners[0]),
    b: place(corners[i + 1]),
    c: place(corners[i + 2]),
  })
}

// Whether a fan has a triangle that's turned over. That never happens to a flat, convex face.
// A bent face has no one plane, so it's enough that its triangles agree with the largest of them,
// or with the face's direction. Each of those accepts some faces that the other doesn't.
fn turns_over(triangles: [Facet]) -> Bool {
  largest = triangles.max_by(each => each.normal().length_squared()) else panic("it isn't empty")
  front = largest.normal().normalize() else return false  // With no area, nothing can turn over.
  if not faces_against(triangles, front) or has_no_area(triangles) { return false }

  direction = clear_direction(triangles) else return true
  faces_against(triangles, direction)
}

fn has_no_area(triangles: [Facet]) -> Bool {
  size = size_of(triangles)
  triangles.all(each => each.width() <= size / no_width_divisor)
    and triangles.sum(each => each.normal().length()) / 2.0 <= size * size / no_area_divisor
}

// The direction of the sum of the triangles' normals, or none if they mostly cancel out.
fn clear_direction(triangles: [Facet]) -> Vec3<F64>? {
  var sum = vec3(0.0, 0.0, 0.0), total_length = 0.0
  for each in triangles {
    normal = each.normal()
    sum += normal
    total_length += normal.length()
  }

  if sum.length() >= clear_share * total_length { sum.normalize() } else { none }
}

// Whether the triangles face against a unit vector by more than slivers explain.
fn faces_against(triangles: [Facet], front: Vec3<F64>) -> Bool {
  var area = 0.0, backward_area = 0.0, backward_width = 0.0
  for each in triangles {
    facing = each.normal().dot(front)
    area += facing.abs()

    // An inexact `front` can tip a triangle that's at right angles to it a hair backward.
    if facing < 0.0 and -facing > 1e-12 * each.normal().length() {
      backward_area -= facing
      backward_width = max(backward_width, each.width())
    }
  }

  if backward_area == 0.0 { return false }

  // A small hole's backward triangles are as thin as slivers, so only its seam gives it away.
  backward_area > sliver_share * area
    or backward_width > size_of(triangles) / sliver_divisor
    or comes_back(triangles)
}

// Whether a fan's face comes back to a position that it has left, other than by ending on its
// first.
fn comes_back(triangles: [Facet]) -> Bool {
  var stops = [triangles[0].a, triangles[0].b] + triangles.map(each => each.c)
  stops.dedup()
  if stops.last() == triangles[0].a { _ = stops.pop() }

  count = stops.size
  stops.sort_with((a, b) => (a.x, a.y, a.z) < (b.x, b.y, b.z))
  stops.dedup()
  stops.size < count
}

// The longest side of the face's bounds.
fn size_of(triangles: [Facet]) -> F64 {
  var low = triangles[0].a, high = low
  for each in triangles {
    for corner in [each.a, each.b, each.c] {
      low = low.min(corner)
      high = high.max(corner)
    }
  }

  (high - low).max_abs_component()
}

fn point(corner: Vertex) -> Point { corner.position.point() }
