// Chooses how a face is cut into triangles.
import vectors { vec3 }
import ./convexity
import ./cuts { Cut, Fan, Piece, has_edge, looked_up }
import ./geometry { Point }
import ./outline { Outline }
import ./sweep
import ./vertex { Position, Triangle, Vertex }

// A face's corners as they're stored, and the position of each, both as written and as stored.
pub type Face { pub readonly corners: List<Vertex>, pub readonly positions: List<Position> }

// Growing a list is slow, so this has room for more corners than most faces have.
pub fn Face.new() -> Face {
  var face = Face { corners: [], positions: [] }
  face.corners.reserve_exact(16)
  face.positions.reserve_exact(16)
  face
}

pub fn Face.add(edit self, corner: Vertex, position: Position) {
  @corners.push(corner)
  @positions.push(position)
}

// Returns none if the face isn't recut, and is too concave or too bent for its usual cut.
pub fn Face.cut(self, may_recut: Bool) -> Cut? {
  if may_recut and recut(@corners) is some(pieces) { return :recut(pieces) }
  if convexity.refuses(@positions) { none } else { :fan(@corners.size) }
}

// Cuts a face along its outline, if its fan has a backward triangle. Returns none if it has none,
// or if the face has no area, crosses itself or is too bent.
pub fn recut(corners: [Vertex]) -> List<Piece>? {
  require corners.size >= 3
  claim if result is some(pieces) { is_cut_of(pieces, corners) }

  if corners.size == 3 { return none }

  points = corners.map(each => each.position.point())
  if surely_fans_forward(points) or convexity.has_no_area(points) { return none }

  seen = try Outline.of(corners.map(each => each.position))
  if not fans_backward(seen) { return none }

  pieces = try sweep.cut(seen)
  triangles = pieces.map(each => each.triangle(corners))
  if convexity.clear_direction(triangles.map(each => each.facet())) is none { return none }

  // A side is lost if seams leave a point out of order, and the corners there differ.
  if not keeps_sides(triangles, corners) { return none }

  pieces
}

// There are n - 2 triangles, made of the face's own corners, and no side is lost or reversed.
spec fn is_cut_of(pieces: [Piece], corners: [Vertex]) -> Bool {
  pieces.size == corners.size - 2
    and (every each in pieces {
      0 <= each.a < corners.size and 0 <= each.b < corners.size and 0 <= each.c < corners.size
    })
    and has_every_side(looked_up(pieces, corners), corners)
}

spec fn has_every_side(triangles: [Triangle], corners: [Vertex]) -> Bool {
  every i in 0..corners.size {
    any each in triangles { has_edge(each, corners[i], corners[(i + 1) % corners.size]) }
  }
}

// A quick test in floats, which spares convex faces the cost of an exact outline. It says no
// whenever rounding leaves any doubt.
fn surely_fans_forward(points: [Point]) -> Bool {
  var direction = vec3(0.0, 0.0, 0.0), scale = 0.0
  for each in Fan.of(points) {
    direction += each.normal()
    scale += each.normal_scale()
  }

  // The sum rounds once for each triangle, and the two normals and their product 11 times more.
  doubt = F64(points.size + 11) * F64.epsilon() * scale
  Fan.of(points).all(each => {
    each.normal().dot(direction) >= doubt * each.normal_scale() or each.is_surely_a_line()
  })
}

fn fans_backward(seen: Outline) -> Bool {
  fan = Cut.fan(seen.size())
  for i in 0..fan.size() {
    Piece { a, b, c } = fan.piece(i)
    if seen.turn(a, b, c) < 0 { return true }
  }

  false
}

fn keeps_sides(triangles: [Triangle], corners: [Vertex]) -> Bool {
  claim if result { has_every_side(triangles, corners) }

  var edges = Set<(Vertex, Vertex)>()
  for each in triangles {
    invariant every edge in edges {
      any other in triangles { has_edge(other, edge.0, edge.1) }
    }

    edges.add((each.a, each.b))
    edges.add((each.b, each.c))
    edges.add((each.c, each.a))
  }

  for i, corner in corners {
    if not edges.has((corner, corners[(i + 1) % corners.size])) { return false }
  }

  true
}
