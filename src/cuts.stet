// A cut says which of a face's corners make each of its triangles.
import ./geometry { Facet, Point }
import ./vertex { Triangle, Vertex }

// A triangle, as the places of its corners in the face.
pub data Piece { a: Int, b: Int, c: Int }

// The usual cut is a fan, from the first corner to each of the others. Most faces get it, so its
// pieces are worked out when they're needed, and not kept in a list.
pub type Cut = fan(corner_count: Size) | recut(List<Piece>)

fn fan_piece(i: Int) -> Piece { Piece { a: 0, b: i + 1, c: i + 2 } }

pub fn Cut.size(self) -> Int {
  match self {
    :fan(corner_count) => corner_count - 2
    :recut(pieces) => pieces.size
  }
}

pub fn Cut.piece(self, i: Int) -> Piece {
  match self {
    :fan(_) => fan_piece(i)
    :recut(pieces) => pieces[i]
  }
}

pub fn Cut.triangles(self, corners: [Vertex]) -> List<Triangle> {
  require corners.size >= 3
  claim if self is :recut(pieces) { result == looked_up(pieces, corners) }
  claim if self == :fan(corners.size) {
    result.size == corners.size - 2 and every i, each in result {
      each == Triangle { a: corners[0], b: corners[i + 1], c: corners[i + 2] }
    }
  }

  // A fan loses or reverses no side of the face, so its triangles wind the way that the face does.
  claim if self == :fan(corners.size) {
    has_edge(result[result.size - 1], corners[corners.size - 1], corners[0])
      and every i in 1..corners.size { has_edge(result[max(i - 2, 0)], corners[i - 1], corners[i]) }
  }

  List.filled_by(@size(), i => @piece(i).triangle(corners))
}

pub fn Piece.triangle(self, corners: [Vertex]) -> Triangle {
  Triangle { a: corners[@a], b: corners[@b], c: corners[@c] }
}

// Goes through the triangles of a face's usual cut, given where the face's corners are.
pub type Fan { points: [Point], done: Size = 0 }

pub fn Fan.of(points: [Point]) -> Fan { Fan { points } }

pub Fan is Iterator {
  fn next(edit self) -> Facet? {
    Piece { a, b, c } = fan_piece(@done)
    if c >= @points.size { return none }

    @done += 1
    Facet { a: @points[a], b: @points[b], c: @points[c] }
  }
}

pub spec fn looked_up(pieces: [Piece], corners: [Vertex]) -> [Triangle] {
  pieces.map(at => Triangle { a: corners[at.a], b: corners[at.b], c: corners[at.c] })
}

pub spec fn has_edge(triangle: Triangle, from: Vertex, to: Vertex) -> Bool {
  Triangle { a, b, c } = triangle
  (from == a and to == b) or (from == b and to == c) or (from == c and to == a)
}
