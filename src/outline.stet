// A face's positions, as seen along its direction. All of it is in exact integers, since one wrong
// answer about corners that are nearly in a line could turn a triangle over.
import big { Integer }
import ./vertex { Xyz }

type Point { x: Integer, y: Integer }

// It's seen from the front, so a triangle that faces forward runs counterclockwise. The view may be
// stretched and sheared, which doesn't change any turn.
pub type Outline { points: List<Point>, ranks: List<Int> }

// Returns none if the face has no direction.
pub fn Outline.of(positions: [Xyz]) -> Outline? {
  claim if result is some(seen) { seen.size() == positions.size }

  corners = as_integers(positions)
  direction = direction_of(corners)
  depth = try [0, 1, 2].max_by(axis => direction[axis].magnitude.bit_length())
  if direction[depth].is_zero() { return none }

  // With its length from left to right, a long, bent face is cut into short triangles.
  var x = (depth + 1) % 3, y = (depth + 2) % 3, is_mirrored = direction[depth].negative
  if extent(positions, x) < extent(positions, y) {
    swap(edit x, edit y)
    is_mirrored = not is_mirrored
  }

  // Each corner slides along the direction until it has no depth.
  points = corners.map(corner => {
    along = corner[x].mul(direction[depth]).sub(corner[depth].mul(direction[x]))
    across = corner[y].mul(direction[depth]).sub(corner[depth].mul(direction[y]))
    Point { x: along, y: if is_mirrored { across.neg() } else { across } }
  })

  ranks = ranks_of(points)
  Outline { points, ranks }
}

pub fn Outline.size(self) -> Size { @points.size }

// Ranks rise from left to right, and upward along a vertical line. Corners have the same rank just
// if they're at the same point.
pub fn Outline.rank(self, corner: Int) -> Int { @ranks[corner] }

// 1 if the triangle of these corners faces forward, -1 if it faces backward, and 0 if it's edge on.
pub fn Outline.turn(self, a: Int, b: Int, c: Int) -> Int {
  if @rank(a) == @rank(b) or @rank(b) == @rank(c) or @rank(c) == @rank(a) { return 0 }

  start = @points[a]
  left = @points[b].x.sub(start.x).mul(@points[c].y.sub(start.y))
  right = @points[b].y.sub(start.y).mul(@points[c].x.sub(start.x))
  left.compare(right)
}

// Scales the face by a power of two that makes every coordinate whole. Each has 24 bits.
fn as_integers(positions: [Xyz]) -> List<[Integer; 3]> {
  var shift = 0
  for each in positions {
    for axis in 0..3 {
      shift = max(shift, 24 - each.point().component(axis).frexp().1)
    }
  }

  scale = F64(1).ldexp(shift)
  positions.map(each => {
    point = each.point().scale(scale)
    [whole(point.x), whole(point.y), whole(point.z)]
  })
}

fn whole(number: F64) -> Integer {
  Integer.from_float(number) else panic("a coordinate is finite")
}

// The sum of the triangles' normals, which is the same however the face is cut.
fn direction_of(corners: [[Integer; 3]]) -> List<Integer> {
  List.filled_by(3, axis => {
    (x, y) = ((axis + 1) % 3, (axis + 2) % 3)
    var sum = Integer.from_int(0)
    for i, from in corners {
      to = corners[(i + 1) % corners.size]
      sum = sum.add(from[x].mul(to[y])).sub(from[y].mul(to[x]))
    }

    sum
  })
}

fn extent(positions: [Xyz], axis: Int) -> F64 {
  var low = F64.infinity(), high = -F64.infinity()
  for each in positions {
    low = min(low, each.point().component(axis))
    high = max(high, each.point().component(axis))
  }

  high - low
}

fn ranks_of(points: [Point]) -> List<Int> {
  var order = List.filled_by(points.size, i => i), ranks = List.filled(points.size, 0)
  order.sort_with((a, b) => is_before(points[a], points[b]))
  for i in 1..order.size {
    ranks[order[i]] = ranks[order[i - 1]] + Int(is_before(points[order[i - 1]], points[order[i]]))
  }

  ranks
}

fn is_before(a: Point, b: Point) -> Bool { (a.x.compare(b.x), a.y.compare(b.y)) < (0, 0) }
