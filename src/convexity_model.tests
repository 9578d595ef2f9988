// A model of README.md's rules for concave and bent faces, in exact integers.
import ./exact { Vector, dot, fan_normals, sum_of, times }
import ./flat_judge { Spot }
import ./shapes { Placed, TinyFace }

pub fn refuses_flat(face: Placed) -> Bool {
  is_too_concave(face.written) and is_too_concave(face.stored)
}

// README.md's tests for a concave face, as they come out for a flat one.
fn is_too_concave(shape: [Spot]) -> Bool {
  triangles = exact_fan(shape)
  size = size_of(shape)
  area = triangles.sum(each => each.turn.abs())
  is_thin = not triangles.any(each => each.is_wider(size, divisor: 10_000))
  if is_thin and 1000 * area <= 2 * size * size { return false }

  largest = triangles.max_by(each => each.turn.abs()) else panic("it isn't empty")
  direction = triangles.sum(each => each.turn)
  fronts = [largest.turn, direction][..if 4 * direction.abs() >= area { 2 } else { 1 }]
  not fronts.any(front => {
    backward = triangles.filter(each => each.turn * front < 0)
    is_small = 1000 * backward.sum(each => each.turn.abs()) <= area
    is_thin_enough = not backward.any(each => each.is_wider(size, divisor: 500))
    if returns_to_a_spot(shape) { backward.is_empty() } else { is_small and is_thin_enough }
  })
}

// Twice the area of a flat triangle, which is negative if it faces backward.
pub data FlatTriangle { turn: i128, longest_squared: i128 }

pub fn exact_fan(corners: [Spot]) -> List<FlatTriangle> {
  (x0, y0) = corners[0]
  List.filled_by(corners.size - 2, i => {
    ((x1, y1), (x2, y2)) = (corners[i + 1], corners[i + 2])
    sides = [(x1 - x0, y1 - y0), (x2 - x1, y2 - y1), (x0 - x2, y0 - y2)]
    FlatTriangle {
      turn: (x1 - x0) * (y2 - y0) - (y1 - y0) * (x2 - x0),
      longest_squared: sides.map(((x, y)) => x * x + y * y).max() else panic("it has sides"),
    }
  })
}

pub fn FlatTriangle.is_wider(self, size: i128, divisor: i128) -> Bool {
  @turn * @turn * divisor * divisor > size * size * @longest_squared
}

// Whether a step arrives where the outline has been before, unless it stays on its first to the
// end.
pub fn returns_to_a_spot(shape: [Spot]) -> Bool {
  for i in 1..shape.size {
    is_ending = shape[i..].all(spot => spot == shape[0])
    if shape[i] != shape[i - 1] and shape[..i].has(shape[i]) and not is_ending { return true }
  }

  false
}

fn span(numbers: [Int]) -> Int {
  sorted = numbers.sorted()
  sorted[sorted.size - 1] - sorted[0]
}

// The longest side of the bounds.
pub fn size_of(spots: [Spot]) -> Int {
  max(span(spots.map(spot => spot.0)), span(spots.map(spot => spot.1)))
}

// In units of 2^-24, rounded down, so that a sum of lengths is never too high.
fn fixed_length(v: Vector) -> Int { (Int(dot(v, v)) << 48).isqrt() }

// README.md's tests for a bent face, where no triangle is a sliver.
pub fn accepts_bent(corners: TinyFace) -> Bool {
  normals = fan_normals(corners.map(at => [Int(at[0]), Int(at[1]), Int(at[2])]))
  largest = normals.max_by(normal => dot(normal, normal)) else panic("it isn't empty")
  direction = sum_of(normals)
  is_clear = fixed_length(times(direction, 4)) >= normals.sum(normal => fixed_length(normal))
  (is_clear and normals.all(normal => dot(normal, direction) >= 0))
    or normals.all(normal => dot(normal, largest) >= 0)
}
