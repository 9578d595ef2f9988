// Flat outlines on a grid, and a slow, plain judge of them and of their cuts.
import random
import ./cuts { Piece }

pub type Spot = (Int, Int)

pub type GridLine = Int where 0 <= it <= 7
pub type GridFace = List<(GridLine, GridLine)> where 3 <= it.size <= 8

// Faces in space, whose corners are often in a line or at one point.
type CubeLine = Int where -3 <= it <= 3
pub type CubeFace = List<[CubeLine; 3]> where 3 <= it.size <= 6

// These are in a cube so small that the allowance for slivers excuses no triangle.
type TinyLine = Int where 0 <= it <= 2
pub type TinyFace = List<[TinyLine; 3]> where 4 <= it.size <= 6

pub fn turn(a: Spot, b: Spot, c: Spot) -> Int {
  (b.0 - a.0) * (c.1 - a.1) - (b.1 - a.1) * (c.0 - a.0)
}

pub fn sides_of(shape: [Spot]) -> List<(Spot, Spot)> {
  List.filled_by(shape.size, i => (shape[i], shape[(i + 1) % shape.size]))
}

// 1 if the outline runs counterclockwise, and -1 if it runs clockwise.
fn front_of(shape: [Spot]) -> Int {
  sides_of(shape).sum(((from, to)) => turn((0, 0), from, to)).sign()
}

// Whether the spot is on the side, and isn't one of its ends.
fn is_within(spot: Spot, side: (Spot, Spot)) -> Bool {
  turn(side.0, side.1, spot) == 0 and (side.0 < spot < side.1 or side.1 < spot < side.0)
}

pub fn sides_cross(first: (Spot, Spot), second: (Spot, Spot)) -> Bool {
  ((a, b), (c, d)) = (first, second)
  turn(a, b, c) * turn(a, b, d) < 0 and turn(c, d, a) * turn(c, d, b) < 0
}

pub fn crosses_itself(shape: [Spot]) -> Bool {
  sides = sides_of(shape)
  sides.any(first => sides.any(second => sides_cross(first, second)))
}

pub fn touches_itself(shape: [Spot]) -> Bool {
  crosses_itself(shape)
    or Set.of(shape).size < shape.size
    or sides_of(shape).any(side => shape.any(spot => is_within(spot, side)))
}

// Twice the area of a flat triangle, which is negative if it faces backward.
pub data FlatTriangle { turn: i128, longest_squared: i128 }

pub fn exact_fan(corners: [Spot]) -> List<FlatTriangle> {
  (x0, y0) = corners[0]
  List.filled_by(corners.size - 2, i => {
    ((x1, y1), (x2, y2)) = (corners[i + 1], corners[i + 2])
    sides = [(x1 - x0, y1 - y0), (x2 - x1, y2 - y1), (x0 - x2, y0 - y2)]
    FlatTriangle {
      turn: (x1 - x0) * (y2 - y0) - (y1 - y0) * (x2 - x0),
      longest_squared: sides.map(((x, y)) => x * x + y * y).max() else panic("it has sides"),
    }
  })
}

pub fn FlatTriangle.is_wider(self, size: i128, divisor: i128) -> Bool {
  @turn * @turn * divisor * divisor > size * size * @longest_squared
}

// README.md's tests for a concave face, as they come out for a flat one.
fn is_too_concave(shape: [Spot]) -> Bool {
  triangles = exact_fan(shape)
  size = max(span(shape.map(spot => spot.0)), span(shape.map(spot => spot.1)))
  area = triangles.sum(each => each.turn.abs())
  is_thin = not triangles.any(each => each.is_wider(size, divisor: 10_000))
  if is_thin and 1000 * area <= 2 * size * size { return false }

  largest = triangles.max_by(each => each.turn.abs()) else panic("it isn't empty")
  direction = triangles.sum(each => each.turn)
  fronts = [largest.turn, direction][..if 4 * direction.abs() >= area { 2 } else { 1 }]
  not fronts.any(front => {
    backward = triangles.filter(each => each.turn * front < 0)
    is_small = 1000 * backward.sum(each => each.turn.abs()) <= area
    is_thin_enough = not backward.any(each => each.is_wider(size, divisor: 500))
    if returns_to_a_spot(shape) { backward.is_empty() } else { is_small and is_thin_enough }
  })
}

// Whether a step arrives where the outline has been before, unless it stays on its first to the
// end.
pub fn returns_to_a_spot(shape: [Spot]) -> Bool {
  for i in 1..shape.size {
    is_ending = shape[i..].all(spot => spot == shape[0])
    if shape[i] != shape[i - 1] and shape[..i].has(shape[i]) and not is_ending { return true }
  }

  false
}

pub fn span(numbers: [Int]) -> Int {
  sorted = numbers.sorted()
  sorted[sorted.size - 1] - sorted[0]
}

// A few corners at random, with others along the sides, as near to them as the grid allows.
pub fn with_divided_sides(edit rng: random.Rng, size: Int) -> List<Spot> {
  corners = List.filled_by(rng.between(3, 5), _ => (rng.below(size), rng.below(size)))
  sides_of(corners).flat_map(((from, to)) => {
    steps = 1 + rng.below(1 << rng.below(6))
    List.filled_by(steps, i => {
      (from.0 + (to.0 - from.0) * i / steps, from.1 + (to.1 - from.1) * i / steps)
    })
  })
}

// A few corners at random, with another in the middle of each side, or a step away from there.
pub fn with_halved_sides(edit rng: random.Rng, size: Int) -> List<Spot> {
  halves = List.filled_by(rng.between(3, 4), _ => (rng.below(size / 2), rng.below(size / 2)))
  sides_of(halves).flat_map(((from, to)) => {
    step = if rng.chance(0.4) { rng.between(-2, 2) } else { 0 }
    [(2 * from.0, 2 * from.1), (from.0 + to.0 + step, from.1 + to.1)]
  })
}

// A shape in eighths of a unit.
pub data Placed { written: List<Spot>, stored: List<Spot> }

pub fn Placed.at(start: Spot, shape: [Spot]) -> Placed {
  written = shape.map(((x, y)) => (start.0 + x, start.1 + y))
  Placed { written, stored: written.map(((x, y)) => (as_stored(x), as_stored(y))) }
}

// At any distance from the origin, up to where 32-bit floats only hold even numbers.
pub fn anywhere(edit rng: random.Rng) -> Spot {
  start = List.filled_by(2, _ => rng.between(-1, 1) * (8 << rng.between(19, 24)))
  (start[0], start[1])
}

pub fn Placed.is_too_concave(self) -> Bool { is_too_concave(@written) and is_too_concave(@stored) }

fn as_stored(eighths: Int) -> Int { F32(eighths).to_int() else panic("it's finite") }

// The lines of an OBJ model, with the face in one of the three planes of the axes.
pub fn Placed.text(self, plane: Int) -> Text {
  positions = @written.map(((x, y)) => {
    at = [0.0, F64(x) / 8.0, F64(y) / 8.0]
    "v {at[plane]} {at[(plane + 1) % 3]} {at[(plane + 2) % 3]}\n"
  })

  references = List.filled_by(positions.size, i => "{i - positions.size}")
  positions.join("") + "f {references.join(" ")}\n"
}

// The same outline from another first corner. A step of -1 reverses it.
pub fn restarted(shape: [Spot], first: Int, step: Int) -> List<Spot> {
  List.filled_by(shape.size, i => shape[(first + step * i).floor_mod(shape.size)])
}

pub fn count_flat(shape: [Spot], pieces: [Piece]) -> Int {
  pieces.count(each => turn(shape[each.a], shape[each.b], shape[each.c]) == 0)
}

// Triangles that all face forward, don't overlap, and whose sides add up to the outline cover its
// inside exactly once.
pub fn expect_exact_cut(shape: [Spot], pieces: [Piece]) {
  expect pieces.size == shape.size - 2

  front = front_of(shape)
  triangles = pieces.map(each => [shape[each.a], shape[each.b], shape[each.c]])
  solid = triangles.filter(each => turn(each[0], each[1], each[2]) != 0)
  for i, one in solid {
    expect turn(one[0], one[1], one[2]).sign() == front
    expect solid[..i].all(other => shuts_out(one, other, front) or shuts_out(other, one, front))
  }

  drawn = triangles.flat_map(each => sides_of(each))
  expect sides_of(shape).all(side => drawn.has(side))

  closed = drawn + sides_of(shape.reversed())
  expect closed.map(((from, to)) => (to, from)).sorted() == closed.sorted()
}

fn shuts_out(triangle: [Spot], other: [Spot], front: Int) -> Bool {
  sides_of(triangle).any(((from, to)) => other.all(spot => turn(from, to, spot) * front <= 0))
}

// How many times the outline goes counterclockwise around a spot that isn't on it.
fn winding(shape: [Spot], spot: Spot) -> Int {
  sides_of(shape).sum(((from, to)) => {
    Int(from < spot < to and turn(from, to, spot) > 0)
      - Int(to < spot < from and turn(from, to, spot) < 0)
  })
}

// A dented square with as many small holes as happen to fit. Each seam starts from any corner that
// it can, so many share one, and in no particular order.
pub fn with_holes(edit rng: random.Rng) -> List<Spot> {
  size = rng.between(6, 20)
  var shape: List<Spot> = [
    (0, 0),
    (size / 2, rng.below(size / 2)),
    (size, 0),
    (size, size),
    (0, size),
  ]
  for _ in 0..rng.below(200) {
    (x, y) = (rng.below(size), rng.below(size))
    hole = List.filled_by(rng.between(3, 5), _ => (x + rng.below(4), y + rng.below(4)))
    start = rng.below(shape.size)
    if has_room(shape, hole, seam: (shape[start], hole[0])) {
      clockwise = restarted(hole, first: 0, step: -front_of(hole))
      shape = shape[..start + 1] + clockwise + [hole[0]] + shape[start..]
    }
  }

  shape
}

fn has_room(shape: [Spot], hole: [Spot], seam: (Spot, Spot)) -> Bool {
  if touches_itself(hole) { return false }

  (old_sides, new_sides) = (sides_of(shape), sides_of(hole) + [seam])
  sides = old_sides + new_sides
  hole.all(spot => winding(shape, spot) == 1 and not shape.has(spot))
    and shape.all(spot => winding(hole, spot) == 0)
    and not new_sides.any(first => sides.any(second => sides_cross(first, second)))
    and not sides.any(side => hole.any(spot => is_within(spot, side)))
    and not new_sides.any(side => shape.any(spot => is_within(spot, side)))
}
