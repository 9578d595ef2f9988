// A slow, plain judge of flat outlines on a grid, and of their cuts.
import ./cuts { Piece }

pub type Spot = (Int, Int)

pub fn turn(a: Spot, b: Spot, c: Spot) -> Int {
  (b.0 - a.0) * (c.1 - a.1) - (b.1 - a.1) * (c.0 - a.0)
}

pub fn sides_of(shape: [Spot]) -> List<(Spot, Spot)> {
  List.filled_by(shape.size, i => (shape[i], shape[(i + 1) % shape.size]))
}

// 1 if the outline runs counterclockwise, and -1 if it runs clockwise.
pub fn front_of(shape: [Spot]) -> Int {
  sides_of(shape).sum(((from, to)) => turn((0, 0), from, to)).sign()
}

// Whether the spot is on the side, and isn't one of its ends.
pub fn is_within(spot: Spot, side: (Spot, Spot)) -> Bool {
  turn(side.0, side.1, spot) == 0 and (side.0 < spot < side.1 or side.1 < spot < side.0)
}

pub fn sides_cross(first: (Spot, Spot), second: (Spot, Spot)) -> Bool {
  ((a, b), (c, d)) = (first, second)
  turn(a, b, c) * turn(a, b, d) < 0 and turn(c, d, a) * turn(c, d, b) < 0
}

pub fn crosses_itself(shape: [Spot]) -> Bool {
  sides = sides_of(shape)
  sides.any(first => sides.any(second => sides_cross(first, second)))
}

pub fn touches_itself(shape: [Spot]) -> Bool {
  crosses_itself(shape)
    or Set.of(shape).size < shape.size
    or sides_of(shape).any(side => shape.any(spot => is_within(spot, side)))
}

// How many times the outline goes counterclockwise around a spot that isn't on it.
pub fn winding(shape: [Spot], spot: Spot) -> Int {
  sides_of(shape).sum(((from, to)) => {
    Int(from < spot < to and turn(from, to, spot) > 0)
      - Int(to < spot < from and turn(from, to, spot) < 0)
  })
}

pub fn usual_cut(shape: [Spot]) -> List<Piece> {
  List.filled_by(shape.size - 2, i => Piece { a: 0, b: i + 1, c: i + 2 })
}

pub fn count_flat(shape: [Spot], pieces: [Piece]) -> Int {
  pieces.count(each => turn(shape[each.a], shape[each.b], shape[each.c]) == 0)
}

// Triangles that all face forward, don't overlap, and whose sides add up to the outline cover its
// inside exactly once.
pub fn expect_exact_cut(shape: [Spot], pieces: [Piece]) {
  expect pieces.size == shape.size - 2

  front = front_of(shape)
  triangles = pieces.map(each => [shape[each.a], shape[each.b], shape[each.c]])
  solid = triangles.filter(each => turn(each[0], each[1], each[2]) != 0)
  for i, one in solid {
    expect turn(one[0], one[1], one[2]).sign() == front
    expect solid[..i].all(other => shuts_out(one, other, front) or shuts_out(other, one, front))
  }

  drawn = triangles.flat_map(each => sides_of(each))
  expect sides_of(shape).all(side => drawn.has(side))

  closed = drawn + sides_of(shape.reversed())
  expect closed.map(((from, to)) => (to, from)).sorted() == closed.sorted()
}

fn shuts_out(triangle: [Spot], other: [Spot], front: Int) -> Bool {
  sides_of(triangle).any(((from, to)) => other.all(spot => turn(from, to, spot) * front <= 0))
}
