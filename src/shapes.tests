// Shapes that the tests draw at random.
import random
import ./flat_judge { Spot, front_of, is_within, sides_cross, sides_of, touches_itself, winding }

type GridLine = Int where 0 <= it <= 7
pub type GridFace = List<(GridLine, GridLine)> where 3 <= it.size <= 8

// Faces in space, whose corners are often in a line or at one point.
type CubeLine = Int where -3 <= it <= 3
pub type CubeFace = List<[CubeLine; 3]> where 3 <= it.size <= 6

// These are in a cube so small that the allowance for slivers excuses no triangle.
type TinyLine = Int where 0 <= it <= 2
pub type TinyFace = List<[TinyLine; 3]> where 4 <= it.size <= 6

// The same outline from another first corner. A step of -1 reverses it.
pub fn restarted(shape: [Spot], first: Int, step: Int) -> List<Spot> {
  List.filled_by(shape.size, i => shape[(first + step * i).floor_mod(shape.size)])
}

// A few corners at random, with others along the sides, as near to them as the grid allows.
pub fn with_divided_sides(edit rng: random.Rng, size: Int) -> List<Spot> {
  corners = List.filled_by(rng.between(3, 5), _ => (rng.below(size), rng.below(size)))
  sides_of(corners).flat_map(((from, to)) => {
    steps = 1 + rng.below(1 << rng.below(6))
    List.filled_by(steps, i => {
      (from.0 + (to.0 - from.0) * i / steps, from.1 + (to.1 - from.1) * i / steps)
    })
  })
}

// A few corners at random, with another in the middle of each side, or a step away from there.
pub fn with_halved_sides(edit rng: random.Rng, size: Int) -> List<Spot> {
  halves = List.filled_by(rng.between(3, 4), _ => (rng.below(size / 2), rng.below(size / 2)))
  sides_of(halves).flat_map(((from, to)) => {
    step = if rng.chance(0.4) { rng.between(-2, 2) } else { 0 }
    [(2 * from.0, 2 * from.1), (from.0 + to.0 + step, from.1 + to.1)]
  })
}

// A dented square with as many small holes as happen to fit. Each seam starts from any corner that
// it can, so many share one, and in no particular order.
pub fn with_holes(edit rng: random.Rng) -> List<Spot> {
  size = rng.between(6, 20)
  var shape: List<Spot> = [
    (0, 0),
    (size / 2, rng.below(size / 2)),
    (size, 0),
    (size, size),
    (0, size),
  ]
  for _ in 0..rng.below(200) {
    (x, y) = (rng.below(size), rng.below(size))
    hole = List.filled_by(rng.between(3, 5), _ => (x + rng.below(4), y + rng.below(4)))
    start = rng.below(shape.size)
    if has_room(shape, hole, seam: (shape[start], hole[0])) {
      clockwise = restarted(hole, first: 0, step: -front_of(hole))
      shape = shape[..start + 1] + clockwise + [hole[0]] + shape[start..]
    }
  }

  shape
}

fn has_room(shape: [Spot], hole: [Spot], seam: (Spot, Spot)) -> Bool {
  if touches_itself(hole) { return false }

  (old_sides, new_sides) = (sides_of(shape), sides_of(hole) + [seam])
  sides = old_sides + new_sides
  hole.all(spot => winding(shape, spot) == 1 and not shape.has(spot))
    and shape.all(spot => winding(hole, spot) == 0)
    and not new_sides.any(first => sides.any(second => sides_cross(first, second)))
    and not sides.any(side => hole.any(spot => is_within(spot, side)))
    and not new_sides.any(side => shape.any(spot => is_within(spot, side)))
}

// A shape in eighths of a unit.
pub data Placed { written: List<Spot>, stored: List<Spot> }

pub fn Placed.at(start: Spot, shape: [Spot]) -> Placed {
  written = shape.map(((x, y)) => (start.0 + x, start.1 + y))
  Placed { written, stored: written.map(((x, y)) => (as_stored(x), as_stored(y))) }
}

fn as_stored(eighths: Int) -> Int { F32(eighths).to_int() else panic("it's finite") }

// At any distance from the origin, up to where 32-bit floats only hold even numbers.
pub fn anywhere(edit rng: random.Rng) -> Spot {
  start = List.filled_by(2, _ => rng.between(-1, 1) * (8 << rng.between(19, 24)))
  (start[0], start[1])
}
