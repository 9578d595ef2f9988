// Faces as lists of points, for the tests that judge or recut one.
import vectors { vec3 }
import ./flat_judge { Spot }
import ./geometry { Point }
import ./samples { xyz }
import ./vertex { Vertex }

pub fn corners_at(points: [Point]) -> List<Vertex> {
  points.map(each => each.to_f32()).map(at => Vertex { position: xyz(at.x, at.y, at.z) })
}

pub fn flat(points: [(F64, F64)], z: F64 = 0.0) -> List<Point> {
  points.map(((x, y)) => vec3(x, y, z))
}

pub fn in_space(points: [(Int, Int, Int)]) -> List<Point> {
  points.map(((x, y, z)) => vec3(F64(x), F64(y), F64(z)))
}

// A flat face, whose height is x times the first tilt plus y times the second.
pub fn on_slope(shape: [Spot], tilt: (i8, i8) = (0, 0)) -> List<Point> {
  in_space(shape.map(((x, y)) => (x, y, x * tilt.0 + y * tilt.1)))
}

// Lays a flat shape in the plane of two axes, at a place on the third that shouldn't matter.
pub fn laid_out(points: [(F64, F64)], axes: (Size, Size)) -> List<Point> {
  points.map(((x, y)) => {
    var at = [1e9; 3]
    at[axes.0] = x
    at[axes.1] = y
    vec3(at[0], at[1], at[2])
  })
}

pub const planes: List<(Size, Size)> = [(0, 1), (1, 0), (0, 2), (2, 0), (1, 2), (2, 1)]

// A square that starts at `low` on the y axis, with the middle of that side pushed in. Its first
// triangle is the dent, which faces backward and covers `depth / (2 * side)` of the square.
pub fn dented_square(side: F64, depth: F64, low: F64 = 0.0) -> List<(F64, F64)> {
  [(0.0, low), (side / 2.0, low + depth), (side, low), (side, low + side), (0.0, low + side)]
}

// The notch's backward triangle is as wide as the notch is deep, and covers far less than 0.1%.
pub fn notched_floor(depth: F64) -> List<(F64, F64)> {
  [(0.0, 0.0), (8.0, depth), (16.0, 0.0), (400.0, 0.0), (400.0, 500.0), (0.0, 500.0)]
}
