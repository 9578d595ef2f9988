import math { tau }
import ./samples { numbered, triangle, xyz }

test "a face is cut from its first corner" {
  expect fan([numbered(1), numbered(2), numbered(3)]) == [triangle(1, 2, 3)]
  expect fan(List.filled_by(5, i => numbered(i)))
    == [triangle(0, 1, 2), triangle(0, 2, 3), triangle(0, 3, 4)]
}

fn folds(points: [Vec3<F64>]) -> Bool {
  corners = points.map(each => each.to_f32()).map(at => Vertex { position: xyz(at.x, at.y, at.z) })
  is_folded(fan(corners))
}

fn flat(points: [(F64, F64)], z: F64 = 0.0) -> List<Vec3<F64>> {
  points.map(((x, y)) => vec3(x, y, z))
}

fn on_circle(step: Int, steps: Int) -> (F64, F64) {
  angle = tau * F64(step) / F64(steps)
  (angle.cos(), angle.sin())
}

test "darts, bow ties and stars fold, at any scale and in either direction" {
  dart = [(0.0, 0.0), (2.0, 1.0), (4.0, 0.0), (2.0, 3.0)]
  bow_tie = [(0.0, 0.0), (1.0, 0.0), (0.0, 1.0), (1.0, 1.0)]
  star = List.filled_by(5, i => on_circle(2 * i, 5))
  scale = each(1e-30, 1.0, -1.0, 1e30)
  for shape in [flat(dart), flat(bow_tie), flat(star), flat(dart, z: 1e7)] {
    expect folds(shape.map(each => vec3(each.x * scale, each.y * scale.abs(), each.z)))
  }
}

test "a face that's bent, has no area or has a rounded corner on one side doesn't fold" {
  expect not folds([
    vec3(0.0, 0.0, 0.0),
    vec3(1.0, 0.0, 0.3),
    vec3(1.0, 1.0, 0.0),
    vec3(0.0, 1.0, 0.3),
  ])
  expect not folds(flat([(0.0, 0.0), (2.0, 2.0), (1.0, 1.0), (0.0, 0.0)]))
  expect not folds(flat([(0.0, 0.0), (1.0, 0.3334), (3.0, 1.0), (0.0, 1.0)]))
}

// Each side has a corner in its middle, which rounding moves in or out.
test "a convex face never folds, wherever it is and whichever corner is first" (
  extra_sides: u8,
  first: u8,
  tilt: (i8, i8),
  center: (i16, i16, i16),
  size: u8,
) {
  sides = 3 + Int(extra_sides)
  radius = (F64(size) + 1.0) / 64.0
  expect not folds(List.filled_by(2 * sides, i => {
    from = on_circle((i + first) / 2, sides)
    to = on_circle((i + first + 1) / 2, sides)
    (x, y) = ((from.0 + to.0) / 2.0, (from.1 + to.1) / 2.0)
    vec3(x, y, (x * F64(tilt.0) + y * F64(tilt.1)) / 16.0).scale(radius)
      + vec3(F64(center.0), F64(center.1), F64(center.2))
  }))
}
