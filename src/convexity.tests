import math { tau }
import ./convexity_model { accepts_bent, exact_fan, returns_to_a_spot }
import ./points {
  corners_at, dented_square, flat, in_space, laid_out, notched_floor, on_slope, planes,
}
import ./shapes { GridFace, TinyFace }

// A face *folds* if it can't have its usual cut.
pub fn folds(points: [Point]) -> Bool {
  stored = corners_at(points)
  refuses(List.filled_by(points.size, i => {
    Position { written: points[i], stored: stored[i].position }
  }))
}

fn on_circle(step: Int, steps: Int) -> (F64, F64) {
  angle = tau * F64(step) / F64(steps)
  (angle.cos(), angle.sin())
}

test "darts, bow ties and stars fold, at any scale and in either direction" {
  dart = [(0.0, 0.0), (2.0, 1.0), (4.0, 0.0), (2.0, 3.0)]
  bow_tie = [(0.0, 0.0), (1.0, 0.0), (0.0, 1.0), (1.0, 1.0)]
  star = List.filled_by(5, i => on_circle(2 * i, 5))
  scale = each(1e-30, 1.0, -1.0, 1e30)
  for shape in [flat(dart), flat(bow_tie), flat(star), flat(dart, z: 1e7)] {
    expect folds(shape.map(each => vec3(each.x * scale, each.y * scale.abs(), each.z)))
  }
}

test "a face that's bent, has no area or has a rounded corner on one side doesn't fold" {
  expect not folds([
    vec3(0.0, 0.0, 0.0),
    vec3(1.0, 0.0, 0.3),
    vec3(1.0, 1.0, 0.0),
    vec3(0.0, 1.0, 0.3),
  ])
  expect not folds(flat([(0.0, 0.0), (2.0, 2.0), (1.0, 1.0), (0.0, 0.0)]))
  expect not folds(flat([(0.0, 0.0), (1.0, 0.3334), (3.0, 1.0), (0.0, 1.0)]))
}

// Each side has a corner in its middle, which rounding moves in or out.
test "a convex face never folds, wherever it is and whichever corner is first" (
  extra_sides: u8,
  first: u8,
  tilt: (i8, i8),
  center: (i16, i16, i16),
  size: u8,
) {
  sides = 3 + Int(extra_sides)
  radius = (F64(size) + 1.0) / 64.0
  expect not folds(List.filled_by(2 * sides, i => {
    from = on_circle((i + first) / 2, sides)
    to = on_circle((i + first + 1) / 2, sides)
    (x, y) = ((from.0 + to.0) / 2.0, (from.1 + to.1) / 2.0)
    vec3(x, y, (x * F64(tilt.0) + y * F64(tilt.1)) / 16.0).scale(radius)
      + vec3(F64(center.0), F64(center.1), F64(center.2))
  }))
}

test "a sliver may face backward up to 0.1% of the face's area, and no more" {
  plane = each(planes)
  side = each(1e-20, 1.0, 1e20)
  expect not folds(laid_out(dented_square(side, depth: 0.00199 * side), plane))
  expect folds(laid_out(dented_square(side, depth: 0.00201 * side), plane))
}

test "slivers add up" {
  // Each dent is 0.075% of the square.
  bottom = (500.0, 1.5)
  left = (1.5, 500.0)
  corners = [(1000.0, 0.0), (1000.0, 1000.0), (0.0, 1000.0)]
  expect not folds(flat([(0.0, 0.0), bottom] + corners))
  expect not folds(flat([(0.0, 0.0)] + corners + [left]))
  expect folds(flat([(0.0, 0.0), bottom] + corners + [left]))
}

// From 2^23 on, 32-bit floats only hold whole numbers. With a side of 64, 0.1% of the area is a
// dent of 0.128.
test "far from the origin, a dent is excused only if it's a sliver as written or as stored" {
  plane = each(planes)
  low = each(8_388_608.0, -8_388_700.0)
  expect folds(laid_out(dented_square(64.0, depth: each(1.0, 2.0, 3.0), low), plane))

  // Each of these is stored with a dent of 1.
  expect not folds(laid_out(dented_square(64.0, depth: 0.127, low: low + 0.4), plane))
  expect folds(laid_out(dented_square(64.0, depth: 0.129, low: low + 0.4), plane))

  // This one is stored with none.
  expect not folds(laid_out(dented_square(64.0, depth: 0.4, low), plane))
}

test "rounding along a side doesn't excuse a dent across it" {
  moved = dented_square(64.0, depth: 0.25).map(((x, y)) => (x + 8_388_608.0, y))
  expect folds(laid_out(moved, each(planes)))
}

// The model uses exact integers. On a grid this small, any triangle is more than a sliver.
test "a face folds just if its triangles wind both ways" (corners: GridFace, tilt: (i8, i8)) {
  turns = exact_fan(corners.map(((x, y)) => (Int(x), Int(y)))).map(each => each.turn)
  points = corners.map(((x, y)) => vec3(F64(x), F64(y), F64(x * tilt.0 + y * tilt.1) / 16.0))
  expect folds(points) == (turns.any(turn => turn > 0) and turns.any(turn => turn < 0))
}

// In 64ths of a square's side, so one corner may be two sides above another.
type Height = Int where 0 <= it <= 128

test "a square of rough terrain never folds, whichever corner is first and whichever way is up" (
  heights: [Height; 4],
  place: (i16, i16, i16),
  first: u8,
) {
  square = [(0, 0), (1, 0), (1, 1), (0, 1)]
  step = each(1, -1)
  up = each(0..3)
  expect not folds(List.filled_by(4, i => {
    corner = (first + step * i).floor_mod(4)
    (x, y) = square[corner]
    at = [F64(x + place.0), F64(y + place.1), F64(heights[corner]) / 64.0 + F64(place.2)]
    vec3(at[up], at[(up + 1) % 3], at[(up + 2) % 3])
  }))
}

test "a bent face folds just if the rule refuses it, wherever it is" (faces: List<TinyFace>) {
  start = each(0, 8_388_608)
  for corners in faces {
    points = corners.map(at => vec3(F64(start + at[0]), F64(start + at[1]), F64(start + at[2])))
    expect folds(points) == not accepts_bent(corners)
  }
}

test "a face needn't agree with its largest triangle, if it agrees with its direction" {
  expect not folds(in_space([(0, 0, 18), (64, 0, 0), (64, 64, 115), (0, 64, 0)]))
  expect not folds(in_space([(0, 0, 0), (1, 0, 0), (0, 1, 0), (1, 0, 1)]))
}

test "a face that agrees with its largest triangle needn't meet the rule for its direction" {
  // The normals are (4, 0, 0), (0, 2, 0) and (0, -1, 0), and the last faces against their sum.
  expect not folds(in_space([(0, 0, 0), (0, 2, 1), (0, 0, 2), (1, 0, 1), (1, 0, 2)]))

  // The pleats cancel out, and leave a sum that's a fifth of the area.
  pleat = [(1, 0, 1), (0, 0, 2)]
  expect not folds(in_space([(0, 0, 0), (0, 2, 1), (0, 0, 2)] + pleat.repeat(4)))
}

test "a face's direction has to be a quarter as long as its area, at any scale" {
  // The limit for this saddle is a height of the square root of 7.5, or 2.738613 sides.
  scale = each(1e-30, 1.0, -1.0, 1e30)
  height = each(273_861, 273_862)
  saddle = in_space([(0, 0, 0), (100_000, 0, height), (100_000, 100_000, 0), (0, 100_000, height)])
  expect folds(saddle.map(corner => corner.scale(scale))) == (height == 273_862)
}

test "exactly a quarter is enough" {
  // The normals' lengths are 15 and 17, and their sum's is 8.
  expect not folds(in_space([(0, 0, 0), (3, 3, 4), (0, 3, 4), (3, -2, 0)]))

  // Here they're 6, 9, 9 and 6 times the square root of 2, which floats don't add up exactly.
  expect not folds(in_space([(0, 0, 0), (-3, -2, -2), (3, 0, 0), (0, -3, 3), (3, -3, 3)]))
}

// From above it's a dented square. Its second and fourth corners are raised by the length of a
// side.
fn dented_saddle(side: F64, depth: F64, low: F64 = 0.0) -> List<Point> {
  square = dented_square(side, depth, low)
  heights = [0.0, side / 2.0, side, 0.0, side]
  List.filled_by(5, i => vec3(square[i].0, square[i].1, heights[i]))
}

test "a sharply bent face has the same allowance for slivers, as written or as stored" {
  expect not folds(dented_saddle(1000.0, depth: 1.99))
  expect folds(dented_saddle(1000.0, depth: 2.01))

  low = each(8_388_608.0, -8_388_700.0)
  expect folds(dented_saddle(64.0, depth: each(1.0, 2.0, 3.0), low))
  expect not folds(dented_saddle(64.0, depth: 0.127, low: low + 0.4))
  expect folds(dented_saddle(64.0, depth: 0.129, low: low + 0.4))
  expect not folds(dented_saddle(64.0, depth: 0.4, low))
}

test "a sliver is allowed even if it's the face's largest triangle" {
  // A half disk, with the middle of its straight side pushed in. 0.1% of its area is 0.00157.
  arc = List.filled_by(4000, i => on_circle(i, 8000))
  expect not folds(flat([(-1.0, 0.0), (0.0, 0.0015)] + arc))
  expect folds(flat([(-1.0, 0.0), (0.0, 0.0016)] + arc))
}

type FloorSide = Int where 50 <= it <= 2500

// The floor's outline wanders about near its first corner, and then goes back to it, or misses it
// by a gap that's too small to change any area. As a saddle, the face can only be accepted by its
// direction, which is straight up.
test "backward triangles are excused just if they're small and thin, and the face never comes back" (
  floors: List<(GridFace, FloorSide, FloorSide)>,
) {
  gap = each(0.0, -1e-30)  // On this side, it adds no backward triangle.
  for (detour, length, depth) in floors {
    start = [(0, 0)] + detour.map(((x, y)) => (Int(x), Int(y)))
    outside = [(length, 0), (length, depth), (0, depth)]
    triangles = exact_fan(start + [(0, 0)] + outside)
    backward = triangles.filter(each => each.turn < 0)
    is_small = 1000 * backward.sum(each => -each.turn) <= triangles.sum(each => each.turn.abs())
    has_allowance =
      not returns_to_a_spot(start + (if gap == 0.0 { [(0, 0)] } else { [] }) + outside)
    for rise in [0, 2 * min(length, depth)] {
      size = max(max(length, depth), rise)
      is_thin = not backward.any(each => each.is_wider(size, divisor: 500))
      is_excused = if has_allowance { is_small and is_thin } else { backward.is_empty() }
      rest = in_space([(length, 0, rise), (length, depth, 0), (0, depth, rise)])
      face = on_slope(start) + [vec3(gap, 0.0, 0.0)] + rest
      expect folds(face) == not is_excused
    }
  }
}

test "a sliver may be 1/500 of the face's size wide, and no more" {
  plane = each(planes)
  scale = F64(2).powi(each(-100, 0, 100))
  depth = each(1.0, 1.000001)
  floor = notched_floor(depth).map(((x, y)) => (x * scale, y * scale))
  expect folds(laid_out(floor, plane)) == (depth > 1.0)
}

test "a face that repeats a position straight away, or ends on its first, keeps its allowance" {
  floor = notched_floor(depth: 0.5)
  at = each(0..floor.size)
  ending = [floor[0]].repeat(each(0..3))
  expect not folds(flat(floor[..at + 1] + floor[at..] + ending))
}

test "a face that comes back to any position has no allowance, even if it writes 0 as -0" {
  floor = notched_floor(depth: 0.5)
  expect folds(flat(floor + [(0.0, 250.0), (each(0.0, -0.0), 500.0)]))
  expect folds(flat(floor + [(each(0.0, -0.0), 0.0), (0.0, 250.0)]))
  expect not folds(flat(floor + [(0.0, 250.0), (0.0, 499.0)]))
}

test "a face that comes back only as it's stored, or that has no area, is kept" {
  expect not folds(flat(notched_floor(depth: 0.5) + [(0.0, 250.0), (0.0, 500.000001)]))
  expect not folds(flat([(0.0, 0.0), (9999.0, 0.0), (5000.0, 0.1), (9999.0, 0.0), (1.0, 0.0)]))
}

test "far from the origin, a sliver may be no wider" {
  // Both notches are stored 2 deep.
  depth = each(1.0, 1.000001)
  floor = notched_floor(depth).map(((x, y)) => (x, y + 8_388_608.5))
  expect folds(laid_out(floor, each(planes))) == (depth > 1.0)

  low = 8_388_608.0
  expect folds(flat(dented_square(512.0, depth: each(2.0, 3.0), low)))
  expect folds(dented_saddle(512.0, depth: each(2.0, 3.0), low))
}

test "a wide triangle at right angles to the face's direction isn't backward" {
  // The first two normals lie along x, and the last two cancel them out, though not in floats.
  for step in 1..100 {
    (b, c) = (vec3(0.0, 0.0001 * F64(step), 0.0), vec3(0.0, 0.7, 0.7))
    across = vec3(1.0, 0.0, 0.0)
    expect not folds([vec3(0.0, 0.0, 0.0), b, c, vec3(0.0, 0.1, 0.9), c + across, b + across])
  }
}

type Stops = List<u8> where 2 <= it.size <= 6

test "corners along a line never fold, in any order, when they're printed to six decimals" (
  stops: Stops,
  slope: (i8, i8),
  first: u8,
) {
  steps = [u8(0), 255] + stops
  expect not folds(List.filled_by(steps.size, i => {
    along = F64(steps[(i + first) % steps.size]) / 255.0
    exact = vec3(1.0, F64(slope.0) / 21.0, F64(slope.1) / 21.0).scale(along)
    exact.map(number => (number * 1e6).round() / 1e6)
  }))
}

type Stretch = Int where 1 <= it <= 20_000

test "a stretched face folds just if it winds both ways and still has a wide triangle" (
  faces: List<(GridFace, Stretch)>,
) {
  for (face, stretch) in faces {
    corners = face.map(((x, y)) => (x * stretch, Int(y)))
    spans = corners.flat_map(a => corners.map(b => max(a.0 - b.0, a.1 - b.1)))
    size = spans.max() else panic("it has corners")
    triangles = exact_fan(corners)
    has_area = triangles.any(each => each.is_wider(size, divisor: 10_000))
    winds_both_ways = triangles.any(each => each.turn > 0) and triangles.any(each => each.turn < 0)
    expect folds(on_slope(corners)) == (has_area and winds_both_ways)
  }
}

test "a face has no area up to a width of 1/10,000 of its size, and no more" {
  scale = F64(2).powi(each(-100, 0, 100))
  width = each(1.0, 1.000001)
  bow_tie = [(0.0, 0.0), (3000.0, 0.5), (10_000.0, 0.0), (7000.0, width)]
  face = bow_tie.map(((x, y)) => (x * scale, y * scale))
  expect folds(laid_out(face, each(planes))) == (width > 1.0)
}

test "thin triangles have no area up to 1/1,000 of the face's size squared, and no more" {
  // The face goes back and forth over one triangle. At a width of 0.5, each of the 40 covers 2,500.
  scale = F64(2).powi(each(-100, 0, 100))
  width = each(0.5, 0.500001)
  low = (10_000.0 * scale, 0.0)
  high = (10_000.0 * scale, width * scale)
  face = [(0.0, 0.0), low] + [high, low].repeat(20)
  expect folds(laid_out(face, each(planes))) == (width > 0.5)
}
