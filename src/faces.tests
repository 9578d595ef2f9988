import random
import ./convexity { folds }
import ./convexity_model { exact_fan }
import ./flat_judge { Spot, count_flat, expect_exact_cut, touches_itself, usual_cut }
import ./points { corners_at, dented_square, in_space, laid_out, notched_floor, on_slope, planes }
import ./samples { uv }
import ./shapes { GridFace, restarted, with_holes }

fn is_recut(points: [Point]) -> Bool { recut(corners_at(points)) is not none }

test "a flat face that never touches itself is recut just if its fan winds both ways" (
  faces: List<GridFace>,
  tilt: (i8, i8),
) {
  for face in faces {
    shape = face.map(((x, y)) => (Int(x), Int(y)))
    turns = exact_fan(shape).map(each => each.turn)
    winds_both_ways = turns.any(turn => turn > 0) and turns.any(turn => turn < 0)
    if not (winds_both_ways and touches_itself(shape)) {
      expect is_recut(on_slope(shape, tilt)) == winds_both_ways
    }
  }
}

test "a face with holes is covered exactly once, in any plane and at any scale" (
  seed: u32,
  tilt: (i8, i8),
) {
  var rng = random.new(seed)
  shape = restarted(with_holes(edit rng), first: rng.below(100), step: 2 * rng.below(2) - 1)
  (up, scale) = (rng.below(3), F64(2).powi(rng.between(-149, 110)))
  found = recut(corners_at(shape.map(((x, y)) => {
    at = [F64(x), F64(y), F64(x * tilt.0 + y * tilt.1)]
    vec3(at[up], at[(up + 1) % 3], at[(up + 2) % 3]).scale(scale)
  })))

  expect_exact_cut(shape, found else usual_cut(shape))
  if found is some(new) { expect count_flat(shape, new) == 0 }
}

test "a notch is recut however small it is, and however far from the origin" {
  plane = each(planes)
  expect is_recut(laid_out(notched_floor(each(1.0, 1e-45)), plane))
  expect not is_recut(laid_out(notched_floor(each(0.0, -1e-45)), plane))
  expect is_recut(laid_out(dented_square(64.0, depth: 1.0, low: 8_388_608.0), plane))
}

test "a notch is recut even if 64-bit floats would lose it" {
  depth = each(-1e-30, 0.0, 1e-30)
  face = [(-1.0, -1.0), (0.0, depth), (1.0, 1.0), (-1.0, 1.0)]
  expect is_recut(laid_out(face, each(planes))) == (depth > 0.0)
}

test "a face that counts as having no area isn't recut" {
  width = each(1.0, 1.000001)
  dart = [(0.0, 0.0), (3000.0, 0.25), (10_000.0, 0.0), (7000.0, width)]
  expect is_recut(laid_out(dart, each(planes))) == (width > 1.0)
}

// A fan's triangle is no wider than its outer side.
test "an L has area, even if its sides are all under 1/10,000 of its size" {
  floor = on_slope([(2, 0), (2, 1), (1, 1), (1, 2), (0, 2), (0, 0)])
  steps = 11_000
  fine = List.filled_by(6 * steps, i => {
    floor[i / steps].mix(floor[(i / steps + 1) % 6], F64(i % steps) / F64(steps))
  })

  expect is_recut(fine) and folds(fine)
}

test "a bent face is recut if a triangle faces against its direction, but not if it's edge on" {
  // The first triangle stands upright when the depth is 0, and the direction is straight up.
  depth = each(0, 1)
  face = [(0, 0, 0), (4, depth, 1), (8, 0, 0), (8, 8, 0), (4, 8, 1), (0, 8, 0)]
  expect is_recut(in_space(face)) == (depth == 1)
}

test "the rule of the quarter is judged on the new triangles" {
  // This dart has only one cut. Its limit is a height of the square root of 15, or 3.872983.
  height = each(387_298, 387_299)
  dart = [(-100_000, -100_000, height), (0, 0, 0), (100_000, -100_000, height), (0, 100_000, 0)]
  expect is_recut(in_space(dart)) == (height == 387_298)

  // A thin L's fan mostly cancels out.
  expect is_recut(on_slope([(99, 0), (99, 1), (1, 1), (1, 99), (0, 99), (0, 0)]))
}

test "corners that share a position may differ, unless their seams are out of order" {
  high: List<Spot> = [(0, 0), (2, 5), (2, 7), (4, 7), (2, 5)]
  low: List<Spot> = [(0, 0), (5, 2), (7, 4), (7, 4), (7, 2), (5, 2)]
  is_in_order = each(true, false)
  shape = (if is_in_order { high + low } else { low + high }) + [(0, 0), (9, 0), (9, 9), (0, 9)]
  plain = corners_at(on_slope(shape))
  expect recut(plain) is not none

  marked = List.filled_by(plain.size, i => Vertex { ..plain[i], uv: uv(F32(i), 0.0) })
  expect (recut(marked) is not none) == is_in_order
}

fn passes_quick_test(corners: [Vertex]) -> Bool {
  surely_fans_forward(corners.map(each => each.position.point()))
}

test "the quick test never passes a backward triangle, among numbers of very different sizes" (
  seed: u32,
) {
  var rng = random.new(seed)
  for _ in 0..200 {
    sizes = List.filled_by(2, _ => F64(2).powi(rng.between(-149, 125)))
    corners = corners_at(List.filled_by(rng.between(4, 5), _ => {
      at = List.filled_by(3, _ => F64(rng.between(-1, 2)) * sizes[rng.below(2)])
      vec3(at[0], at[1], at[2])
    }))

    seen = Outline.of(corners.map(each => each.position)) else continue
    expect not (passes_quick_test(corners) and fans_backward(seen))
  }
}

test "the quick test passes a convex face with repeats and with corners in a line" (
  tilt: (i8, i8),
) {
  diamond = [(0, 0), (1, 1), (3, 3), (3, 3), (1, 5), (0, 6), (-3, 3), (-1, 1)]
  shape = restarted(diamond, first: each(0..8), step: 1)
  expect passes_quick_test(corners_at(on_slope(shape, tilt)))
}
