import random
import ./flat_judge {
  Spot, count_flat, crosses_itself, expect_exact_cut, sides_cross, touches_itself,
}
import ./samples { xyz }
import ./shapes { restarted, with_holes }

fn cut_of(shape: [Spot]) -> List<Piece>? {
  cut(try Outline.of(shape.map(((x, y)) => xyz(F32(x), F32(y), 0.0))))
}

fn expect_cut(shape: [Spot], flat_pieces: Int = 0) {
  pieces = cut_of(shape) else panic("{shape} wasn't cut")
  expect_exact_cut(shape, pieces)
  expect count_flat(shape, pieces) == flat_pieces
}

// An outline that only touches itself may be left uncut, but is never cut wrongly.
fn expect_right_verdict(shape: [Spot]) {
  if not touches_itself(shape) {
    expect_cut(shape)
  } else if cut_of(shape) is some(pieces) {
    expect not crosses_itself(shape)
    expect_exact_cut(shape, pieces)
  }
}

test "corners in a line leave no triangle without area" {
  floor = [(0, 0), (1, 0), (2, 0), (2, 1), (1, 1), (1, 2), (0, 2), (0, 1)]
  expect_cut(restarted(floor, first: each(0..8), step: each(1, -1)))
}

test "every outline of five corners on a grid of nine gets the right verdict" {
  for number in 0..9.pow(5) {
    expect_right_verdict(List.filled_by(5, i => (number / 9.pow(i) % 3, number / 9.pow(i) / 3 % 3)))
  }
}

test "a scribble gets the right verdict at each step of its untangling" (seed: u32) {
  var rng = random.new(seed)
  grid = rng.between(3, 24)
  var shape = List.filled_by(rng.between(4, grid + 6), _ => (rng.below(grid), rng.below(grid)))
  expect_right_verdict(shape)
  while crosses_itself(shape) {
    shape = restarted(shape, first: 1, step: 1)
    for i in 3..shape.size {
      if sides_cross((shape[0], shape[1]), (shape[i - 1], shape[i])) {
        shape[1..i].reverse()
        expect_right_verdict(shape)
      }
    }
  }
}

test "holes are left open, from any first corner, and only a repeat makes a flat triangle" (
  seed: u32,
) {
  var rng = random.new(seed)
  var shape = with_holes(edit rng)
  repeats = rng.below(4)
  for _ in 0..repeats {
    at = rng.below(shape.size)
    shape.insert(at, shape[at])
  }

  for step in [1, -1] {
    expect_cut(restarted(shape, first: rng.below(shape.size), step), flat_pieces: repeats)
  }
}

const wall: List<Spot> = [(9, 0), (9, 9), (0, 9), (0, 0)]
const high_window: List<Spot> = [(2, 5), (2, 7), (4, 7), (2, 5)]
const low_window: List<Spot> = [(5, 2), (7, 4), (7, 2), (5, 2)]

test "a seam may bend, and branch where it does" {
  shape = wall + [(2, 2)] + high_window + [(2, 2)] + low_window + [(2, 2), (0, 0)]
  expect_cut(restarted(shape, first: each(0..16), step: each(1, -1)))
}

test "where seams leave a point in order, each side keeps its own two corners" {
  windows = high_window + [(0, 0)] + low_window + [(0, 0)]
  shape = restarted(wall + windows, first: each(0..14), step: each(1, -1))
  pieces = cut_of(shape) else panic("it wasn't cut")
  drawn = pieces.flat_map(each => [(each.a, each.b), (each.b, each.c), (each.c, each.a)])
  for i in 0..shape.size { expect drawn.has((i, (i + 1) % shape.size)) }
}

test "a hole that runs the wrong way, or lies where there's no face, isn't cut" {
  large = [(1, 1), (1, 8), (8, 8), (8, 1), (1, 1)]
  holes: List<List<Spot>> = [
    high_window.reversed(),
    large + high_window + [(1, 1)],
    high_window.map(((x, y)) => (x - 9, y)),
    high_window + [(0, 0)] + high_window,
  ]

  for hole in holes { expect cut_of(wall + hole + [(0, 0)]) is none }
}

test "seams that cross aren't cut, even if they do so at a corner" {
  bend: List<Spot> = each([], [(4, 1)])
  shape = wall
    + [(3, 0)]
    + bend
    + low_window
    + bend
    + [(3, 0), (5, 0)]
    + bend
    + high_window
    + bend
    + [(5, 0)]
  expect cut_of(shape) is none
}

test "an outline with holes gets the right verdict when a corner is moved" (seed: u32) {
  var rng = random.new(seed)
  shape = with_holes(edit rng)
  for from in rng.sample(shape, 5) {
    to = if rng.chance(0.5) {
      shape[rng.below(shape.size)]
    } else {
      (from.0 + rng.between(-2, 2), from.1 + rng.between(-2, 2))
    }

    expect_right_verdict(shape.map(spot => if spot == from { to } else { spot }))
  }
}

test "an outline isn't cut if it touches a side, doubles back outside, or divides its inside" {
  shape: List<Spot> = each(
    [(0, 0), (4, 0), (4, 4), (2, 0), (0, 4)],
    [(0, 0), (4, 0), (6, 1), (4, 0), (0, 4)],
    [(0, 0), (2, 2), (4, 0), (4, 4), (2, 2), (0, 4)],
  )

  expect cut_of(restarted(shape, first: each(0..6), step: each(1, -1))) is none
}
