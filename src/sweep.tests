import random
import ./samples { xyz }
import ./shapes {
  Spot, count_flat, cross, crosses_itself, expect_exact_cut, restarted, touches_itself,
}

fn cut_of(shape: [Spot]) -> List<Piece>? {
  cut(try Outline.of(shape.map(((x, y)) => xyz(F32(x), F32(y), 0.0))))
}

fn expect_cut(shape: [Spot], flat_pieces: Int = 0) {
  pieces = cut_of(shape) else panic("{shape} wasn't cut")
  expect_exact_cut(shape, pieces)
  expect count_flat(shape, pieces) == flat_pieces
}

// An outline that only touches itself may be left uncut, but is never cut wrongly.
fn expect_right_verdict(shape: [Spot]) {
  if not touches_itself(shape) {
    expect_cut(shape)
  } else if cut_of(shape) is some(pieces) {
    expect not crosses_itself(shape)
    expect_exact_cut(shape, pieces)
  }
}

test "corners in a line leave no triangle without area" {
  floor = [(0, 0), (1, 0), (2, 0), (2, 1), (1, 1), (1, 2), (0, 2), (0, 1)]
  expect_cut(restarted(floor, first: each(0..8), step: each(1, -1)))
}

test "every outline of five corners on a grid of nine gets the right verdict" {
  for number in 0..9.pow(5) {
    expect_right_verdict(List.filled_by(5, i => (number / 9.pow(i) % 3, number / 9.pow(i) / 3 % 3)))
  }
}

test "a scribble gets the right verdict at each step of its untangling" (seed: u32) {
  var rng = random.new(seed)
  grid = rng.between(3, 24)
  var shape = List.filled_by(rng.between(4, grid + 6), _ => (rng.below(grid), rng.below(grid)))
  expect_right_verdict(shape)
  while crosses_itself(shape) {
    shape = restarted(shape, first: 1, step: 1)
    for i in 3..shape.size {
      if cross((shape[0], shape[1]), (shape[i - 1], shape[i])) {
        shape[1..i].reverse()
        expect_right_verdict(shape)
      }
    }
  }
}
