import ./samples { xyz }

type CubeLine = Int where -3 <= it <= 3
type CubeFace = List<[CubeLine; 3]> where 3 <= it.size <= 6

fn normal(a: [CubeLine; 3], b: [CubeLine; 3], c: [CubeLine; 3]) -> List<Int> {
  cross(List.filled_by(3, i => b[i] - a[i]), List.filled_by(3, i => c[i] - a[i]))
}

fn cross(u: [Int], v: [Int]) -> List<Int> {
  [u[1] * v[2] - u[2] * v[1], u[2] * v[0] - u[0] * v[2], u[0] * v[1] - u[1] * v[0]]
}

test "corners are seen along the face's direction, at any scale" (face: CubeFace) {
  scale = F32(2).powi(each(-120, 0, 120))
  normals = List.filled_by(face.size - 2, i => normal(face[0], face[i + 1], face[i + 2]))
  direction = List.filled_by(3, axis => normals.sum(each => each[axis]))
  found =
    Outline.of(face.map(at => xyz(F32(at[0]) * scale, F32(at[1]) * scale, F32(at[2]) * scale)))
  expect (found is none) == (direction == [0, 0, 0])

  seen = found else return
  for a in 0..face.size {
    for b in 0..face.size {
      is_behind = cross(List.filled_by(3, i => face[b][i] - face[a][i]), direction) == [0, 0, 0]
      expect (seen.rank(a) == seen.rank(b)) == is_behind
      for c in 0..b {
        own = normal(face[a], face[b], face[c])
        expect seen.turn(a, b, c) == [0, 1, 2].sum(i => own[i] * direction[i]).sign()
      }
    }
  }
}

test "the smallest step off a line is seen in the largest face" {
  step = each(-1, 0, 1)
  middle = xyz(0.0, F32.from_bits(1) * F32(step), 0.0)
  face = [xyz(-3e38, -3e38, -3e38), middle, xyz(3e38, 3e38, 3e38), xyz(-3e38, 3e38, -3e38)]
  expect Outline.of(face)?.turn(0, 1, 2) == -step
}
