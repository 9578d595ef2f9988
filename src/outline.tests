import ./exact { cross, dot, fan_normals, minus, normal, sum_of }
import ./samples { xyz }
import ./shapes { CubeFace }

test "corners are seen along the face's direction, at any scale" (drawn: CubeFace) {
  face = drawn.map(at => [Int(at[0]), Int(at[1]), Int(at[2])])
  scale = F32(2).powi(each(-120, 0, 120))
  direction = sum_of(fan_normals(face))
  found =
    Outline.of(face.map(at => xyz(F32(at[0]) * scale, F32(at[1]) * scale, F32(at[2]) * scale)))
  expect (found is none) == (direction == [0, 0, 0])

  seen = found else return
  for a in 0..face.size {
    for b in 0..face.size {
      is_behind = cross(minus(face[b], face[a]), direction) == [0, 0, 0]
      expect (seen.rank(a) == seen.rank(b)) == is_behind
      for c in 0..b {
        expect seen.turn(a, b, c) == Int(dot(normal(face[a], face[b], face[c]), direction)).sign()
      }
    }
  }
}

test "the smallest step off a line is seen in the largest face" {
  step = each(-1, 0, 1)
  middle = xyz(0.0, F32.from_bits(1) * F32(step), 0.0)
  face = [xyz(-3e38, -3e38, -3e38), middle, xyz(3e38, 3e38, 3e38), xyz(-3e38, 3e38, -3e38)]
  expect Outline.of(face)?.turn(0, 1, 2) == -step
}
