import random

test "a scale is one factor or three, written like a model's numbers" {
  expect Scale.read("0.001") == Scale { x: 0.001, y: 0.001, z: 0.001 }
  expect Scale.read("-.5,+2.,3E2") == Scale { x: -0.5, y: 2.0, z: 300.0 }
  expect Scale.read(each("1", "1.0", "1,+1,10e-1")) == unscaled
  expect Scale.read(each("", "2,2", "2,2,2,2", "2,", ",2", "2,,2", "2,2,2,", "2, 2, 2")) is none
}

test "without its sign, a factor is from 1e-9 to 1e9" {
  (before, after) = each(("", ""), ("", ",1,1"), ("1,", ",1"), ("1,1,", ""))
  sign = each("", "-")
  for good in ["1e-9", "1e9"] { expect Scale.read("{before}{sign}{good}{after}") is not none }
  for bad in ["0", "0.99999999999999e-9", "1000000000.00001", "1e999", "inf", "nan", "1x", "0x1"] {
    expect Scale.read("{before}{sign}{bad}{after}") is none
  }
}

fn signed_power_of_ten(edit rng: random.Rng, limit: F64) -> F64 {
  F64(10).pow(limit * (2.0 * rng.float() - 1.0)) * F64(2 * rng.below(2) - 1)
}

test "a normal keeps its length, and points the way that its scaled surface faces" (seed: u32) {
  var rng = random.new(seed)
  factors = List.filled_by(3, _ => signed_power_of_ten(edit rng, limit: 9.0))
  scale = Scale { x: factors[0], y: factors[1], z: factors[2] }
  sides = List.filled_by(2, _ => vec3(rng.float() - 0.5, rng.float() - 0.5, rng.float() - 0.5))
  length = signed_power_of_ten(edit rng, limit: 45.0).abs()
  normal = sides[0].cross(sides[1]).normalize_or_zero().scale(length)

  (u, v) = (scale.position(sides[0]), scale.position(sides[1]))
  facing = if scale.is_mirror() { v.cross(u) } else { u.cross(v) }
  expect (scale.normal(normal) - facing.normalize_or_zero().scale(length)).length() < 1e-9 * length
}

test "a normal of no length stays so" {
  zero = vec3(0.0, 0.0, 0.0)
  expect Scale { x: -1e-9, y: 1.0, z: 1e9 }.normal(zero) == zero
}
