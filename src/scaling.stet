// The factors of `--scale`, and what they do to a position or a normal.
import vectors { Vec3, vec3 }

pub type Factor = F64 where 1e-9 <= it.abs() <= 1e9
pub data Scale { x: Factor, y: Factor, z: Factor }

pub const unscaled = Scale { x: 1.0, y: 1.0, z: 1.0 }

pub Scale is Shown {
  fn text(self) -> Text { "{@x},{@y},{@z}" }
}

pub Scale is FromText {
  misfit =
    "must be one factor, or three with commas between, each from 1e-9 to 1e9 without its sign"

  fn read(text: Str) -> Scale? {
    match text.split(',').map(word => Factor.of(try word.to_float())) {
      [some(all)] => Scale { x: all, y: all, z: all }
      [some(x), some(y), some(z)] => Scale { x, y, z }
      else => none
    }
  }
}

// Two negative factors are only a half turn.
pub fn Scale.is_mirror(self) -> Bool { [@x, @y, @z].count(factor => factor < 0.0) % 2 == 1 }

pub fn Scale.position(self, written: Vec3<F64>) -> Vec3<F64> { written.times(vec3(@x, @y, @z)) }

// Dividing keeps a normal at right angles to its surface. If 64-bit floats can't hold the square of
// its length, it's left alone, since it rounds to zero or is too large whichever way it points.
pub fn Scale.normal(self, written: Vec3<F64>) -> Vec3<F64> {
  direction = written.over(vec3(@x, @y, @z)).normalize() else return written
  direction.scale(written.length())
}
