// Finds a triangle that's spoiled by rounding its corners to 32-bit floats.
import vectors { Vec3 }
import ./bounds { Bounds }
import ./geometry
import ./vertex { Xyz }

// A position as the model gives it, and as the packed file does.
pub data Position { written: Vec3<F64>, stored: Xyz }

// The widest triangle, as written, that rounding has flattened or turned. Whether that shows
// depends on the model's size, which isn't known until the end. If any does, the widest does.
pub type WidestTurned { width: F64, line: Int? }

pub fn WidestTurned.new() -> WidestTurned { WidestTurned { width: 0.0, line: none } }

// Looks at the triangles that `faces.fan` cuts the face into.
pub fn WidestTurned.add_fan(edit self, corners: [Position], line: Int) {
  for i in 2..corners.size { @add_triangle(corners[0], corners[i - 1], corners[i], line) }
}

pub fn WidestTurned.add_triangle(edit self, a: Position, b: Position, c: Position, line: Int) {
  width = turned_width(a, b, c)
  if width > @width { self = WidestTurned { width, line } }
}

// The line of its face, unless the triangle is too thin to see in a model with these bounds.
pub fn WidestTurned.spoiled_line(self, model: Bounds) -> Int? {
  if is_visible(@width, model.size()) { @line } else { none }
}

pub fn is_visible(width: F64, model_size: F64) -> Bool {
  width > model_size / 1e6 and width > 1e-40
}

// The triangle's width as written if rounding flattens or turns it, and otherwise 0.
pub fn turned_width(a: Position, b: Position, c: Position) -> F64 {
  if keeps_direction(a, b, c) { 0.0 } else { geometry.width(a.written, b.written, c.written) }
}

// Whether a stored triangle is thin enough to have come from a spoiled one. Rounding moves a corner
// by less than an epsilon of the largest coordinate, which can't turn a triangle that's 8 times as
// wide by 45°. Subnormal numbers can move by more, but only enough to turn what's too thin to see.
pub fn could_be_spoiled(a: Vec3<F64>, b: Vec3<F64>, c: Vec3<F64>) -> Bool {
  largest = a.abs().max(b.abs()).max(c.abs()).max_abs_component()
  geometry.width(a, b, c) <= 8.0 * F64(F32.epsilon()) * largest
}

// A hair under the cosine of 45°, so that rounded square roots can't refuse a turn that's just on
// the limit.
const least_cosine = F64(0.5).sqrt() - 1e-14

// Whether rounding turns the triangle by at most 45°. One with no area has no direction to keep.
fn keeps_direction(a: Position, b: Position, c: Position) -> Bool {
  written = geometry.normal(a.written, b.written, c.written)
  stored = geometry.normal(a.stored.point(), b.stored.point(), c.stored.point())
  written.dot(stored) > least_cosine * written.length() * stored.length()
}
