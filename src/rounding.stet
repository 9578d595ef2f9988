// Finds a triangle that's spoiled by rounding its corners to 32-bit floats.
import ./bounds { Bounds }
import ./cuts { Cut }
import ./geometry { Facet }
import ./vertex { Position }

// A face in which rounding may have flattened or turned triangles.
pub data Suspect {
  line: Int,

  // The width of the widest such triangle, as written, or 0 if there's none.
  width: F64,

  // The face is refused if a triangle this wide would show. It's never more than `width`.
  deciding_width: F64,
}

// What shows depends on the model's size, which isn't known until the end.
pub type Suspects { faces: List<Suspect> }

pub fn Suspects.new() -> Suspects { Suspects { faces: [] } }

pub fn Suspects.add(edit self, face: Suspect) {
  // Few are kept, since a face can't be named if one that's as wide is refused whenever it is.
  is_outdone = @faces.last() is some(last) and last.deciding_width >= face.width
  if face.deciding_width > 0.0 and not is_outdone { @faces.push(face) }
}

// Of the faces that are refused in a model with these bounds, the line of the widest.
pub fn Suspects.spoiled_line(self, model: Bounds) -> Int? {
  refused = @faces.filter(face => is_visible(face.deciding_width, model.size()))
  refused.max_by(face => face.width)?.line
}

// The greatest `turned_width` among the cut's triangles.
pub fn widest_in_cut(corners: [Position], cut: Cut) -> F64 {
  var widest = 0.0
  for i in 0..cut.size() {
    at = cut.piece(i)
    widest = max(widest, turned_width(corners[at.a], corners[at.b], corners[at.c]))
  }

  widest
}

pub fn is_visible(width: F64, model_size: F64) -> Bool {
  width > model_size / 1e6 and width > 1e-40
}

// The triangle's width as written if rounding flattens or turns it, and otherwise 0.
pub fn turned_width(a: Position, b: Position, c: Position) -> F64 {
  written = Facet { a: a.written, b: b.written, c: c.written }
  stored = Facet { a: a.stored.point(), b: b.stored.point(), c: c.stored.point() }
  if keeps_direction(written, stored) { 0.0 } else { written.width() }
}

// Whether a stored triangle is thin enough to have come from a spoiled one. Rounding moves a corner
// by less than an epsilon of the largest coordinate, which can't turn a triangle that's 8 times as
// wide by 45°. Subnormal numbers can move by more, but only enough to turn what's too thin to see.
pub fn could_be_spoiled(stored: Facet) -> Bool {
  largest = stored.a.abs().max(stored.b.abs()).max(stored.c.abs()).max_abs_component()
  stored.width() <= 8.0 * F64(F32.epsilon()) * largest
}

// A hair under the cosine of 45°, so that rounded square roots can't refuse a turn that's just on
// the limit.
const least_cosine = F64(0.5).sqrt() - 1e-14

// Whether rounding turns the triangle by at most 45°. One with no area has no direction to keep.
fn keeps_direction(written: Facet, stored: Facet) -> Bool {
  (before, after) = (written.normal(), stored.normal())
  before.dot(after) > least_cosine * before.length() * after.length()
}
