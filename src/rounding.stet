// The rule on spoiled triangles. A triangle is spoiled if rounding its corners to 32-bit floats
// flattens or turns it, and it's wide enough to see. `pack` refuses a model that has one, and
// `print` mustn't write one.
import ./bounds { Bounds }
import ./convexity
import ./cuts { Cut }
import ./geometry { Extent, Facet, Point }
import ./mesh { Mesh }
import ./parts { Part }
import ./vertex { Position, Triangle, Xyz }

// The triangle's width as written if rounding flattens or turns it, and otherwise 0.
fn turned_width(a: Position, b: Position, c: Position) -> F64 {
  written = Facet { a: a.written, b: b.written, c: c.written }
  stored = Facet { a: a.stored.point(), b: b.stored.point(), c: c.stored.point() }
  if keeps_direction(written, stored) { 0.0 } else { written.width() }
}

// A hair under the cosine of 45°, so that rounded square roots can't refuse a turn that's just on
// the limit.
const least_cosine = F64(0.5).sqrt() - 1e-14

// Whether rounding turns the triangle by at most 45°. One with no area has no direction to keep.
fn keeps_direction(written: Facet, stored: Facet) -> Bool {
  (before, after) = (written.normal(), stored.normal())
  before.dot(after) > least_cosine * before.length() * after.length()
}

fn is_visible(width: F64, model_size: F64) -> Bool { width > model_size / 1e6 and width > 1e-40 }

// The faces in which rounding flattened or turned a triangle. What's visible depends on the model's
// size, so they can't be judged until all of it has been read.
pub type Suspects { faces: List<Suspect> }

data Suspect {
  line: Int,

  // The greatest `turned_width` in the cut that's stored. It chooses which face is named.
  width: F64,

  // The face is refused if this width is visible. It's `width`, or less for some recut faces.
  deciding_width: F64,
}

pub fn Suspects.new() -> Suspects { Suspects { faces: [] } }

// Keeps the face on this line, if rounding flattens or turns a triangle of its cut.
pub fn Suspects.check(edit self, line: Int, corners: [Position], cut: Cut) {
  width = widest_turned_in_face(corners, cut)
  if width == 0.0 { return }

  // A model that packs without `--concave` has to pack with it. So if a recut face could have had
  // its usual cut, it's only refused if both cuts are spoiled.
  deciding_width = if cut is :recut(_) and not convexity.refuses(corners) {
    min(width, widest_turned_in_face(corners, :fan(corners.size)))
  } else {
    width
  }

  @add(Suspect { line, width, deciding_width })
}

fn Suspects.add(edit self, face: Suspect) {
  // Few are kept, since a face can't be named if one that's as wide is refused whenever it is.
  is_outdone = @faces.last() is some(last) and last.deciding_width >= face.width
  if face.deciding_width > 0.0 and not is_outdone { @faces.push(face) }
}

// Of the faces that are refused in a model with these bounds, the line of the widest.
pub fn Suspects.spoiled_line(self, model: Bounds) -> Int? {
  refused = @faces.filter(face => is_visible(face.deciding_width, model.size()))
  refused.max_by(face => face.width)?.line
}

fn widest_turned_in_face(corners: [Position], cut: Cut) -> F64 {
  var widest = 0.0
  for i in 0..cut.size() {
    at = cut.piece(i)
    widest = max(widest, turned_width(corners[at.a], corners[at.b], corners[at.c]))
  }

  widest
}

// Whether `pack` would find a spoiled triangle in a model of the mesh. `as_written` gives each
// position as that model has it, which has to round to the stored one.
pub fn would_spoil(mesh: Mesh, as_written: fn(Xyz) -> Point) -> Bool {
  var widest = 0.0
  for group in mesh.groups {
    for part in group.parts {
      // `as_written` is slow, and few parts need it.
      if has_thin_triangle(part) {
        widest = max(widest, widest_turned_in_part(part, as_written))
      }
    }
  }

  widest > 0.0 and is_visible(widest, model_size: drawn_size(mesh))
}

// Whether a stored triangle is thin enough to have come from a spoiled one. Rounding moves a corner
// by less than an epsilon of the largest coordinate, which can't turn a triangle that's 8 times as
// wide by 45°. Subnormal numbers can move by more, but only enough to turn what's too thin to see.
fn has_thin_triangle(part: Part) -> Bool {
  part.indices.any(at => {
    (a, b, c) = (part.vertices[at.a], part.vertices[at.b], part.vertices[at.c])
    stored = Triangle { a, b, c }.facet()
    largest = stored.a.abs().max(stored.b.abs()).max(stored.c.abs()).max_abs_component()
    stored.width() <= 8.0 * F64(F32.epsilon()) * largest
  })
}

fn widest_turned_in_part(part: Part, as_written: fn(Xyz) -> Point) -> F64 {
  positions = part.vertices.map(each => Position {
    written: as_written(each.position),
    stored: each.position,
  })

  var widest = 0.0
  for at in part.indices {
    widest = max(widest, turned_width(positions[at.a], positions[at.b], positions[at.c]))
  }

  widest
}

// Unlike the mesh's bounds, this leaves out any vertex that no triangle uses, as `pack` would.
fn drawn_size(mesh: Mesh) -> F64 {
  var extent = Extent.empty()
  for group in mesh.groups {
    for part in group.parts {
      for each in part.indices {
        for index in [each.a, each.b, each.c] { extent.add(part.vertices[index].position.point()) }
      }
    }
  }

  extent.size()
}
